// Issuing, renewing and cancelling codes.
import json
import tasks
import server/scenarios { checkpoint, power_loss, start }
import ./steps {
  cancel, codes_in, draft_election, expect_never_written, for_chair, guess, invite, log_in,
  open_election, renew, send_code, send_numbers, sign_up, verdict, with_key, with_server,
}

with scenarios

test "a code isn't stored with an idempotency key, or shown again" {
  with_server(() => {
    (officer, since) = (log_in("officer"), checkpoint())
    path = draft_election(officer, for_chair)
    issued = invite(with_key(officer, 1), path, ["K-001"])
    expect verdict(send_numbers(with_key(officer, 1), "{path}/invitations", ["K-001"]))
      == "409 already_done"
    renewed = codes_in(renew(with_key(officer, 2), path, ["K-001"]), ["K-001"])
    expect verdict(renew(with_key(officer, 2), path, ["K-001"])) == "409 already_done"
    expect send_code(with_key(officer, 3), renewed[0]).status() == 200
    expect scenarios.count_writes_containing("K-001") > 0
    expect_never_written(since, issued + renewed)
  })
}

test "renewing replaces an unclaimed place's code, and no code is ever written down" {
  with_server(() => {
    (officer, ann, ben, since) = (log_in("officer"), sign_up("ann"), sign_up("ben"), checkpoint())
    (path, issued) = open_election(officer, for_chair, invited: ["K-001", "K-002"])
    expect send_code(ann, issued[0]).status() == 200
    renewed = codes_in(renew(officer, path, ["k-002"]), ["K-002"])
    stale = send_code(ben, issued[1])
    expect verdict(stale) == "400 bad_code" and stale.body == guess(ben, 0).body

    for (other, expected) in [
      ("K-001", "409 already_claimed"),
      ("K-009", "404 not_found"),
      ("k-002", "400 repeated_number"),
    ] {
      refused = renew(officer, path, ["K-002", other])
      expect verdict(refused) == expected and refused.contains("membership_numbers[1]")
    }

    expect verdict(send_numbers(officer, "{path}/invitations", ["K-003"])) == "409 not_draft"
    expect verdict(cancel(officer, path, ["K-002"])) == "409 not_draft"
    expect_never_written(since, issued + renewed)
    power_loss()
    start([])
    expect send_code(ben, renewed[0]).text_at("membership_number") == "K-002"
    expect_never_written(since, issued + renewed)
  })
}

test "a code that was cancelled or struck off stays dead when its number is invited again" {
  with_server(() => {
    (officer, ann, ben) = (log_in("officer"), sign_up("ann"), sign_up("ben"))
    path = draft_election(officer, for_chair)
    first = invite(officer, path, ["K-001", "K-002"])
    expect send_code(ann, first[0]).status() == 200
    expect verdict(cancel(officer, path, ["K-002", "K-001"])) == "409 already_claimed"
    expect officer.get("{path}/roll").int_at("total") == 2

    expect cancel(officer, path, ["K-002"]).status() == 204
    expect officer.delete("{path}/roll/ann").status() == 204
    expect officer.get("{path}/readiness").text_at("problems.0.code") == "empty_roll"

    second = invite(officer, path, ["K-001", "K-002"])
    for i, client in [ann, ben] {
      for code in first {
        refused = send_code(client, code)
        expect verdict(refused) == "400 bad_code" and refused.body == guess(client, 0).body
      }

      expect send_code(client, second[i]).status() == 200
    }
  })
}

test "when a claim races with renewing or cancelling its place, just one of them works" {
  (route, done) = each(("renew", "200"), ("cancel", "204"))
  with_server(() => {
    (officer, ann) = (log_in("officer"), sign_up("ann"))
    path = draft_election(officer, for_chair)
    code = invite(officer, path, ["K1"])[0]
    calls = [
      ann.new_request("POST", "/claim", json.object().put("code", code).finish()),
      officer.new_request("POST", "{path}/invitations/{route}", `{"membership_numbers": ["K1"]}`),
    ]

    verdicts = simulate(only: [], () => tasks.map_index(2, i => verdict(calls[i].send())))
    if ann.get(path).status() == 200 {
      expect verdicts == ["200", "409 already_claimed"]
    } else {
      expect verdicts == ["400 bad_code", done]
    }
  })
}
