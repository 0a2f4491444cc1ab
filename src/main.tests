// These tests run the real server on a simulated network, disk and clock.
import json
import tasks
import server/scenarios { TestClient, anonymous, checkpoint, power_loss, start, stored_rows, wait }
import ./scenes/steps {
  appoint, cancel, codes_in, column, draft_election, enroll, expect_never_written, for_chair,
  for_council, give_back, guess, invite, log_in, open_election, renew, result_once_counted,
  send_code, send_numbers, sign_up, verdict, vote, with_key, with_server,
}

with scenarios

test "a code isn't stored with an idempotency key, or shown again" {
  with_server(() => {
    (officer, since) = (log_in("officer"), checkpoint())
    path = draft_election(officer, for_chair)
    issued = invite(with_key(officer, 1), path, ["K-001"])
    expect verdict(send_numbers(with_key(officer, 1), "{path}/invitations", ["K-001"]))
      == "409 already_done"
    renewed = codes_in(renew(with_key(officer, 2), path, ["K-001"]), ["K-001"])
    expect verdict(renew(with_key(officer, 2), path, ["K-001"])) == "409 already_done"
    expect send_code(with_key(officer, 3), renewed[0]).status() == 200
    expect scenarios.count_writes_containing("K-001") > 0
    expect_never_written(since, issued + renewed)
  })
}

test "members who join after voting opens claim their places and vote" {
  with_server(() => {
    officer = log_in("officer")
    path = draft_election(officer, for_chair)
    issued = invite(officer, path, ["K-001", "K-002", "K-003"])
    expect Set.of(issued).size == 3
    id = officer.post("{path}/open", "").text_at("id")

    ann = sign_up("ann")
    expect ann.get(path).status() == 404
    expect send_code(ann, issued[0].replace("-", " ")).body
      == json.object().put("election", id).put("membership_number", "K-001").finish()
    expect column(ann.get("/elections"), "elections", "id") == [id]
    expect vote(ann, path, "ann", [1]).status() == 204

    (ben, hal) = (sign_up("ben"), sign_up("hal"))
    expect send_code(ben, issued[1].replace("-", "")).text_at("membership_number") == "K-002"
    expect appoint(ben, path, "hal").status() == 200
    expect vote(hal, path, "ben", [1]).status() == 204

    expect officer.post("{path}/close", "").status() == 202
    result = result_once_counted(ann, path)
    expect result.int_at("members") == 3 and result.int_at("ballots") == 2
    expect result.text_at("seats.0.winner.candidate.name") == "Amina"
    expect result.int_at("seats.0.winner.approvals") == 2
    for code in issued {
      expect [ann, hal].all(client => verdict(send_code(client, code)) == "409 closed")
    }

    expect verdict(renew(officer, path, ["K-003"])) == "409 closed"
  })
}

test "a code gives one account one place, in one election" {
  with_server(() => {
    (officer, ann, ben) = (log_in("officer"), sign_up("ann"), sign_up("ben"))
    (path, issued) = open_election(officer, for_chair, invited: ["K-001", "K-002"])
    claimed = send_code(ann, issued[0])
    expect vote(ann, path, "ann", [2]).status() == 204

    rows = stored_rows()
    again = send_code(with_key(ann, 1), issued[0])
    expect again.status() == 200 and again.body == claimed.body
    expect ann.get("{path}/ballots/ann").body == `{"approved":[2],"cast_by":"ann"}`
    expect verdict(send_code(ann, issued[1])) == "409 already_enrolled"
    used = send_code(ben, issued[0])
    expect verdict(used) == "409 code_used" and not used.contains("ann")
    expect stored_rows() == rows

    expect send_code(ben, issued[1]).status() == 200
    expect verdict(send_code(ben, issued[0])) == "409 code_used"
    other = invite(officer, draft_election(officer, for_chair), ["K-001"])[0]
    expect other != issued[0] and send_code(ann, other).status() == 200
  })
}

test "of twenty accounts that send one code at once, one gets the place" {
  set_time_limit(5m)
  with_server(() => {
    (officer, clients) = (log_in("officer"), List.filled_by(20, i => sign_up("member{i}")))
    path = draft_election(officer, for_chair)
    code = invite(officer, path, ["K-001"])[0]
    verdicts =
      simulate(only: [], () => tasks.map_index(20, i => verdict(send_code(clients[i], code))))
    expect verdicts.sorted() == ["200"] + List.filled(19, Text("409 code_used"))
    for i, client in clients {
      expect client.get(path).status() == if verdicts[i] == "200" { 200 } else { 404 }
    }
  })
}

test "an account that sends two codes at once uses up only one" {
  with_server(() => {
    (officer, ann, ben) = (log_in("officer"), sign_up("ann"), sign_up("ben"))
    issued = invite(officer, draft_election(officer, for_chair), ["K-001", "K-002"])
    verdicts = simulate(only: [], () => tasks.map_index(2, i => verdict(send_code(ann, issued[i]))))
    expect verdicts.sorted() == ["200", "409 already_enrolled"]
    expect send_code(ben, issued[if verdicts[0] == "200" { 1 } else { 0 }]).status() == 200
  })
}

test "ten wrong guesses stop that account's claims, and nobody else's" {
  with_server(() => {
    (officer, ann, eve) = (log_in("officer"), sign_up("ann"), sign_up("eve"))
    code = invite(officer, draft_election(officer, for_chair), ["K-001"])[0]
    malformed = send_code(eve, "hello")
    expect verdict(malformed) == "400 bad_code"
    for i in 0..9 {
      unknown = guess(eve, i)
      expect unknown.status() == 400 and unknown.body == malformed.body
    }

    limited = send_code(eve, code)
    expect limited.status() == 429
    for reply in [guess(eve, 9), eve.post("/claim", "["), send_code(log_in("eve"), code)] {
      expect reply.status() == 429 and reply.body == limited.body
    }

    expect send_code(anonymous(), code).status() == 401
    expect send_code(ann, code).status() == 200
  })
}

test "an account gets ten wrong guesses at once, and then ten an hour" {
  with_server(() => {
    eve = sign_up("eve")
    for (pause, allowed) in [(0m, 10), (5m, 0), (2m, 1), (30m, 5), (1h, 10), (3h, 10)] {
      wait(pause)
      statuses = tasks.map_index(12, i => guess(eve, i).status())
      expect statuses.sorted() == List.filled(allowed, 400) + List.filled(12 - allowed, 429)
    }
  })
}

test "only bad_code counts as a guess, even among claims that come together" {
  with_server(() => {
    (officer, ann, ben) = (log_in("officer"), sign_up("ann"), sign_up("ben"))
    (path, closed) = (draft_election(officer, for_chair), draft_election(officer, for_chair))
    issued = invite(officer, path, ["K1", "K2", "K3"]) + invite(officer, closed, ["K4"])
    for step in ["open", "close"] { _ = officer.post("{closed}/{step}", "") }
    expect send_code(ann, issued[0]).status() == 200 and send_code(ben, issued[1]).status() == 200
    for i in 0..9 { _ = guess(ann, i) }

    expect simulate(only: [], () => tasks.map_index(4, i => verdict(send_code(ann, issued[i]))))
      == ["200", "409 code_used", "409 already_enrolled", "409 closed"]
    expect [9, 10].map(i => guess(ann, i).status()) == [400, 429]
  })
}

test "a claim that's begun before the limit is reached, and finished after it, is refused" {
  with_server(() => {
    (officer, eve) = (log_in("officer"), sign_up("eve"))
    code = invite(officer, draft_election(officer, for_chair), ["K-001"])[0]
    statuses = tasks.map_index(11, i => {
      if i == 0 { return send_code(eve.with_slow_body(4s), code).status() }
      guess(eve.with_slow_body(2s), i).status()
    })

    expect statuses == [429] + List.filled(10, 400)
  })
}

test "renewing replaces an unclaimed place's code, and no code is ever written down" {
  with_server(() => {
    (officer, ann, ben, since) = (log_in("officer"), sign_up("ann"), sign_up("ben"), checkpoint())
    (path, issued) = open_election(officer, for_chair, invited: ["K-001", "K-002"])
    expect send_code(ann, issued[0]).status() == 200
    renewed = codes_in(renew(officer, path, ["k-002"]), ["K-002"])
    stale = send_code(ben, issued[1])
    expect verdict(stale) == "400 bad_code" and stale.body == guess(ben, 0).body

    for (other, expected) in [
      ("K-001", "409 already_claimed"),
      ("K-009", "404 not_found"),
      ("k-002", "400 repeated_number"),
    ] {
      refused = renew(officer, path, ["K-002", other])
      expect verdict(refused) == expected and refused.contains("membership_numbers[1]")
    }

    expect verdict(send_numbers(officer, "{path}/invitations", ["K-003"])) == "409 not_draft"
    expect verdict(cancel(officer, path, ["K-002"])) == "409 not_draft"
    expect_never_written(since, issued + renewed)
    power_loss()
    start([])
    expect send_code(ben, renewed[0]).text_at("membership_number") == "K-002"
    expect_never_written(since, issued + renewed)
  })
}

test "a code that was cancelled or struck off stays dead when its number is invited again" {
  with_server(() => {
    (officer, ann, ben) = (log_in("officer"), sign_up("ann"), sign_up("ben"))
    path = draft_election(officer, for_chair)
    first = invite(officer, path, ["K-001", "K-002"])
    expect send_code(ann, first[0]).status() == 200
    expect verdict(cancel(officer, path, ["K-002", "K-001"])) == "409 already_claimed"
    expect officer.get("{path}/roll").int_at("total") == 2

    expect cancel(officer, path, ["K-002"]).status() == 204
    expect officer.delete("{path}/roll/ann").status() == 204
    expect officer.get("{path}/readiness").text_at("problems.0.code") == "empty_roll"

    second = invite(officer, path, ["K-001", "K-002"])
    for i, client in [ann, ben] {
      for code in first {
        refused = send_code(client, code)
        expect verdict(refused) == "400 bad_code" and refused.body == guess(client, 0).body
      }

      expect send_code(client, second[i]).status() == 200
    }
  })
}

test "when a claim races with renewing or cancelling its place, just one of them works" {
  (route, done) = each(("renew", "200"), ("cancel", "204"))
  with_server(() => {
    (officer, ann) = (log_in("officer"), sign_up("ann"))
    path = draft_election(officer, for_chair)
    code = invite(officer, path, ["K1"])[0]
    calls = [
      ann.new_request("POST", "/claim", json.object().put("code", code).finish()),
      officer.new_request("POST", "{path}/invitations/{route}", `{"membership_numbers": ["K1"]}`),
    ]

    verdicts = simulate(only: [], () => tasks.map_index(2, i => verdict(calls[i].send())))
    if ann.get(path).status() == 200 {
      expect verdicts == ["200", "409 already_claimed"]
    } else {
      expect verdicts == ["400 bad_code", done]
    }
  })
}

// Closes an election for one seat. Returns its members, its ballots, its winner and their
// approvals.
fn close_and_count(officer: TestClient, path: Str) -> (Int, Int, Text, Int) {
  expect officer.post("{path}/close", "").status() == 202
  result = result_once_counted(officer, path)
  (
    result.int_at("members"),
    result.int_at("ballots"),
    result.text_at("seats.0.winner.candidate.name"),
    result.int_at("seats.0.winner.approvals"),
  )
}

test "a place that was claimed by mistake is given back, and its member claims it" {
  with_server(() => {
    (officer, ann, hal) = (log_in("officer"), sign_up("ann"), sign_up("hal"))
    (path, issued) = open_election(officer, for_chair, invited: ["K-001", "K-002"])
    expect send_code(hal, issued[0]).status() == 200
    expect verdict(send_code(ann, issued[0])) == "409 code_used"

    expect give_back(hal, path).status() == 204
    expect hal.get(path).status() == 404
    expect hal.get("/elections").int_at("elections.size") == 0

    expect send_code(ann, issued[0]).text_at("membership_number") == "K-001"
    expect send_code(hal, issued[1]).text_at("membership_number") == "K-002"
    for client in [ann, hal] { expect vote(client, path, client.name, [1]).status() == 204 }
    expect close_and_count(officer, path) == (2, 2, "Amina", 2)
  })
}

test "a place that's given back stays unclaimed after a restart, and can be renewed" {
  with_server(() => {
    (officer, ann, hal) = (log_in("officer"), sign_up("ann"), sign_up("hal"))
    (path, issued) = open_election(officer, for_chair, invited: ["K-001", "K-002"])
    expect send_code(hal, issued[0]).status() == 200
    expect give_back(hal, path).status() == 204
    power_loss()
    start([])
    for query in ["", "?unclaimed=true"] {
      page = officer.get("{path}/roll{query}")
      expect page.int_at("total") == 2
      expect page.json_at("members")
        == `[{"membership_number":"K-001"},{"membership_number":"K-002"}]`
    }

    expect give_back(hal, path).status() == 404
    expect send_code(hal, issued[0]).status() == 200
    expect give_back(hal, path).status() == 204
    renewed = codes_in(renew(officer, path, ["K-001"]), ["K-001"])
    expect verdict(send_code(ann, issued[0])) == "400 bad_code"
    expect send_code(ann, renewed[0]).status() == 200
  })
}

test "a place that's given back can be cancelled, and one enrolled by name can't be given back" {
  with_server(() => {
    (officer, hal) = (log_in("officer"), sign_up("hal"))
    path = draft_election(officer, for_chair)
    expect send_code(hal, invite(officer, path, ["K-001", "K-002"])[0]).status() == 200
    expect give_back(hal, path).status() == 204
    expect cancel(officer, path, ["K-001"]).status() == 204
    expect enroll(officer, path, [("hal", "K-003")]).status() == 204

    expect verdict(give_back(hal, path)) == "409 not_claimed"
    expect officer.post("{path}/open", "").status() == 200
    expect verdict(give_back(hal, path)) == "409 not_claimed"
    expect officer.post("{path}/close", "").status() == 202
    expect verdict(give_back(hal, path)) == "409 closed"
    expect column(officer.get("{path}/roll"), "members", "membership_number") == ["K-003", "K-002"]
  })
}

test "only its holder gives back a place, and that dismisses their helper" {
  with_server(() => {
    (officer, ann, hal) = (log_in("officer"), sign_up("ann"), sign_up("hal"))
    (path, issued) = open_election(officer, for_chair, invited: ["K-001", "K-002"])
    expect send_code(ann, issued[0]).status() == 200
    expect appoint(ann, path, "hal").status() == 200

    rows = stored_rows()
    for client in [hal, officer] {
      refused = give_back(client, path)
      expect refused.status() == 404 and refused.body == give_back(client, "/elections/none").body
    }

    expect give_back(anonymous(), path).status() == 401
    expect stored_rows() == rows
    expect officer.get("{path}/roll").text_at("members.0.name") == "ann"

    expect give_back(ann, path).status() == 204
    expect hal.get(path).status() == 404
    expect send_code(ann, issued[1]).status() == 200
    expect ann.get("{path}/helper").status() == 404
  })
}

test "whoever gives back a place keeps their other places, and the members whom they help" {
  with_server(() => {
    (officer, ann, hal) = (log_in("officer"), sign_up("ann"), sign_up("hal"))
    (path, issued) = open_election(officer, for_chair, invited: ["K-001", "K-002"])
    (other, other_codes) = open_election(officer, for_chair, invited: ["K-001", "K-002"])
    expect send_code(ann, issued[0]).status() == 200
    expect appoint(ann, path, "hal").status() == 200
    for code in [issued[1], other_codes[1]] { expect send_code(hal, code).status() == 200 }
    expect appoint(hal, other, "ann").status() == 200
    expect vote(hal, other, "hal", [2]).status() == 204
    expect vote(hal, path, "ann", [2]).status() == 204

    expect give_back(hal, path).status() == 204
    expect officer.get("{other}/roll").text_at("members.1.name") == "hal"
    expect hal.get("{other}/helper").text_at("name") == "ann"
    for ballot in ["{other}/ballots/hal", "{path}/ballots/ann"] {
      expect hal.get(ballot).body == `{"approved":[2],"cast_by":"hal"}`
    }

    expect vote(hal, path, "ann", [1]).status() == 204
    expect verdict(vote(hal, path, "hal", [1])) == "403 not_your_ballot"
  })
}

test "a place can't be given back once voting has closed" {
  with_server(() => {
    (officer, ann, ben) = (log_in("officer"), sign_up("ann"), sign_up("ben"))
    (path, issued) = open_election(officer, for_chair, invited: ["K-001", "K-002"])
    expect send_code(ann, issued[0]).status() == 200
    expect officer.post("{path}/close", "").status() == 202
    expect verdict(give_back(ann, path)) == "409 closed"
    expect officer.get("{path}/roll").text_at("members.0.name") == "ann"
    expect give_back(ben, path).status() == 404
  })
}

test "a late repeat of giving back doesn't throw a ballot away" {
  with_server(() => {
    (officer, hal) = (log_in("officer"), sign_up("hal"))
    (path, issued) = open_election(officer, for_chair, invited: ["K-001", "K-002"])
    expect send_code(hal, issued[0]).status() == 200
    expect give_back(with_key(hal, 1), path).status() == 204
    expect send_code(hal, issued[1]).status() == 200 and vote(hal, path, "hal", [1]).status() == 204

    rows = stored_rows()
    for client in [with_key(hal, 1), hal] {
      refused = give_back(client, path)
      expect verdict(refused) == "409 has_ballot" and refused.contains("withdraw the ballot first")
    }

    expect stored_rows() == rows
    expect close_and_count(officer, path) == (2, 1, "Amina", 1)
    expect verdict(give_back(with_key(hal, 1), path)) == "409 closed"
  })
}

test "even a helper's blank ballot has to be withdrawn before its place is given back" {
  with_server(() => {
    (officer, ann, ben, hal) = (log_in("officer"), sign_up("ann"), sign_up("ben"), sign_up("hal"))
    path = draft_election(officer, for_chair)
    issued = invite(officer, path, ["K-001", "K-002"])
    expect enroll(officer, path, [("ben", "K-003")]).status() == 204
    expect officer.post("{path}/open", "").status() == 200
    expect vote(ben, path, "ben", [1]).status() == 204
    expect verdict(give_back(ben, path)) == "409 not_claimed"

    expect send_code(ann, issued[0]).status() == 200 and appoint(ann, path, "hal").status() == 200
    expect vote(hal, path, "ann", []).status() == 204
    expect verdict(give_back(ann, path)) == "409 has_ballot"
    expect ann.get("{path}/helper").text_at("name") == "hal"

    expect ann.delete("{path}/ballots/ann").status() == 204
    expect give_back(ann, path).status() == 204
    expect close_and_count(officer, path) == (3, 1, "Amina", 1)
  })
}

test "a place that's passed around has only its last holder's ballot, whoever cast the others" {
  with_server(() => {
    (officer, ann, ben, hal) = (log_in("officer"), sign_up("ann"), sign_up("ben"), sign_up("hal"))
    (path, issued) = open_election(officer, for_chair, invited: ["K-001", "K-002"])
    for member in [ann, ben, hal] {
      expect send_code(member, issued[0]).status() == 200
      if member.name != "hal" { expect appoint(member, path, "hal").status() == 200 }
      expect vote(hal, path, member.name, [2]).status() == 204
      expect verdict(give_back(member, path)) == "409 has_ballot"
      expect member.delete("{path}/ballots/{member.name}").status() == 204
      expect give_back(member, path).status() == 204
    }

    expect send_code(ann, issued[0]).status() == 200
    expect ann.get("{path}/ballots/ann").status() == 404
    expect vote(ann, path, "ann", [1]).status() == 204
    expect close_and_count(officer, path) == (2, 1, "Amina", 1)
  })
}

test "giving back neither counts as a wrong guess nor earns one back" {
  with_server(() => {
    (officer, hal) = (log_in("officer"), sign_up("hal"))
    (named, _) = open_election(officer, for_council, named: ["hal"])
    (closed, _) = open_election(officer, for_council, named: ["hal"])
    expect officer.post("{closed}/close", "").status() == 202
    (path, issued) = open_election(officer, for_chair, invited: ["K-001", "K-002"])
    for i in 0..9 { _ = guess(hal, i) }

    expect send_code(hal, issued[0]).status() == 200
    expect [path, path, named, closed].map(it => verdict(give_back(hal, it)))
      == ["204", "404 not_found", "409 not_claimed", "409 closed"]
    expect send_code(hal, issued[0]).status() == 200
    expect [9, 10].map(i => guess(hal, i).status()) == [400, 429]

    expect give_back(hal, path).status() == 204
    expect send_code(hal, issued[1]).status() == 429
  })
}

test "claiming and giving back leaves nothing stored, not even an idempotency key" {
  with_server(() => {
    (officer, hal) = (log_in("officer"), sign_up("hal"))
    (path, issued) = open_election(officer, for_chair, invited: ["K-001", "K-002"])
    rows = stored_rows()
    for key in [1, 1, 2] {
      expect send_code(hal, issued[0]).status() == 200
      expect give_back(with_key(hal, key), path).status() == 204
      expect stored_rows() == rows
    }
  })
}

test "when giving back races with a ballot, just one works, and no helper outlasts the place" {
  with_server(() => {
    (officer, ann, hal) = (log_in("officer"), sign_up("ann"), sign_up("hal"))
    (path, issued) = open_election(officer, for_chair, invited: ["K-001", "K-002"])
    expect send_code(ann, issued[0]).status() == 200 and appoint(ann, path, "hal").status() == 200
    calls = [
      ann.new_request("DELETE", "{path}/claim", ""),
      hal.new_request("PUT", "{path}/ballots/ann", `{"approved": [1]}`),
      ann.new_request("PUT", "{path}/helper", `{"name": "hal"}`),
    ]

    statuses = simulate(only: [], () => tasks.map_index(3, i => calls[i].send().status()))
    rows = ["roll", "helpers", "ballots"].map(table => stored_rows(table).size)
    if statuses[1] == 204 {
      expect statuses == [409, 204, 200] and rows == [1, 1, 1]
    } else {
      expect statuses is [204, 404, 200 | 404] and rows == [0, 0, 0]
    }
  })
}

test "when giving back races with another's claim and with closing, the result follows the replies" {
  with_server(() => {
    (officer, ann, hal) = (log_in("officer"), sign_up("ann"), sign_up("hal"))
    (path, issued) = open_election(officer, for_chair, invited: ["K-001", "K-002"])
    expect send_code(hal, issued[0]).status() == 200 and vote(hal, path, "hal", [1]).status() == 204
    calls = [
      hal.new_request("DELETE", "{path}/ballots/hal", ""),
      hal.new_request("DELETE", "{path}/claim", ""),
      ann.new_request("POST", "/claim", json.object().put("code", issued[0]).finish()),
      officer.new_request("POST", "{path}/close", ""),
    ]

    verdicts = simulate(only: [], () => tasks.map_index(4, i => verdict(calls[i].send())))
    is_withdrawn = verdicts[0] == "204"
    is_kept = verdicts[1] is "409 closed" | "409 has_ballot"
    is_moved = verdicts[1..3] == ["204", "200"]
    expect is_withdrawn or verdicts[0] == "409 not_open"
    expect is_kept or verdicts[..2] == ["204", "204"]
    expect is_moved or verdicts[2] is "409 code_used" | "409 closed"
    expect [hal, ann].map(client => client.get(path).status() == 200) == [is_kept, is_moved]
    result = result_once_counted(officer, path)
    expect result.int_at("members") == 2
    expect result.int_at("ballots") == if is_withdrawn { 0 } else { 1 }
  })
}

test "whatever fails, a place is given back with its helper and no ballot, or not at all" {
  set_time_limit(5m)
  withdraws = each(true, false)
  with_server(() => {
    (officer, ann, hal) = (log_in("officer"), sign_up("ann"), sign_up("hal"))
    (path, issued) = open_election(officer, for_chair, invited: ["K-001", "K-002"])
    expect send_code(ann, issued[0]).status() == 200 and appoint(ann, path, "hal").status() == 200
    expect vote(hal, path, "ann", [1]).status() == 204

    reply = simulate(() => {
      if withdraws { _ = ann.delete("{path}/ballots/ann") }
      give_back(ann, path)
    })

    held = 2 - officer.get("{path}/roll?unclaimed=true").int_at("total")
    if reply.end is :status(204) { expect held == 0 }
    expect ["roll", "helpers"].all(table => stored_rows(table).size == held)
    expect stored_rows("ballots").size <= held
    if not withdraws { expect stored_rows("ballots").size == 1 }
  })
}

test "a code works with en dashes" {
  with_server(() => {
    (officer, ann) = (log_in("officer"), sign_up("ann"))
    code = invite(officer, draft_election(officer, for_chair), ["K-001", "K-002"])[0]
    claimed = send_code(ann, code.replace("-", "\u{2013}"))
    expect claimed.status() == 200 and claimed.text_at("membership_number") == "K-001"
  })
}
