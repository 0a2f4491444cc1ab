// Giving back a place that was claimed.
import json
import tasks
import server/scenarios { Reply, anonymous, power_loss, start, stored_rows }
import ./steps {
  appoint, cancel, close_and_count, codes_in, column, draft_election, enroll, for_chair,
  for_council, give_back, guess, invite, log_in, open_election, renew, result_once_counted,
  send_code, sign_up, verdict, vote, with_key, with_server,
}

with scenarios

// The members, the ballots, the winner and their approvals, in a result for one seat.
fn figures_in(result: Reply) -> (Int, Int, Text, Int) {
  (
    result.int_at("members"),
    result.int_at("ballots"),
    result.text_at("seats.0.winner.candidate.name"),
    result.int_at("seats.0.winner.approvals"),
  )
}

test "a place that was claimed by mistake is given back, and its member claims it" {
  with_server(() => {
    (officer, ann, hal) = (log_in("officer"), sign_up("ann"), sign_up("hal"))
    (path, issued) = open_election(officer, for_chair, invited: ["K-001", "K-002"])
    expect send_code(hal, issued[0]).status() == 200
    expect verdict(send_code(ann, issued[0])) == "409 code_used"

    expect give_back(hal, path).status() == 204
    expect hal.get(path).status() == 404
    expect hal.get("/elections").int_at("elections.size") == 0

    expect send_code(ann, issued[0]).text_at("membership_number") == "K-001"
    expect send_code(hal, issued[1]).text_at("membership_number") == "K-002"
    for client in [ann, hal] { expect vote(client, path, client.name, [1]).status() == 204 }
    expect figures_in(close_and_count(officer, path)) == (2, 2, "Amina", 2)
  })
}

test "a place that's given back stays unclaimed after a restart, and can be renewed" {
  with_server(() => {
    (officer, ann, hal) = (log_in("officer"), sign_up("ann"), sign_up("hal"))
    (path, issued) = open_election(officer, for_chair, invited: ["K-001", "K-002"])
    expect send_code(hal, issued[0]).status() == 200
    expect give_back(hal, path).status() == 204
    power_loss()
    start([])
    for query in ["", "?unclaimed=true"] {
      page = officer.get("{path}/roll{query}")
      expect page.int_at("total") == 2
      expect page.json_at("members")
        == `[{"membership_number":"K-001"},{"membership_number":"K-002"}]`
    }

    expect give_back(hal, path).status() == 404
    expect send_code(hal, issued[0]).status() == 200
    expect give_back(hal, path).status() == 204
    renewed = codes_in(renew(officer, path, ["K-001"]), ["K-001"])
    expect verdict(send_code(ann, issued[0])) == "400 bad_code"
    expect send_code(ann, renewed[0]).status() == 200
  })
}

test "a place that's given back can be cancelled, and one enrolled by name can't be given back" {
  with_server(() => {
    (officer, hal) = (log_in("officer"), sign_up("hal"))
    path = draft_election(officer, for_chair)
    expect send_code(hal, invite(officer, path, ["K-001", "K-002"])[0]).status() == 200
    expect give_back(hal, path).status() == 204
    expect cancel(officer, path, ["K-001"]).status() == 204
    expect enroll(officer, path, [("hal", "K-003")]).status() == 204

    expect verdict(give_back(hal, path)) == "409 not_claimed"
    expect officer.post("{path}/open", "").status() == 200
    expect verdict(give_back(hal, path)) == "409 not_claimed"
    expect officer.post("{path}/close", "").status() == 202
    expect verdict(give_back(hal, path)) == "409 closed"
    expect column(officer.get("{path}/roll"), "members", "membership_number") == ["K-003", "K-002"]
  })
}

test "only its holder gives back a place, and that dismisses their helper" {
  with_server(() => {
    (officer, ann, hal) = (log_in("officer"), sign_up("ann"), sign_up("hal"))
    (path, issued) = open_election(officer, for_chair, invited: ["K-001", "K-002"])
    expect send_code(ann, issued[0]).status() == 200
    expect appoint(ann, path, "hal").status() == 200

    rows = stored_rows()
    for client in [hal, officer] {
      refused = give_back(client, path)
      expect refused.status() == 404 and refused.body == give_back(client, "/elections/none").body
    }

    expect give_back(anonymous(), path).status() == 401
    expect stored_rows() == rows
    expect officer.get("{path}/roll").text_at("members.0.name") == "ann"

    expect give_back(ann, path).status() == 204
    expect hal.get(path).status() == 404
    expect send_code(ann, issued[1]).status() == 200
    expect ann.get("{path}/helper").status() == 404
  })
}

test "whoever gives back a place keeps their other places, and the members whom they help" {
  with_server(() => {
    (officer, ann, hal) = (log_in("officer"), sign_up("ann"), sign_up("hal"))
    (path, issued) = open_election(officer, for_chair, invited: ["K-001", "K-002"])
    (other, other_codes) = open_election(officer, for_chair, invited: ["K-001", "K-002"])
    expect send_code(ann, issued[0]).status() == 200
    expect appoint(ann, path, "hal").status() == 200
    for code in [issued[1], other_codes[1]] { expect send_code(hal, code).status() == 200 }
    expect appoint(hal, other, "ann").status() == 200
    expect vote(hal, other, "hal", [2]).status() == 204
    expect vote(hal, path, "ann", [2]).status() == 204

    expect give_back(hal, path).status() == 204
    expect officer.get("{other}/roll").text_at("members.1.name") == "hal"
    expect hal.get("{other}/helper").text_at("name") == "ann"
    for ballot in ["{other}/ballots/hal", "{path}/ballots/ann"] {
      expect hal.get(ballot).body == `{"approved":[2],"cast_by":"hal"}`
    }

    expect vote(hal, path, "ann", [1]).status() == 204
    expect verdict(vote(hal, path, "hal", [1])) == "403 not_your_ballot"
  })
}

test "a place can't be given back once voting has closed" {
  with_server(() => {
    (officer, ann, ben) = (log_in("officer"), sign_up("ann"), sign_up("ben"))
    (path, issued) = open_election(officer, for_chair, invited: ["K-001", "K-002"])
    expect send_code(ann, issued[0]).status() == 200
    expect officer.post("{path}/close", "").status() == 202
    expect verdict(give_back(ann, path)) == "409 closed"
    expect officer.get("{path}/roll").text_at("members.0.name") == "ann"
    expect give_back(ben, path).status() == 404
  })
}

test "a late repeat of giving back doesn't throw a ballot away" {
  with_server(() => {
    (officer, hal) = (log_in("officer"), sign_up("hal"))
    (path, issued) = open_election(officer, for_chair, invited: ["K-001", "K-002"])
    expect send_code(hal, issued[0]).status() == 200
    expect give_back(with_key(hal, 1), path).status() == 204
    expect send_code(hal, issued[1]).status() == 200 and vote(hal, path, "hal", [1]).status() == 204

    rows = stored_rows()
    for client in [with_key(hal, 1), hal] {
      refused = give_back(client, path)
      expect verdict(refused) == "409 has_ballot" and refused.contains("withdraw the ballot first")
    }

    expect stored_rows() == rows
    expect figures_in(close_and_count(officer, path)) == (2, 1, "Amina", 1)
    expect verdict(give_back(with_key(hal, 1), path)) == "409 closed"
  })
}

test "even a helper's blank ballot has to be withdrawn before its place is given back" {
  with_server(() => {
    (officer, ann, ben, hal) = (log_in("officer"), sign_up("ann"), sign_up("ben"), sign_up("hal"))
    path = draft_election(officer, for_chair)
    issued = invite(officer, path, ["K-001", "K-002"])
    expect enroll(officer, path, [("ben", "K-003")]).status() == 204
    expect officer.post("{path}/open", "").status() == 200
    expect vote(ben, path, "ben", [1]).status() == 204
    expect verdict(give_back(ben, path)) == "409 not_claimed"

    expect send_code(ann, issued[0]).status() == 200 and appoint(ann, path, "hal").status() == 200
    expect vote(hal, path, "ann", []).status() == 204
    expect verdict(give_back(ann, path)) == "409 has_ballot"
    expect ann.get("{path}/helper").text_at("name") == "hal"

    expect ann.delete("{path}/ballots/ann").status() == 204
    expect give_back(ann, path).status() == 204
    expect figures_in(close_and_count(officer, path)) == (3, 1, "Amina", 1)
  })
}

test "a place that's passed around has only its last holder's ballot, whoever cast the others" {
  with_server(() => {
    (officer, ann, ben, hal) = (log_in("officer"), sign_up("ann"), sign_up("ben"), sign_up("hal"))
    (path, issued) = open_election(officer, for_chair, invited: ["K-001", "K-002"])
    for member in [ann, ben, hal] {
      expect send_code(member, issued[0]).status() == 200
      if member.name != "hal" { expect appoint(member, path, "hal").status() == 200 }
      expect vote(hal, path, member.name, [2]).status() == 204
      expect verdict(give_back(member, path)) == "409 has_ballot"
      expect member.delete("{path}/ballots/{member.name}").status() == 204
      expect give_back(member, path).status() == 204
    }

    expect send_code(ann, issued[0]).status() == 200
    expect ann.get("{path}/ballots/ann").status() == 404
    expect vote(ann, path, "ann", [1]).status() == 204
    expect figures_in(close_and_count(officer, path)) == (2, 1, "Amina", 1)
  })
}

test "giving back neither counts as a wrong guess nor earns one back" {
  with_server(() => {
    (officer, hal) = (log_in("officer"), sign_up("hal"))
    (named, _) = open_election(officer, for_council, named: ["hal"])
    (closed, _) = open_election(officer, for_council, named: ["hal"])
    expect officer.post("{closed}/close", "").status() == 202
    (path, issued) = open_election(officer, for_chair, invited: ["K-001", "K-002"])
    for i in 0..9 { _ = guess(hal, i) }

    expect send_code(hal, issued[0]).status() == 200
    expect [path, path, named, closed].map(it => verdict(give_back(hal, it)))
      == ["204", "404 not_found", "409 not_claimed", "409 closed"]
    expect send_code(hal, issued[0]).status() == 200
    expect [9, 10].map(i => guess(hal, i).status()) == [400, 429]

    expect give_back(hal, path).status() == 204
    expect send_code(hal, issued[1]).status() == 429
  })
}

test "claiming and giving back leaves nothing stored, not even an idempotency key" {
  with_server(() => {
    (officer, hal) = (log_in("officer"), sign_up("hal"))
    (path, issued) = open_election(officer, for_chair, invited: ["K-001", "K-002"])
    rows = stored_rows()
    for key in [1, 1, 2] {
      expect send_code(hal, issued[0]).status() == 200
      expect give_back(with_key(hal, key), path).status() == 204
      expect stored_rows() == rows
    }
  })
}

test "when giving back races with a ballot, just one works, and no helper outlasts the place" {
  with_server(() => {
    (officer, ann, hal) = (log_in("officer"), sign_up("ann"), sign_up("hal"))
    (path, issued) = open_election(officer, for_chair, invited: ["K-001", "K-002"])
    expect send_code(ann, issued[0]).status() == 200 and appoint(ann, path, "hal").status() == 200
    calls = [
      ann.new_request("DELETE", "{path}/claim", ""),
      hal.new_request("PUT", "{path}/ballots/ann", `{"approved": [1]}`),
      ann.new_request("PUT", "{path}/helper", `{"name": "hal"}`),
    ]

    statuses = simulate(only: [], () => tasks.map_index(3, i => calls[i].send().status()))
    rows = ["roll", "helpers", "ballots"].map(table => stored_rows(table).size)
    if statuses[1] == 204 {
      expect statuses == [409, 204, 200] and rows == [1, 1, 1]
    } else {
      expect statuses is [204, 404, 200 | 404] and rows == [0, 0, 0]
    }
  })
}

test "when giving back races with another's claim and with closing, the result follows the replies" {
  with_server(() => {
    (officer, ann, hal) = (log_in("officer"), sign_up("ann"), sign_up("hal"))
    (path, issued) = open_election(officer, for_chair, invited: ["K-001", "K-002"])
    expect send_code(hal, issued[0]).status() == 200 and vote(hal, path, "hal", [1]).status() == 204
    calls = [
      hal.new_request("DELETE", "{path}/ballots/hal", ""),
      hal.new_request("DELETE", "{path}/claim", ""),
      ann.new_request("POST", "/claim", json.object().put("code", issued[0]).finish()),
      officer.new_request("POST", "{path}/close", ""),
    ]

    verdicts = simulate(only: [], () => tasks.map_index(4, i => verdict(calls[i].send())))
    is_withdrawn = verdicts[0] == "204"
    is_kept = verdicts[1] is "409 closed" | "409 has_ballot"
    is_moved = verdicts[1..3] == ["204", "200"]
    expect is_withdrawn or verdicts[0] == "409 not_open"
    expect is_kept or verdicts[..2] == ["204", "204"]
    expect is_moved or verdicts[2] is "409 code_used" | "409 closed"
    expect [hal, ann].map(client => client.get(path).status() == 200) == [is_kept, is_moved]
    result = result_once_counted(officer, path)
    expect result.int_at("members") == 2
    expect result.int_at("ballots") == if is_withdrawn { 0 } else { 1 }
  })
}

test "whatever fails, a place is given back with its helper and no ballot, or not at all" {
  set_time_limit(5m)
  withdraws = each(true, false)
  with_server(() => {
    (officer, ann, hal) = (log_in("officer"), sign_up("ann"), sign_up("hal"))
    (path, issued) = open_election(officer, for_chair, invited: ["K-001", "K-002"])
    expect send_code(ann, issued[0]).status() == 200 and appoint(ann, path, "hal").status() == 200
    expect vote(hal, path, "ann", [1]).status() == 204

    reply = simulate(() => {
      if withdraws { _ = ann.delete("{path}/ballots/ann") }
      give_back(ann, path)
    })

    held = 2 - officer.get("{path}/roll?unclaimed=true").int_at("total")
    if reply.end is :status(204) { expect held == 0 }
    expect ["roll", "helpers"].all(table => stored_rows(table).size == held)
    expect stored_rows("ballots").size <= held
    if not withdraws { expect stored_rows("ballots").size == 1 }
  })
}
