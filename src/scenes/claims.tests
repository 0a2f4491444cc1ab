// Claiming a place with its code, and the limit on wrong guesses.
import json
import tasks
import server/scenarios { anonymous, stored_rows, wait }
import ./steps {
  appoint, column, draft_election, for_chair, guess, invite, log_in, open_election, renew,
  result_once_counted, send_code, sign_up, verdict, vote, with_key, with_server,
}

with scenarios

test "members who join after voting opens claim their places and vote" {
  with_server(() => {
    officer = log_in("officer")
    path = draft_election(officer, for_chair)
    issued = invite(officer, path, ["K-001", "K-002", "K-003"])
    expect Set.of(issued).size == 3
    id = officer.post("{path}/open", "").text_at("id")

    ann = sign_up("ann")
    expect ann.get(path).status() == 404
    expect send_code(ann, issued[0].replace("-", " ")).body
      == json.object().put("election", id).put("membership_number", "K-001").finish()
    expect column(ann.get("/elections"), "elections", "id") == [id]
    expect vote(ann, path, "ann", [1]).status() == 204

    (ben, hal) = (sign_up("ben"), sign_up("hal"))
    expect send_code(ben, issued[1].replace("-", "")).text_at("membership_number") == "K-002"
    expect appoint(ben, path, "hal").status() == 200
    expect vote(hal, path, "ben", [1]).status() == 204

    expect officer.post("{path}/close", "").status() == 202
    result = result_once_counted(ann, path)
    expect result.int_at("members") == 3 and result.int_at("ballots") == 2
    expect result.text_at("seats.0.winner.candidate.name") == "Amina"
    expect result.int_at("seats.0.winner.approvals") == 2
    for code in issued {
      expect [ann, hal].all(client => verdict(send_code(client, code)) == "409 closed")
    }

    expect verdict(renew(officer, path, ["K-003"])) == "409 closed"
  })
}

test "a code gives one account one place, in one election" {
  with_server(() => {
    (officer, ann, ben) = (log_in("officer"), sign_up("ann"), sign_up("ben"))
    (path, issued) = open_election(officer, for_chair, invited: ["K-001", "K-002"])
    claimed = send_code(ann, issued[0])
    expect vote(ann, path, "ann", [2]).status() == 204

    rows = stored_rows()
    again = send_code(with_key(ann, 1), issued[0])
    expect again.status() == 200 and again.body == claimed.body
    expect ann.get("{path}/ballots/ann").body == `{"approved":[2],"cast_by":"ann"}`
    expect verdict(send_code(ann, issued[1])) == "409 already_enrolled"
    used = send_code(ben, issued[0])
    expect verdict(used) == "409 code_used" and not used.contains("ann")
    expect stored_rows() == rows

    expect send_code(ben, issued[1]).status() == 200
    expect verdict(send_code(ben, issued[0])) == "409 code_used"
    other = invite(officer, draft_election(officer, for_chair), ["K-001"])[0]
    expect other != issued[0] and send_code(ann, other).status() == 200
  })
}

test "a code works with en dashes" {
  with_server(() => {
    (officer, ann) = (log_in("officer"), sign_up("ann"))
    code = invite(officer, draft_election(officer, for_chair), ["K-001", "K-002"])[0]
    claimed = send_code(ann, code.replace("-", "\u{2013}"))
    expect claimed.status() == 200 and claimed.text_at("membership_number") == "K-001"
  })
}

test "of twenty accounts that send one code at once, one gets the place" {
  set_time_limit(5m)
  with_server(() => {
    (officer, clients) = (log_in("officer"), List.filled_by(20, i => sign_up("member{i}")))
    path = draft_election(officer, for_chair)
    code = invite(officer, path, ["K-001"])[0]
    verdicts =
      simulate(only: [], () => tasks.map_index(20, i => verdict(send_code(clients[i], code))))
    expect verdicts.sorted() == ["200"] + List.filled(19, Text("409 code_used"))
    for i, client in clients {
      expect client.get(path).status() == if verdicts[i] == "200" { 200 } else { 404 }
    }
  })
}

test "an account that sends two codes at once uses up only one" {
  with_server(() => {
    (officer, ann, ben) = (log_in("officer"), sign_up("ann"), sign_up("ben"))
    issued = invite(officer, draft_election(officer, for_chair), ["K-001", "K-002"])
    verdicts = simulate(only: [], () => tasks.map_index(2, i => verdict(send_code(ann, issued[i]))))
    expect verdicts.sorted() == ["200", "409 already_enrolled"]
    expect send_code(ben, issued[if verdicts[0] == "200" { 1 } else { 0 }]).status() == 200
  })
}

test "ten wrong guesses stop that account's claims, and nobody else's" {
  with_server(() => {
    (officer, ann, eve) = (log_in("officer"), sign_up("ann"), sign_up("eve"))
    code = invite(officer, draft_election(officer, for_chair), ["K-001"])[0]
    malformed = send_code(eve, "hello")
    expect verdict(malformed) == "400 bad_code"
    for i in 0..9 {
      unknown = guess(eve, i)
      expect unknown.status() == 400 and unknown.body == malformed.body
    }

    limited = send_code(eve, code)
    expect limited.status() == 429
    for reply in [guess(eve, 9), eve.post("/claim", "["), send_code(log_in("eve"), code)] {
      expect reply.status() == 429 and reply.body == limited.body
    }

    expect send_code(anonymous(), code).status() == 401
    expect send_code(ann, code).status() == 200
  })
}

test "an account gets ten wrong guesses at once, and then ten an hour" {
  with_server(() => {
    eve = sign_up("eve")
    for (pause, allowed) in [(0m, 10), (5m, 0), (2m, 1), (30m, 5), (1h, 10), (3h, 10)] {
      wait(pause)
      statuses = tasks.map_index(12, i => guess(eve, i).status())
      expect statuses.sorted() == List.filled(allowed, 400) + List.filled(12 - allowed, 429)
    }
  })
}

test "only bad_code counts as a guess, even among claims that come together" {
  with_server(() => {
    (officer, ann, ben) = (log_in("officer"), sign_up("ann"), sign_up("ben"))
    (path, closed) = (draft_election(officer, for_chair), draft_election(officer, for_chair))
    issued = invite(officer, path, ["K1", "K2", "K3"]) + invite(officer, closed, ["K4"])
    for step in ["open", "close"] { _ = officer.post("{closed}/{step}", "") }
    expect send_code(ann, issued[0]).status() == 200 and send_code(ben, issued[1]).status() == 200
    for i in 0..9 { _ = guess(ann, i) }

    expect simulate(only: [], () => tasks.map_index(4, i => verdict(send_code(ann, issued[i]))))
      == ["200", "409 code_used", "409 already_enrolled", "409 closed"]
    expect [9, 10].map(i => guess(ann, i).status()) == [400, 429]
  })
}

test "a claim that's begun before the limit is reached, and finished after it, is refused" {
  with_server(() => {
    (officer, eve) = (log_in("officer"), sign_up("eve"))
    code = invite(officer, draft_election(officer, for_chair), ["K-001"])[0]
    statuses = tasks.map_index(11, i => {
      if i == 0 { return send_code(eve.with_slow_body(4s), code).status() }
      guess(eve.with_slow_body(2s), i).status()
    })

    expect statuses == [429] + List.filled(10, 400)
  })
}
