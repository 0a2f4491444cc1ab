// The check before voting opens, and what opening fixes.
import json
import tasks
import server/scenarios
import ../constitution { Constitution, Guarantee }
import ../election { Nomination }
import ../outcome { Seat }
import ./steps {
  Plan, close_and_count, column, draft_election, enroll, for_council, invite, log_in, sign_up,
  two_seats, with_server,
}

with scenarios

test "guarantees that the candidates can't meet are reported, and voting doesn't open" {
  with_server(() => {
    (officer, _) = (log_in("officer"), sign_up("ann"))
    path = draft_election(officer, for_council, named: ["ann"])
    expect officer.get("{path}/readiness").json_at("is_ready") == "true"

    _ = officer.delete("{path}/candidates/4")
    _ = officer.put("{path}/constitution", two_seats.replace("2", "1"))
    expect officer.get("{path}/readiness").text_at("problems.0.message")
      == "The council has 1 seat, but with these candidates it would take 2 to fill these "
        + "guaranteed places: 1 for the Coast region and 1 for the Deaf group."
    expect officer.post("{path}/open", "").text_at("problems.0.code") == "conflict"

    _ = officer.delete("{path}/candidates/3")
    _ = officer.put("{path}/constitution", two_seats.replace("2", "3"))
    refused = officer.post("{path}/open", "")
    expect refused.status() == 409 and refused.text_at("error") == "not_ready"
    expect refused.text_at("problems.0.message")
      == "The council has 3 seats, but only 2 candidates are standing."
    expect refused.text_at("problems.1.message")
      == "The constitution guarantees 1 place for the Coast region, "
        + "but no candidate is standing from it."
    expect officer.get(path).text_at("stage") == "draft"
  })
}

test "a shortage in one guarantee doesn't hide a conflict between others" {
  with_server(() => {
    (officer, _) = (log_in("officer"), sign_up("ann"))
    path = draft_election(officer, for_council, named: ["ann"])
    _ = officer.delete("{path}/candidates/4")
    constitution = two_seats
      .replace("2", "1")
      .replace(`{"name": "Deaf"`, `{"name": "Blind", "places": 1}, {"name": "Deaf"`)
    _ = officer.put("{path}/constitution", constitution)
    report = officer.get("{path}/readiness")
    expect report.contains("1 place for the Blind group, but no candidate is standing from it.")
    expect report.contains("places: 1 for the Coast region and 1 for the Deaf group.")
  })
}

// A constitution's regions or groups, such as R0, R1 and R2.
fn numbered(letter: Str, size: Size, places: Int) -> List<Guarantee> {
  List.filled_by(size, i => Guarantee { name: "{letter}{i}", places })
}

test "regions that guarantee nothing don't stop an election" {
  set_time_limit(5m)
  with_server(() => {
    officer = log_in("officer")
    (regions, groups) = (numbered("R", 8, 0), numbered("G", 13, 2))
    too_small = Constitution { title: "Council", seats: 25, regions, groups }
    nominations = List.filled_by(52, i => {
      json.encode(Nomination { name: "C{i}", region: "R{i % 8}", groups: ["G{i % 13}"] })
    })

    path = draft_election(officer, Plan { constitution: json.encode(too_small), nominations })
    _ = invite(officer, path, ["K-001", "K-002"])
    expect column(officer.get("{path}/readiness"), "problems", "code") == ["conflict"]

    _ = officer.put("{path}/constitution", json.encode(Constitution { ..too_small, seats: 26 }))
    expect officer.post("{path}/open", "").text_at("candidates.20.region") == "R4"
    seats = json.decode<List<Seat>>(close_and_count(officer, path).json_at("seats"))
    council = seats.map(seat => seat.winner.candidate)
    expect groups.all(group => council.count(it => it.groups.has(group.name)) == 2)
    expect council.all(it => it.region == "R{(it.number - 1) % 8}")
  })
}

test "opening draws the lots, and fixes the constitution, the candidates and the roll" {
  with_server(() => {
    (officer, _, _) = (log_in("officer"), sign_up("ann"), sign_up("bo"))
    unenrolled = draft_election(officer, for_council)
    expect officer.get("{unenrolled}/readiness").text_at("problems.0.code") == "empty_roll"
    expect officer.post("{unenrolled}/open", "").text_at("problems.0.code") == "empty_roll"

    path = draft_election(officer, for_council, named: ["ann"])
    opened = officer.post("{path}/open", "")
    expect json.decode<List<Int>>(opened.json_at("lots")).sorted() == [1, 2, 3, 4]
    for refused in [
      officer.post("{path}/open", ""),
      officer.put("{path}/constitution", two_seats),
      officer.post("{path}/candidates", `{"name": "Esther"}`),
      officer.delete("{path}/candidates/1"),
      enroll(officer, path, [("bo", "bo")]),
      officer.delete("{path}/roll/ann"),
    ] {
      expect refused.text_at("error") == "not_draft"
    }

    expect officer.get(path).body == opened.body
  })
}

test "voting doesn't open on a field that a withdrawal has just spoiled" {
  with_server(() => {
    (officer, _) = (log_in("officer"), sign_up("ann"))
    path = draft_election(officer, for_council, named: ["ann"])
    _ = officer.delete("{path}/candidates/3")
    calls = [
      officer.new_request("POST", "{path}/open", ""),
      officer.new_request("DELETE", "{path}/candidates/4", ""),
    ]

    statuses = simulate(only: [], () => tasks.map_index(2, i => calls[i].send().status()))
    expect statuses == [200, 409] or statuses == [409, 204]
  })
}
