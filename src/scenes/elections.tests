// Creating an election, amending it and nominating its candidates.
import server/scenarios { anonymous }
import ./steps {
  Plan, close_and_count, draft_election, for_chair, for_council, invite, log_in, send_code, sign_up,
  two_seats, verdict, vote, with_server,
}

with scenarios

test "only an officer creates an election" {
  with_server(() => {
    expect anonymous().post("/elections", two_seats).status() == 401
    expect sign_up("ann").post("/elections", two_seats).status() == 403
    created = log_in("officer").post("/elections", two_seats)
    expect created.status() == 201 and created.text_at("constitution.regions.0.name") == "Coast"
  })
}

test "a malformed constitution is refused" {
  with_server(() => {
    officer = log_in("officer")
    for (good, bad) in [
      (`"seats": 2`, `"seats": 0`),
      (`"seats": 2`, `"seats": 101`),
      (`"places": 0`, `"places": -1`),
      ("Nairobi", " COAST"),
      ("Council", " "),
      ("Deaf", `De\naf`),
    ] {
      expect officer.post("/elections", two_seats.replace(good, bad)).status() == 400
    }
  })
}

test "a withdrawn candidate's number isn't used again" {
  with_server(() => {
    officer = log_in("officer")
    path = draft_election(officer, for_council)
    expect officer.delete("{path}/candidates/4").status() == 204
    expect officer.delete("{path}/candidates/4").status() == 404
    expect officer.post("{path}/candidates", `{"name": "Esther"}`).int_at("number") == 5
    expect officer.get(path).int_at("candidates.size") == 4
  })
}

test "a candidate has their own name, and only the constitution's regions and groups" {
  with_server(() => {
    officer = log_in("officer")
    path = draft_election(officer, for_council)
    for (nomination, code) in [
      (`{"name": "AMINA "}`, "name_taken"),
      (`{"name": "Esther", "region": "Cost"}`, "not_in_constitution"),
      (`{"name": "Esther", "groups": ["Coast"]}`, "not_in_constitution"),
      (`{"name": "Esther", "groups": ["Deaf", "Deaf"]}`, "repeated_group"),
    ] {
      expect officer.post("{path}/candidates", nomination).text_at("error") == code
    }

    renamed = officer.put("{path}/constitution", two_seats.replace("Coast", "Pwani"))
    expect renamed.text_at("error") == "still_in_use"
    expect officer.put("{path}/constitution", two_seats.replace("2", "3")).status() == 200
    expect officer.get(path).int_at("constitution.seats") == 3
  })
}

test "a full field takes nobody more, and a candidate who's nominated again gets a new number" {
  with_server(() => {
    (officer, ann) = (log_in("officer"), sign_up("ann"))
    nominations = List.filled_by(100, i => "\{\"name\": \"C{i + 1}\"}")
    path = draft_election(officer, Plan { ..for_chair, nominations })
    expect verdict(officer.post("{path}/candidates", `{"name": "c1"}`)) == "409 name_taken"
    expect verdict(officer.post("{path}/candidates", `{"name": "Amina"}`)) == "409 field_full"
    expect officer.delete("{path}/candidates/1").status() == 204
    expect officer.post("{path}/candidates", `{"name": "C1"}`).int_at("number") == 101

    expect send_code(ann, invite(officer, path, ["K-001", "K-002"])[0]).status() == 200
    expect officer.post("{path}/open", "").status() == 200
    expect verdict(vote(ann, path, "ann", [1])) == "400 no_candidate"
    expect vote(ann, path, "ann", [101]).status() == 204
    expect close_and_count(officer, path).json_at("seats.0.winner")
      == `{"candidate":{"number":101,"name":"C1","groups":[]},"approvals":1}`
  })
}
