// These tests run the real server on a simulated network, disk and clock.
import server/scenarios { Reply, TestClient, anonymous, as_user }

with scenarios

fn with_server(scene: fn()) {
  scenarios.run(
    main,
    settings: ["OFFICER_NAME=officer", "OFFICER_PASSWORD=officer password"],
    scene,
  )
}

fn sign_up(name: Str) -> TestClient {
  as_user(name).with_login(anonymous().post("/join", "name={name}&password={name}+password", :form))
}

fn log_in(name: Str) -> TestClient {
  as_user(name)
    .with_login(anonymous().post("/login", "name={name}&password={name}+password", :form))
}

const two_seats = """
  \{"title": "Council", "seats": 2,
   "regions": [\{"name": "Coast", "places": 1}, \{"name": "Nairobi", "places": 0}],
   "groups": [\{"name": "Deaf", "places": 1}]}
  """

test "only an officer creates an election" {
  with_server(() => {
    expect anonymous().post("/elections", two_seats).status() == 401
    expect sign_up("ann").post("/elections", two_seats).status() == 403
    created = log_in("officer").post("/elections", two_seats)
    expect created.status() == 201 and created.text_at("constitution.regions.0.name") == "Coast"
  })
}

test "a malformed constitution is refused" {
  with_server(() => {
    officer = log_in("officer")
    for (good, bad) in [
      (`"seats": 2`, `"seats": 0`),
      (`"seats": 2`, `"seats": 101`),
      (`"places": 0`, `"places": -1`),
      ("Nairobi", " COAST"),
      ("Council", " "),
      ("Deaf", `De\naf`),
    ] {
      expect officer.post("/elections", two_seats.replace(good, bad)).status() == 400
    }
  })
}

// Returns the path of a new election for `two_seats`. Its candidates are Amina, Baraka, Chebet and
// Daudi, numbered 1 to 4. Only Baraka and Daudi are Deaf, and only Chebet and Daudi are from the
// Coast.
fn draft_election(officer: TestClient) -> Text {
  path = "/elections/{officer.post("/elections", two_seats).text_at("id")}"
  for nomination in [
    `{"name": "Amina", "region": "Nairobi"}`,
    `{"name": "Baraka", "region": "Nairobi", "groups": ["Deaf"]}`,
    `{"name": "Chebet", "region": "Coast"}`,
    `{"name": "Daudi", "region": "Coast", "groups": ["Deaf"]}`,
  ] {
    expect officer.post("{path}/candidates", nomination).status() == 201
  }

  path
}

test "a withdrawn candidate's number isn't used again" {
  with_server(() => {
    officer = log_in("officer")
    path = draft_election(officer)
    expect officer.delete("{path}/candidates/4").status() == 204
    expect officer.delete("{path}/candidates/4").status() == 404
    expect officer.post("{path}/candidates", `{"name": "Esther"}`).int_at("number") == 5
    expect officer.get(path).int_at("candidates.size") == 4
  })
}

test "a candidate has their own name, and only the constitution's regions and groups" {
  with_server(() => {
    officer = log_in("officer")
    path = draft_election(officer)
    for (nomination, code) in [
      (`{"name": "AMINA "}`, "name_taken"),
      (`{"name": "Esther", "region": "Cost"}`, "not_in_constitution"),
      (`{"name": "Esther", "groups": ["Coast"]}`, "not_in_constitution"),
      (`{"name": "Esther", "groups": ["Deaf", "Deaf"]}`, "repeated_group"),
    ] {
      expect officer.post("{path}/candidates", nomination).text_at("error") == code
    }

    renamed = officer.put("{path}/constitution", two_seats.replace("Coast", "Pwani"))
    expect renamed.text_at("error") == "still_in_use"
    expect officer.put("{path}/constitution", two_seats.replace("2", "3")).status() == 200
    expect officer.get(path).int_at("constitution.seats") == 3
  })
}

fn enroll(officer: TestClient, path: Str, entries: [(Str, Str)]) -> Reply {
  members =
    entries.map(((name, number)) => "\{\"name\": \"{name}\", \"membership_number\": \"{number}\"}")
  officer.post("{path}/roll", "\{\"members\": [{members.join(", ")}]}")
}

test "nobody is on a roll twice, under one account or two" {
  with_server(() => {
    officer = log_in("officer")
    path = draft_election(officer)
    for name in ["ann", "ann2", "bo"] { _ = sign_up(name) }
    expect enroll(officer, path, [("ann", "K1")]).status() == 204
    expect enroll(officer, path, [("ANN", "K2")]).status() == 409
    expect enroll(officer, path, [("bo", "K2"), ("ann2", "k1")]).status() == 409
    expect enroll(officer, path, [("bo", "K2"), ("ann2", "K2")]).status() == 409
    expect enroll(officer, path, [("bo", "K2"), ("nobody", "K3")]).text_at("error") == "no_account"
    expect officer.get("{path}/roll").int_at("total") == 1

    expect enroll(officer, path, [("bo", "K2")]).status() == 204
    first = officer.get("{path}/roll?limit=1")
    second = officer.get("{path}/roll?from={first.text_at("next")}")
    expect [first, second].map(page => page.text_at("members.0.name")).sorted() == ["ann", "bo"]
  })
}

test "a member sees an election only while they're on its roll" {
  with_server(() => {
    (officer, ann) = (log_in("officer"), sign_up("ann"))
    path = draft_election(officer)
    _ = draft_election(officer)
    expect enroll(officer, path, [("ann", "K1")]).status() == 204
    expect ann.get(path).text_at("candidates.0.name") == "Amina"
    expect ann.get("/elections").int_at("elections.size") == 1
    expect ann.get("{path}/roll").status() == 403

    expect officer.delete("{path}/roll/ann").status() == 204
    expect ann.get(path).status() == 404
    expect ann.get("/elections").int_at("elections.size") == 0
  })
}
