// These tests run the real server on a simulated network, disk and clock.
import server/scenarios { TestClient, anonymous, as_user }

with scenarios

fn with_server(scene: fn()) {
  scenarios.run(
    main,
    settings: ["OFFICER_NAME=officer", "OFFICER_PASSWORD=officer password"],
    scene,
  )
}

fn sign_up(name: Str) -> TestClient {
  as_user(name).with_login(anonymous().post("/join", "name={name}&password={name}+password", :form))
}

fn log_in(name: Str) -> TestClient {
  as_user(name)
    .with_login(anonymous().post("/login", "name={name}&password={name}+password", :form))
}

const two_seats = """
  \{"title": "Council", "seats": 2,
   "regions": [\{"name": "Coast", "places": 1}, \{"name": "Nairobi", "places": 0}],
   "groups": [\{"name": "Deaf", "places": 1}]}
  """

test "only an officer creates an election" {
  with_server(() => {
    expect anonymous().post("/elections", two_seats).status() == 401
    expect sign_up("ann").post("/elections", two_seats).status() == 403
    created = log_in("officer").post("/elections", two_seats)
    expect created.status() == 201 and created.text_at("constitution.regions.0.name") == "Coast"
  })
}

test "a malformed constitution is refused" {
  with_server(() => {
    officer = log_in("officer")
    for (good, bad) in [
      (`"seats": 2`, `"seats": 0`),
      (`"seats": 2`, `"seats": 101`),
      (`"places": 0`, `"places": -1`),
      ("Nairobi", " COAST"),
      ("Council", " "),
      ("Deaf", `De\naf`),
    ] {
      expect officer.post("/elections", two_seats.replace(good, bad)).status() == 400
    }
  })
}
