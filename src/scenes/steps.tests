// The steps that this folder's tests share. Each test is a scene, which runs the real server on a
// simulated network, disk and clock.
import json
import server/scenarios { Reply, TestClient, anonymous, as_user, becomes_true, wait }
import ../main

// The server and its accounts

// The settings of a start. An empty value is the same as none.
pub fn naming(name: Str, password: Str) -> List<Text> {
  ["OFFICER_NAME={name}", "OFFICER_PASSWORD={password}"]
}

pub const officer_settings = naming("officer", "officer password")

pub fn with_server(scene: fn()) { scenarios.run(main.main, settings: officer_settings, scene) }

// Sends /join or /login a form, in which Ann's password is "ann password".
pub fn send_form(route: Str, name: Str) -> Reply {
  anonymous().post(route, "name={name}&password={name}+password", :form)
}

pub fn sign_up(name: Str) -> TestClient { as_user(name).with_login(send_form("/join", name)) }

pub fn log_in(name: Str) -> TestClient { as_user(name).with_login(send_form("/login", name)) }

// This sends JSON and a fixed password, so it suits a name that has any characters at all.
pub fn send_name(route: Str, name: Str) -> Reply {
  body = json.object().put("name", name).put("password", "a long password")
  anonymous().post(route, body.finish())
}

pub fn with_key(client: TestClient, key: Int) -> TestClient {
  client.with_header("idempotency-key", "request-{key}")
}

// Reading replies

// A reply's status, followed by its code if it's a refusal.
pub fn verdict(reply: Reply) -> Text {
  if reply.status() < 400 {
    "{reply.status()}"
  } else {
    "{reply.status()} {reply.text_at("error")}"
  }
}

// One field of each object in a reply's list.
pub fn column(reply: Reply, list: Str, field: Str) -> List<Text> {
  rows =
    json.try_decode<List<Map<Text, Text>>>(reply.json_at(list)) else panic("every field is text")
  rows.map(row => Text(row[field]))
}

// The codes in a reply, which has to list these numbers in this order.
pub fn codes_in(reply: Reply, numbers: [Text]) -> List<Text> {
  expect reply.status() == 200
  expect column(reply, "invitations", "membership_number") == numbers
  column(reply, "invitations", "code")
}

// An officer's requests

pub fn enroll(officer: TestClient, path: Str, entries: [(Str, Str)]) -> Reply {
  members = entries.map(((name, number)) => {
    json.object().put("name", name).put("membership_number", number).finish()
  })

  officer.post("{path}/roll", "\{\"members\": [{members.join(", ")}]}")
}

pub const invitation_routes = ["invitations", "invitations/renew", "invitations/cancel"]

pub fn send_numbers(client: TestClient, route: Str, numbers: [Text]) -> Reply {
  client.post(route, json.object().put("membership_numbers", numbers).finish())
}

pub fn invite(officer: TestClient, path: Str, numbers: [Text]) -> List<Text> {
  codes_in(send_numbers(officer, "{path}/invitations", numbers), numbers)
}

pub fn renew(officer: TestClient, path: Str, numbers: [Text]) -> Reply {
  send_numbers(officer, "{path}/invitations/renew", numbers)
}

pub fn cancel(officer: TestClient, path: Str, numbers: [Text]) -> Reply {
  send_numbers(officer, "{path}/invitations/cancel", numbers)
}

// A member's or a helper's requests

pub fn send_code(client: TestClient, code: Str) -> Reply {
  client.post("/claim", json.object().put("code", code).finish())
}

pub fn guess(client: TestClient, i: Int) -> Reply {
  send_code(client, "4821-0937-5560-{i.zero_pad(4)}")
}

pub fn give_back(client: TestClient, path: Str) -> Reply { client.delete("{path}/claim") }

pub fn appoint(member: TestClient, path: Str, helper: Str) -> Reply {
  member.put("{path}/helper", json.object().put("name", helper).finish())
}

pub fn vote(client: TestClient, path: Str, member: Str, approved: List<Int>) -> Reply {
  client.put("{path}/ballots/{member}", json.object().put("approved", approved).finish())
}

pub fn result_once_counted(client: TestClient, path: Str) -> Reply {
  expect becomes_true(15m, () => client.get("{path}/result").status() == 200)
  client.get("{path}/result")
}

// Whole elections

// The JSON that an officer sends to set an election up. Its candidates are numbered from 1.
pub data Plan { constitution: Text, nominations: List<Text> = [] }

pub const two_seats = """
  \{"title": "Council", "seats": 2,
   "regions": [\{"name": "Coast", "places": 1}, \{"name": "Nairobi", "places": 0}],
   "groups": [\{"name": "Deaf", "places": 1}]}
  """

pub const for_council = Plan {
  constitution: two_seats,
  nominations: [
    `{"name": "Amina", "region": "Nairobi"}`,
    `{"name": "Baraka", "region": "Nairobi", "groups": ["Deaf"]}`,
    `{"name": "Chebet", "region": "Coast"}`,
    `{"name": "Daudi", "region": "Coast", "groups": ["Deaf"]}`,
  ],
}

pub const for_chair = Plan {
  constitution: `{"title": "Chair", "seats": 1}`,
  nominations: [`{"name": "Amina"}`, `{"name": "Baraka"}`],
}

// Returns the path of a new draft. The `named` accounts are on its roll, with their names as their
// membership numbers.
pub fn draft_election(officer: TestClient, plan: Plan, named: [Str] = []) -> Text {
  path = "/elections/{officer.post("/elections", plan.constitution).text_at("id")}"
  for nomination in plan.nominations {
    expect officer.post("{path}/candidates", nomination).status() == 201
  }

  for batch in named.chunks(1_000) {
    expect enroll(officer, path, batch.map(name => (name, name))).status() == 204
  }

  path
}

// Opens voting on a new election. Returns its path, and the codes for the `invited` numbers.
pub fn open_election(
  officer: TestClient,
  plan: Plan,
  named: [Str] = [],
  invited: [Text] = [],
) -> (Text, List<Text>) {
  path = draft_election(officer, plan, named)
  issued = invite(officer, path, invited)
  expect officer.post("{path}/open", "").status() == 200
  (path, issued)
}

pub fn close_and_count(officer: TestClient, path: Str) -> Reply {
  expect officer.post("{path}/close", "").status() == 202
  result_once_counted(officer, path)
}

// Holds an election, and returns its result. Each bloc is how many members cast a ballot, and the
// numbers that it approves. Every member votes.
pub fn hold_election(
  officer: TestClient,
  plan: Plan,
  voters: [TestClient],
  blocs: [(Size, List<Int>)],
) -> Reply {
  (path, _) = open_election(officer, plan, named: voters.map(voter => voter.name[..]))
  ballots = blocs.flat_map(((size, approved)) => List.filled(size, approved))
  for i, voter in voters {
    expect vote(voter, path, voter.name, ballots[i]).status() == 204
  }

  close_and_count(officer, path)
}

// The log and the disk

pub fn expect_never_written(since: scenarios.Checkpoint, issued: [Text]) {
  wait(1m)  // The last requests' lines are written in this time.
  for code in issued {
    for spelling in [code, code.replace("-", ""), code.replace("-", " ")] {
      expect not since.was_logged(spelling) and scenarios.count_writes_containing(spelling) == 0
    }
  }
}
