// Casting, reading and withdrawing a ballot, and how much that stores.
import json
import server/scenarios { TestClient, anonymous, as_user, power_loss, start, stored_rows }
import ./steps {
  appoint, draft_election, for_council, log_in, open_election, sign_up, vote, with_key, with_server,
}

with scenarios

test "a member can cast, replace and withdraw their ballot once voting is open" {
  with_server(() => {
    (officer, ann) = (log_in("officer"), sign_up("ann"))
    path = draft_election(officer, for_council, named: ["ann"])
    expect vote(ann, path, "ann", [1]).text_at("error") == "not_open"
    _ = officer.post("{path}/open", "")

    expect vote(ann, path, "ann", []).status() == 204
    expect vote(ann, path, "ANN", [4, 2, 4]).status() == 204
    expect vote(ann, path, "ann", [1, 5]).text_at("error") == "no_candidate"
    power_loss()
    start([])
    expect ann.get("{path}/ballots/ann").body == `{"approved":[2,4],"cast_by":"ann"}`

    expect ann.delete("{path}/ballots/ann").status() == 204
    expect ann.get("{path}/ballots/ann").status() == 404
  })
}

test "nobody else can read or change a member's ballot, not even an officer" {
  with_server(() => {
    (officer, ann, bo, cy) = (log_in("officer"), sign_up("ann"), sign_up("bo"), sign_up("cy"))
    (path, _) = open_election(officer, for_council, named: ["ann", "bo"])
    _ = vote(ann, path, "ann", [1])
    for (client, status) in [(officer, 403), (bo, 403), (cy, 404), (anonymous(), 401)] {
      for member in ["ann", "cy", "officer", "nobody"] {
        expect client.get("{path}/ballots/{member}").status() == status
        expect vote(client, path, member, [2]).status() == status
        expect client.delete("{path}/ballots/{member}").status() == status
      }
    }

    expect ann.get("{path}/ballots/ann").json_at("approved") == "[1]"
  })
}

test "a helper who casts the same ballot again and again takes up no more room" {
  with_server(() => {
    (officer, ann, hal) = (log_in("officer"), sign_up("ann"), sign_up("hal"))
    (path, _) = open_election(officer, for_council, named: ["ann"])
    _ = appoint(ann, path, "hal")
    _ = vote(hal, path, "ann", [1])
    rows = stored_rows().size
    for key in 0..5 {
      expect vote(with_key(hal, key), path, "ann", [1]).status() == 204
    }

    expect stored_rows().size == rows
  })
}

// Everything that someone who isn't an officer can save, once they have an account.
type Write = cast | withdraw | appoint | dismiss | change_password | log_in_and_out
data Turn { write: Write, is_by_helper: Bool }
type Turns = List<Turn> where it.size <= 12

fn take_turn(edit client: TestClient, write: Write, path: Str, key: Int) {
  (keyed, password) = (with_key(client, key), "{client.name} password")
  match write {
    :cast => _ = vote(keyed, path, "ann", [1])
    :withdraw => _ = keyed.delete("{path}/ballots/ann")
    :appoint => _ = appoint(keyed, path, "hal")
    :dismiss => _ = keyed.delete("{path}/helper")
    :change_password => {
      body = json.object().put("old_password", password).put("password", password).finish()
      client = as_user(client.name).with_login(keyed.post("/password", body))
    }
    :log_in_and_out => {
      body = json.object().put("name", client.name).put("password", password).finish()
      session = as_user(client.name).with_login(with_key(anonymous(), key).post("/login", body))
      expect with_key(session, key).post("/logout", "").status() == 204
    }
  }
}

test "whatever a member and their helper send, it adds only a ballot and a helper" (turns: Turns) {
  with_server(() => {
    var ann = sign_up("ann"), hal = sign_up("hal")
    (path, _) = open_election(log_in("officer"), for_council, named: ["ann"])
    at_opening = stored_rows().size
    _ = appoint(ann, path, "hal")
    for key, turn in turns {
      edit client = if turn.is_by_helper { hal } else { ann }
      take_turn(edit client, turn.write, path, key)
    }

    added = ["ballots", "helpers"].map(table => stored_rows(table).size)
    expect added.all(rows => rows <= 1) and stored_rows().size == at_opening + added.sum()
  })
}
