// Who may call each route, and that no request breaks a rule of the store.
import json
import server/access_test { Customer }
import server/request_search
import server/scenarios { as_user }
import ./steps {
  appoint, cancel, draft_election, for_council, give_back, invite, log_in, renew,
  result_once_counted, send_code, sign_up, two_seats, vote, with_server,
}

with scenarios

// These tests find every route by themselves. A "customer" here is a member and their
// helper, with an election of their own at each stage.
fn set_up_customer(name: Str) -> Customer {
  (officer, helper, spare) = (log_in("officer"), sign_up("{name}-helper"), sign_up("{name}-spare"))
  passwords = json.object().put("old_password", "{name} password").put("password", "{name} second")
  member = as_user(name).with_login(sign_up(name).post("/password", passwords.finish()))
  invited = sign_up("{name}-invited")
  paths =
    List.filled_by(3, _ => draft_election(officer, for_council, named: [name, "{name}-spare"]))
  constitution = two_seats
    .replace("Council", "{name}'s council")
    .replace(`{"name": "Deaf"`, `{"name": "Blind", "places": 0}, {"name": "Deaf"`)
  for path in paths {
    _ = officer.put("{path}/constitution", constitution)
    _ = officer.post("{path}/candidates", `{"name": "Esther", "groups": ["Blind", "Deaf"]}`)
    issued = invite(officer, path, List.filled_by(5, i => "{name}-{i}"))
    _ = send_code(helper, issued[0])
    _ = give_back(helper, path)
    _ = send_code(invited, issued[0])
    _ = renew(officer, path, ["{name}-1", "{name}-2"])
    _ = cancel(officer, path, ["{name}-3", "{name}-4"])
    for client in [member, spare] { _ = appoint(client, path, "{name}-helper") }
  }

  _ = officer.delete("{paths[0]}/roll/{name}-spare")
  for path in paths[1..] {
    _ = officer.post("{path}/open", "")

    // Every election numbers its candidates from 1. Sending them all shows the access test that
    // none of those numbers is the other customer's id.
    _ = vote(helper, path, name, [1, 2, 3, 4, 5])
  }

  _ = officer.post("{paths[2]}/close", "")
  _ = result_once_counted(member, paths[2])
  Customer {
    people: [member, helper],
    staff: [officer],
    staff_only: [
      "POST /elections",
      "/elections/:id/constitution",
      "/elections/:id/candidates/*",
      "/elections/:id/roll/*",
      "/elections/:id/invitations/*",
      "/elections/:id/readiness",
      "/elections/:id/open",
      "/elections/:id/close",
    ],
  }
}

test "each route keeps one election's people out of another's" {
  set_time_limit(5m)

  // A member may name any account as their helper, and a code is for whoever has it.
  access_test.run(with_server, set_up_customer, [
    :shared_input("PUT /elections/:id/helper", "name"),
    :shared_input("POST /claim", "code"),
  ])
}

test "no sequence of requests breaks a rule" (seed: request_search.Seed) {
  set_time_limit(5m)
  request_search.run(with_server, seed, set_up_customer)
}
