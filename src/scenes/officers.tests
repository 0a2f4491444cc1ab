// Naming and replacing the officer as the service starts.
import server/scenarios {
  TestClient, anonymous, fill_in_path, kill, run_command, served_routes, start, start_command,
  stored_rows,
}
import ./earlier_accounts { main_or_add_account, restart_with_account }
import ./steps {
  appoint, codes_in, for_chair, for_council, log_in, naming, officer_settings, open_election, renew,
  result_once_counted, send_code, send_form, sign_up, two_seats, verdict, vote, with_key,
  with_server,
}

with scenarios

test "a replaced officer can't close the vote, and still has their ballot" {
  with_server(() => {
    (officer, ann) = (log_in("officer"), sign_up("ann"))
    (path, _) = open_election(officer, for_council, named: ["officer", "ann"])
    (other, _) = open_election(officer, for_council, named: ["ann"])
    expect appoint(ann, path, "officer").status() == 200
    expect vote(officer, path, "officer", [1]).status() == 204

    start(naming("grace", "grace password"))
    for former in [officer, log_in("officer")] {
      expect former.post("{path}/close", "").status() == 403
      expect former.post("/elections", two_seats).status() == 403
      expect former.get("{path}/roll").status() == 403
      expect former.get(other).status() == 404
      expect former.get("{path}/ballots/officer").status() == 200
      expect vote(former, path, "officer", [4]).status() == 204
      expect vote(former, path, "ann", [4]).status() == 204
    }

    start(naming("", ""))
    expect officer.post("{path}/close", "").status() == 403
    expect log_in("grace").post("{path}/close", "").status() == 202
    result = result_once_counted(officer, path)
    expect result.text_at("seats.0.winner.candidate.name") == "Daudi"
    expect result.int_at("seats.0.winner.approvals") == 2
  })
}

test "a replaced officer's codes work until the new officer renews them" {
  with_server(() => {
    (former, ann, ben) = (log_in("officer"), sign_up("ann"), sign_up("ben"))
    (path, issued) = open_election(former, for_chair, invited: ["K-001", "K-002"])
    start(naming("grace", "grace password"))
    expect send_code(ann, issued[0]).status() == 200

    expect renew(former, path, ["K-002"]).status() == 403
    renewed = codes_in(renew(log_in("grace"), path, ["K-002"]), ["K-002"])
    expect verdict(send_code(ben, issued[1])) == "400 bad_code"
    expect send_code(ben, renewed[0]).status() == 200
  })
}

// Checks that the service won't start with these settings, says why, and saves nothing. It's then
// started with no officer named.
fn expect_refused_start(settings: [Text], reason: Str) {
  kill()
  rows = stored_rows()
  process = start_command(settings.map(it => it.replace("=", "='") + "'").join(" "))
  expect process.wait_for_exit(1m) == 2
  expect process.stderr().contains(reason) and process.stdout() == ""
  expect stored_rows() == rows
  start(naming("", ""))
}

test "a start that can't appoint its officer is refused, and the officer stays" {
  scenarios.run(main_or_add_account, settings: officer_settings, () => {
    (former, ann) = (log_in("officer"), sign_up("ann"))
    restart_with_account("ann@home")
    start(naming("grace", "grace password"))
    for (name, password, reason) in [
      ("officer", "officer password", "OFFICER_NAME: an ordinary account has that name"),
      ("ANN", "ann password", "OFFICER_NAME: an ordinary account has that name"),
      ("ann@home", "a long password", "OFFICER_NAME: an ordinary account has that name"),
      ("a/b", "a long password", "OFFICER_NAME: an account can't have that name"),
      ("hal", "", "OFFICER_PASSWORD: it isn't set"),
      ("hal", "short", "OFFICER_PASSWORD: the password is too short"),
      ("hal", "password", "OFFICER_PASSWORD: that password is too common"),
    ] {
      expect_refused_start(naming(name, password), reason)
    }

    start(naming("grace", "not her password"))
    expect [log_in("grace"), former, ann].map(it => it.post("/elections", two_seats).status())
      == [201, 403, 403]
  })
}

test "a replaced officer isn't sent an earlier reply again" {
  with_server(() => {
    officer = with_key(log_in("officer"), 1)
    expect officer.post("/elections", two_seats).status() == 201
    start(naming("grace", "grace password"))
    expect officer.post("/elections", two_seats).status() == 403
  })
}

test "whatever fails while an officer is replaced, there's one officer" {
  set_time_limit(5m)
  with_server(() => {
    officer = log_in("officer")
    kill()
    simulate(() => {
      process = start_command("OFFICER_NAME=grace OFFICER_PASSWORD='grace password'")
      if process.wait_for_exit(2s) is none { process.signal(:kill) }
      _ = process.wait_for_exit(1m)
    })

    start(naming("", ""))
    login = send_form("/login", "grace")
    is_replaced = login.status() == 200
    expect officer.post("/elections", two_seats).status() == if is_replaced { 403 } else { 201 }
    if is_replaced {
      expect log_in("grace").post("/elections", two_seats).status() == 201
    }
  })
}

// What this client gets from each route about elections, when it sends no body.
fn replies_to(client: TestClient, id: Text) -> List<(Int, Text)> {
  routes = served_routes().filter(((_, pattern)) => pattern.starts_with("/elections"))
  expect not routes.is_empty()
  routes.map(((method, pattern)) => {
    reply = client.call(method, fill_in_path(pattern, [id])[0], "")
    (Int(reply.status()), reply.body)
  })
}

type Nominee = nobody | officer | deputy | grace | hal | ann
type GivenPassword = good | missing | too_short
data Restart { nominee: Nominee, password: GivenPassword, is_in_capitals: Bool }
type Restarts = List<Restart> where it.size <= 6

// Ann joined by herself, and an earlier version left two officers.
test "after any starts, only the last to be named has an officer's rights" (restarts: Restarts) {
  scenarios.run(main_or_add_account, settings: officer_settings, () => {
    kill()
    _ = run_command("OFFICER_NAME=deputy OFFICER_PASSWORD='deputy password' add-officer")
    start(naming("", ""))
    var officers: List<Text> = ["officer", "deputy"], clients = officers.map(name => log_in(name))
    clients.push(sign_up("ann"))
    (id, stranger) = (clients[0].post("/elections", two_seats).text_at("id"), sign_up("stranger"))

    for restart in restarts
        + [Restart { nominee: :nobody, password: :good, is_in_capitals: false }] {
      name = if restart.nominee is :nobody { "" } else { restart.nominee.name }
      password = match restart.password {
        :good => "{name} password"
        :missing => ""
        :too_short => "short"
      }

      settings = naming(if restart.is_in_capitals { name.upper_ascii() } else { name }, password)
      is_new = not clients.any(client => client.name == name)
      if name == "" {
        start(settings)
      } else if is_new and restart.password is not :good {
        expect_refused_start(settings, "OFFICER_PASSWORD: ")
      } else if not is_new and not officers.has(name) {
        expect_refused_start(settings, "an ordinary account has that name")
      } else {
        start(settings)
        officers = [name]
        if is_new { clients.push(log_in(name)) }
      }

      ordinary = replies_to(stranger, id)
      for client in clients {
        if officers.has(client.name) {
          expect client.get("/elections/{id}/roll").status() == 200
        } else {
          expect replies_to(client, id) == ordinary
        }
      }
    }
  })
}
