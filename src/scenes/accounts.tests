// Passwords, sessions, and which names an account may have.
import server/scenarios { Reply, anonymous, as_user, start, stored_rows }
import ../main
import ./earlier_accounts { main_or_add_account, restart_with_account }
import ./steps {
  appoint, draft_election, enroll, for_chair, for_council, invite, log_in, officer_settings,
  open_election, send_code, send_name, sign_up, vote, with_server,
}

with scenarios

test "a new password shuts out whoever knew the old one" {
  with_server(() => {
    (ann, shared_phone) = (sign_up("ann"), log_in("ann"))
    expect ann.post("/password", `{"old_password": "a wrong guess", "password": "only mine now"}`)
        .status()
      == 403
    changed = ann.post("/password", `{"old_password": "ann password", "password": "only mine now"}`)
    expect as_user("ann").with_login(changed).get("/elections").status() == 200
    expect shared_phone.get("/elections").status() == 401
  })
}

test "logging out ends just that session, even after a restart" {
  with_server(() => {
    (first, second) = (sign_up("ann"), log_in("ann"))
    (path, issued) = open_election(log_in("officer"), for_chair, invited: ["K-001", "K-002"])
    expect send_code(first, issued[0]).status() == 200
    expect vote(first, path, "ann", [2]).status() == 204
    expect first.post("/logout", "").status() == 204
    for is_restarted in [false, true] {
      if is_restarted { start([]) }
      expect first.get("{path}/ballots/ann").status() == 401
      expect second.get("{path}/ballots/ann").body == `{"approved":[2],"cast_by":"ann"}`
    }
  })
}

test "joining without one readable name gets bad_name" {
  with_server(() => {
    for body in [
      "",
      "[",
      `{"password": "a long password"}`,
      `{"name": "ann", "name": "ann@home"}`,
    ] {
      refused = anonymous().post("/join", body)
      expect refused.status() == 400 and refused.text_at("error") == "bad_name"
    }
  })
}

// Tries to join under `name`, and returns whether that was allowed. If it was, the name has to work
// wherever one is asked for. If it wasn't, nothing may have been saved.
fn join_and_take_part(name: Str) -> Bool {
  officer = log_in("officer")
  rows = stored_rows()
  joined = send_name("/join", name)
  if joined.status() != 200 {
    expect joined.status() is 400 | 409
    expect stored_rows() == rows
    return false
  }

  member = as_user("member").with_login(joined)
  path = draft_election(officer, for_council, named: ["officer"])
  expect enroll(officer, path, [(name, "K1")]).status() == 204
  expect appoint(officer, path, name).status() == 200
  expect officer.post("{path}/open", "").status() == 200
  expect vote(member, path, name.percent_encode(), [1]).status() == 204
  true
}

// These mean something in an address, a path or JSON, or change when case and accents are folded.
const name_pieces =
  "ann|K|@|@|example.org|.| |/|\\|%|%2F|#|?|+|;|:|'|\"|ũ|u\u{303}|İ|ß|＠".split('|').list()

type Piece = Int where 0 <= it < name_pieces.size
type Spelling = List<Piece> where it.size <= 5

test "whoever can join can be enrolled, be a helper and vote" (spelling: Spelling) {
  with_server(() => {
    _ = join_and_take_part(spelling.map(piece => name_pieces[piece]).join(""))
  })
}

test "a name needn't be a plain word" {
  name = each(
    "@wanjiru",
    "Wanjiku Mwangi",
    "ng'ang'a",
    "+254700111222",
    "wanjikũ",
    "KDR#12",
    "@ann@home",
  )
  with_server(() => { expect join_and_take_part(name) })
}

fn refuses_address(reply: Reply, code: Str) -> Bool {
  reply.status() == 400
    and reply.text_at("error") == code
    and reply.text_at("message").contains("an email address can't be used as a name")
}

test "nobody can join under an email address" {
  with_server(() => {
    unknown = send_name("/login", "nobody")
    for name in ["amina@example.org", "Baraka.O@Example.co.ke", "ann@home", "ann@"] {
      refused = send_name("/join", name)
      expect refuses_address(refused, "bad_name") and refused.contains("choose another name")
      login = send_name("/login", name)
      expect login.status() == 401 and login.body == unknown.body
    }

    // The name is refused before the password is judged.
    expect refuses_address(anonymous().post("/join", "name=a%40b&password=x", :form), "bad_name")
    expect send_name("/join", "amina").status() == 200
  })
}

test "an officer or a member who gives an email address is told that it can't be used" {
  with_server(() => {
    (officer, ann, _) = (log_in("officer"), sign_up("ann"), sign_up("hal"))
    path = draft_election(officer, for_council)
    refused = enroll(officer, path, [("ann", "K1"), ("amina@example.org", "K2")])
    expect refuses_address(refused, "no_account") and refused.contains("members[1]")
    expect officer.get("{path}/roll").int_at("total") == 0

    _ = enroll(officer, path, [("ann", "K1")])
    _ = appoint(ann, path, "hal")
    expect refuses_address(appoint(ann, path, "amina@example.org"), "no_account")
    expect ann.get("{path}/helper").text_at("name") == "hal"

    for name in ["nobody", "@nobody"] {
      expect enroll(officer, path, [(name, "K2")]).body
        == `{"error":"no_account","message":"members[0] has no account"}`
      expect appoint(ann, path, name).body
        == `{"error":"no_account","message":"there's no account with that name"}`
    }
  })
}

test "an officer from the settings may be named by an email address" {
  settings = ["OFFICER_NAME=ro@example.org", "OFFICER_PASSWORD=ro@example.org password"]
  scenarios.run(main.main, settings: settings, () => {
    (officer, ann) = (log_in("ro@example.org"), sign_up("ann"))
    (path, _) = open_election(officer, for_council, named: ["ro@example.org", "ann"])
    expect appoint(ann, path, "ro@example.org").status() == 200
    expect vote(officer, path, "ro@example.org", [1]).status() == 204
    expect refuses_address(send_name("/join", "ro@example.org"), "bad_name")
  })
}

test "an account that already has an email address logs in, and no refusal shows that it exists" {
  name = each("amina@example.org", "ann@home", "ann@")
  scenarios.run(main_or_add_account, settings: officer_settings, () => {
    (officer, ann) = (log_in("officer"), sign_up("ann"))
    path = draft_election(officer, for_council, named: ["ann"])
    unenrolled = enroll(officer, path, [(name, "K2")])
    unappointed = appoint(ann, path, name)
    expect [unenrolled, unappointed].all(reply => refuses_address(reply, "no_account"))

    restart_with_account(name)
    expect send_name("/login", name).status() == 200
    expect enroll(officer, path, [(name, "K2")]).body == unenrolled.body
    expect appoint(ann, path, name).body == unappointed.body
    expect refuses_address(send_name("/join", name), "bad_name")
  })
}

test "a name is refused as an email address only if its account would be of no use" {
  name = each("a", "@", "é") + each("", "a", "@") + each("", "@", ".org")
  scenarios.run(main_or_add_account, settings: officer_settings, () => {
    if send_name("/join", name).status() == 200 { return }
    restart_with_account(name)
    officer = log_in("officer")
    expect enroll(officer, draft_election(officer, for_council), [(name, "K1")]).text_at("error")
      == "no_account"
  })
}

test "an account that already has an email address can use a place that it claims" {
  scenarios.run(main_or_add_account, settings: officer_settings, () => {
    (officer, name) = (log_in("officer"), "amina@example.org")
    restart_with_account(name)
    (amina, path) =
      (as_user("amina").with_login(send_name("/login", name)), draft_election(officer, for_chair))
    for route in ["{path}/roll", "{path}/ballots"] {
      expect officer.delete("{route}/{name}").body == officer.delete("{route}/no@example.org").body
    }

    expect send_code(amina, invite(officer, path, ["K1"])[0]).status() == 200
    expect officer.delete("{path}/roll/{name}").status() == 204

    expect send_code(amina, invite(officer, path, ["K1"])[0]).status() == 200
    expect officer.post("{path}/open", "").status() == 200
    expect vote(amina, path, name, [1]).status() == 204
    expect amina.get("{path}/ballots/{name}").json_at("approved") == "[1]"
    expect amina.delete("{path}/ballots/{name}").status() == 204
  })
}
