// The log says who changed which election, and never shows a ballot or a code.
import server/scenarios {
  Reply, TestClient, anonymous, checkpoint, fill_in_path, served_routes, wait,
}
import ../main
import ./steps {
  appoint, draft_election, expect_never_written, for_chair, for_council, give_back, guess, invite,
  log_in, officer_settings, open_election, send_code, send_form, sign_up, verdict, vote,
  with_server,
}

with scenarios

fn lines_logged_by(requests: fn()) -> List<Text> {
  wait(1m)  // Earlier requests' lines are written in this time.
  since = checkpoint()
  requests()
  wait(1m)
  since.log_lines()
}

fn account_id(name: Str) -> Text { send_form("/login", name).text_at("id") }

// Whether one line that's logged for this request has all of these texts.
fn logs_together(texts: [Text], send: fn() -> Reply) -> Bool {
  lines_logged_by(() => { _ = send() }).any(line => texts.all(text => line.contains(text)))
}

test "every route that changes an election logs who called it, and which election" {
  with_server(() => {
    (officer, caller) = (log_in("officer"), account_id("officer"))
    id = Text(draft_election(officer, for_council, named: ["officer"]).trim_prefix("/elections/"))
    routes =
      served_routes().filter(((method, pattern)) => method != "GET" and pattern.contains(":id"))
    expect not routes.is_empty()
    for (method, pattern) in routes {
      for spelling in [id, "%{Int(id[0]).hex(2)}{id[1..]}"] {
        path = fill_in_path(pattern.replace(":id", spelling), ["1"])[0]
        expect logs_together(
          ["{method} {pattern}", caller, id],
          () => officer.call(method, path, ""),
        )
      }
    }
  })
}

// What's logged as Ann casts and reads a ballot, and has one refused, apart from the requests' ids.
fn log_of_voting(ann: TestClient, path: Str, approved: List<Int>, unknown: Int) -> List<Text> {
  lines = lines_logged_by(() => {
    expect vote(ann, path, "ann", approved).status() == 204
    expect ann.get("{path}/ballots/ann").status() == 200
    expect vote(ann, path, "ann", approved + [unknown]).status() == 400
  })

  lines.map(line => line.words().filter(word => not is_request_id(word)).join(" "))
}

fn is_request_id(word: Str) -> Bool { word.size > 18 and word.to_float() is not none }

test "the log doesn't show whom a member approved" {
  with_server(() => {
    (officer, ann) = (log_in("officer"), sign_up("ann"))
    (path, _) = open_election(officer, for_council, named: ["ann"])
    logged = log_of_voting(ann, path, [1], 7)
    expect not logged.is_empty()
    expect log_of_voting(ann, path, [2, 4], 8) == logged
  })
}

test "a code that's sent in the wrong shape is malformed, and isn't logged" {
  with_server(() => {
    (officer, ann, since) = (log_in("officer"), sign_up("ann"), checkpoint())
    code = invite(officer, draft_election(officer, for_chair), ["K-001"])[0]
    unknown = guess(ann, 0)
    for shape in [`{"code": CODE}`, `{"CODE": ""}`, `{"code": "CODE!"}`, `"CODE"`, "CODE", ""] {
      expect ann.post("/claim", shape.replace("CODE", code.replace("-", ""))).body == unknown.body
    }

    expect_never_written(since, [code])
    expect since.was_logged("/claim")
  })
}

test "a code that's sent in place of an election's id isn't logged" {
  with_server(() => {
    (officer, hal, since) = (log_in("officer"), sign_up("hal"), checkpoint())
    (path, issued) = open_election(officer, for_chair, invited: ["K-001", "K-002"])
    expect send_code(hal, issued[0]).status() == 200
    for code in [issued[0], issued[0].replace("-", "")] {
      wrong = "/elections/{code}"
      replies = [
        give_back(hal, wrong),
        vote(hal, wrong, "hal", [1]),
        appoint(hal, wrong, "officer"),
      ]
      expect replies.all(reply => verdict(reply) == "404 not_found")
    }

    id = Text(path.trim_prefix("/elections/"))
    expect logs_together([account_id("hal"), id], () => give_back(hal, path))
    expect hal.get(path).status() == 404
    expect_never_written(since, issued)
  })
}

const bodies_with_code = [
  "CODE",
  `{"CODE": 1}`,
  `{"code": "CODE"}`,
  `{"name": "CODE"}`,
  `{"name": "CODE", "password": "CODE"}`,
  `{"name": "Esther", "region": "CODE", "groups": ["CODE"]}`,
  `{"old_password": "CODE", "password": "CODE"}`,
  `{"title": "CODE", "seats": 1}`,
  `{"title": "Chair", "seats": CODE}`,
  `{"approved": [CODE]}`,
  `{"membership_numbers": ["CODE"]}`,
  `{"members": [{"name": "CODE", "membership_number": "CODE"}]}`,
  `{"members": [{"CODE": 1}]}`,
]

const headers_to_try = [
  "authorization", "content-type", "cookie", "idempotency-key", "origin", "referer", "user-agent",
  "x-forwarded-for", "x-request-id",
]

// Calls one route many times, with the code in each part of the request in turn.
fn misplace(code: Text, client: TestClient, method: Str, pattern: Str, id: Text) {
  for path in fill_in_path(pattern, [code, id, id + code]) { _ = client.call(method, path, "") }
  path = pattern.replace(":id", id).replace(":member", "hal").replace(":number", "9")
  for rest in ["/{code}", "?{code}=1", "?from={code}", "?limit={code}"] {
    _ = client.call(method, path + rest, "")
  }

  for body in bodies_with_code { _ = client.call(method, path, body.replace("CODE", code)) }
  for header in headers_to_try { _ = client.with_header(header, code).call(method, path, "") }
  _ = client.with_header(code, "1").call(method, path, "")
  _ = client.with_host("{code}.example").call(method, path, "")
  _ = client.call(code, path, "")
}

test "no code is logged, whoever sends it, to whichever route, in whichever part" {
  set_time_limit(5m)
  (sender, spelling) = (each(0..3), each(0..3))
  settings = officer_settings + ["HOSTS=127.0.0.1,vote.example"]
  scenarios.run(main.main, settings: settings, () => {
    (officer, hal, since) = (log_in("officer"), sign_up("hal"), checkpoint())
    path = draft_election(officer, for_council, named: ["hal"])
    issued = invite(officer, path, ["K-001"])
    client = [officer, hal, anonymous()][sender]
    if client.name != "officer" { expect officer.post("{path}/open", "").status() == 200 }

    // A code that's pasted twice has the shape of an election's id.
    digits = issued[0].replace("-", "")
    code = [issued[0], digits, digits + digits][spelling]
    for (method, pattern) in served_routes() {
      if pattern == "/logout" { continue }
      misplace(code, client, method, pattern, path.trim_prefix("/elections/"))
    }

    misplace(code, client, "POST", "/logout", "")
    wait(1m)
    expect since.log_lines().filter(line => line.replace("-", "").contains(digits)) == []
  })
}
