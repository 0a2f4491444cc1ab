// Who is on a roll, and listing it in pages.
import server/scenarios { TestClient }
import ./steps {
  cancel, column, draft_election, enroll, for_chair, for_council, give_back, invitation_routes,
  invite, log_in, open_election, renew, send_code, send_numbers, sign_up, verdict, with_server,
}

with scenarios

test "nobody is on a roll twice, under one account or two" {
  with_server(() => {
    officer = log_in("officer")
    path = draft_election(officer, for_council)
    for name in ["ann", "ann2", "bo"] { _ = sign_up(name) }
    expect enroll(officer, path, [("ann", "K1")]).status() == 204
    expect enroll(officer, path, [("ANN", "K2")]).status() == 409
    expect enroll(officer, path, [("bo", "K2"), ("ann2", "k1")]).status() == 409
    expect enroll(officer, path, [("bo", "K2"), ("ann2", "K2")]).status() == 409
    expect enroll(officer, path, [("bo", "K2"), ("nobody", "K3")]).text_at("error") == "no_account"
    expect officer.get("{path}/roll").int_at("total") == 1

    expect enroll(officer, path, [("bo", "K2")]).status() == 204
    first = officer.get("{path}/roll?limit=1")
    second = officer.get("{path}/roll?from={first.text_at("next")}")
    expect [first, second].map(page => page.text_at("members.0.name")).sorted() == ["ann", "bo"]
  })
}

test "a number is on a roll once, whether it was enrolled by name or invited" {
  with_server(() => {
    (officer, ann, _) = (log_in("officer"), sign_up("ann"), sign_up("ben"))
    path = draft_election(officer, for_chair)
    expect enroll(officer, path, [("ann", "K 001")]).status() == 204
    refused = send_numbers(officer, "{path}/invitations", ["K 002", "k  001"])
    expect verdict(refused) == "409 already_enrolled" and refused.contains("membership_numbers[1]")
    expect officer.get("{path}/roll").body
      == `{"members":[{"name":"ann","membership_number":"K 001"}],"total":1,"next":null}`

    _ = invite(officer, path, ["K 002"])
    expect verdict(enroll(officer, path, [("ben", "k 002")])) == "409 already_enrolled"
    expect officer.get("{path}/roll").int_at("total") == 2
    expect officer.get("{path}/roll?unclaimed=true").body
      == `{"members":[{"membership_number":"K 002"}],"total":1,"next":null}`
    for route in invitation_routes {
      expect send_numbers(ann, "{path}/{route}", ["K 002"]).status() == 403
    }
  })
}

test "a member sees an election only while they're on its roll" {
  with_server(() => {
    (officer, ann) = (log_in("officer"), sign_up("ann"))
    path = draft_election(officer, for_council)
    _ = draft_election(officer, for_council)
    expect enroll(officer, path, [("ann", "K1")]).status() == 204
    expect ann.get(path).text_at("candidates.0.name") == "Amina"
    expect ann.get("/elections").int_at("elections.size") == 1
    expect ann.get("{path}/roll").status() == 403

    expect officer.delete("{path}/roll/ann").status() == 204
    expect ann.get(path).status() == 404
    expect ann.get("/elections").int_at("elections.size") == 0
  })
}

test "an empty batch is accepted or refused by the election's stage, as any other is" {
  with_server(() => {
    officer = log_in("officer")
    path = draft_election(officer, for_chair)
    _ = invite(officer, path, ["K-001", "K-002"])
    for reply in [send_numbers(officer, "{path}/invitations", []), renew(officer, path, [])] {
      expect reply.status() == 200 and reply.body == `{"invitations":[]}`
    }

    expect cancel(officer, path, []).status() == 204 and enroll(officer, path, []).status() == 204

    expect officer.post("{path}/open", "").status() == 200
    expect renew(officer, path, []).status() == 200
    for refused in [
      send_numbers(officer, "{path}/invitations", []),
      cancel(officer, path, []),
      enroll(officer, path, []),
    ] {
      expect verdict(refused) == "409 not_draft"
    }
  })
}

test "a page's limit is from 1 to 1,000" {
  with_server(() => {
    officer = log_in("officer")
    (path, _) = open_election(officer, for_chair, invited: ["K-001", "K-002"])
    for limit in [0, 1001] {
      expect officer.get("{path}/roll?limit={limit}").status() == 400
    }

    page = officer.get("{path}/roll?limit=1000")
    expect column(page, "members", "membership_number") == ["K-001", "K-002"]
    expect page.int_at("total") == 2 and page.json_at("next") == "null"
  })
}

// The numbers on each page of a roll. `url` already has a query.
fn pages_of(officer: TestClient, url: Str, between_pages: fn()) -> List<List<Text>> {
  var pages = List<List<Text>>(), from = ""
  loop {
    page = officer.get("{url}&from={from}")
    pages.push(column(page, "members", "membership_number"))
    if page.json_at("next") == "null" { return pages }
    from = page.text_at("next")
    between_pages()
  }
}

test "pages of any size give each number once" {
  limit = each(1..=6)
  with_server(() => {
    (officer, _, _) = (log_in("officer"), sign_up("ann"), sign_up("bo"))
    (path, other) = (
      draft_election(officer, for_council, named: ["ann", "bo"]),
      draft_election(officer, for_chair),
    )
    _ = invite(officer, other, ["K4"])
    _ = invite(officer, path, ["K3", "K1", "K2"])
    expect pages_of(officer, "{path}/roll?limit={limit}&unclaimed=true", () => {}).join([])
      == ["K1", "K2", "K3"]

    pages = pages_of(officer, "{path}/roll?limit={limit}", () => {})
    expect pages.join([]).sorted() == ["K1", "K2", "K3", "ann", "bo"]
    expect pages.size == 5.ceil_div(limit) and pages.all(page => page.size <= limit)
  })
}

test "a claim between two pages of the roll doesn't skip or repeat a number" {
  order = each([0, 1, 2], [2, 1, 0])
  with_server(() => {
    (officer, clients) = (log_in("officer"), ["ann", "bo", "cy", "di"].map(name => sign_up(name)))
    path = draft_election(officer, for_council, named: ["di"])
    issued = invite(officer, path, ["K1", "K2", "K3"])
    var claimed = 0
    pages = pages_of(officer, "{path}/roll?limit=1", () => {
      expect send_code(clients[claimed], issued[order[claimed]]).status() == 200
      claimed += 1
    })

    expect pages == [["di"], ["K1"], ["K2"], ["K3"]]
  })
}

test "giving back between two pages of the roll doesn't skip or repeat a number" {
  after_page = each(1..=4)
  with_server(() => {
    (officer, names) = (log_in("officer"), ["ann", "bo", "cy", "di", "ed"])
    people = Map.of(names, name => (Text(name), sign_up(name)))
    invited: List<Text> = ["ann", "cy", "ed"]
    (path, issued) = open_election(officer, for_council, named: ["bo", "di"], invited: invited)
    for i, name in invited { expect send_code(people[name], issued[i]).status() == 200 }
    var pages_read = 0
    pages = pages_of(officer, "{path}/roll?limit=1", () => {
      pages_read += 1
      if pages_read == after_page {
        for name in invited { expect give_back(people[name], path).status() == 204 }
      }
    })

    expect pages.join([]).sorted() == ["ann", "bo", "cy", "di", "ed"]
  })
}
