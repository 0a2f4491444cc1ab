// Which names and membership numbers count as the same. accounts.tests has accounts' names.
import json
import random
import server/scenarios { Reply, TestClient }
import ../model { apostrophes, dashes }
import ./steps {
  Plan, codes_in, draft_election, enroll, for_chair, for_council, invite, log_in, open_election,
  renew, send_name, send_numbers, sign_up, two_seats, verdict, with_server,
}

with scenarios

test "a number or a name that was pasted with an unseen character is still a repeat" {
  with_server(() => {
    (officer, _, _) = (log_in("officer"), sign_up("ann"), sign_up("ann2"))
    path = draft_election(officer, for_council)
    expect enroll(officer, path, [("ann", "\u{feff}K1")]).status() == 204
    expect enroll(officer, path, [("ann2", "K1")]).status() == 409
    expect officer.post("{path}/candidates", `{"name": "Amina\u200b"}`).status() == 409
    expect officer.post("{path}/candidates", `{"name": "\u200b"}`).status() == 400
  })
}

test "a number gets one place, whichever dash it's typed with" {
  with_server(() => {
    (officer, _) = (log_in("officer"), sign_up("ann"))
    path = draft_election(officer, for_chair)
    _ = invite(officer, path, ["K-001", "K-002"])
    for refused in [
      send_numbers(officer, "{path}/invitations", ["K\u{2011}001"]),
      enroll(officer, path, [("ann", "K\u{2212}002")]),
      send_numbers(officer, "{path}/invitations", ["K-003", "K\u{2013}003"]),
    ] {
      expect verdict(refused) == "409 already_enrolled"
    }

    expect officer.get("{path}/roll").int_at("total") == 2
    _ = codes_in(renew(officer, path, ["K\u{2013}002"]), ["K-002"])
    _ = invite(officer, path, ["K001"])
    expect officer.get("{path}/roll").int_at("total") == 3
  })
}

test "a curly apostrophe is shown as typed, but doesn't make another name, except an account's" {
  with_server(() => {
    officer = log_in("officer")
    path = draft_election(officer, for_chair)
    expect officer.post("{path}/candidates", `{"name": "Ng’ang’a"}`).status() == 201
    expect officer.get(path).text_at("candidates.2.name") == "Ng’ang’a"
    expect verdict(officer.post("{path}/candidates", `{"name": "Ng'ang'a"}`)) == "409 name_taken"

    constitution = two_seats.replace("Coast", "Murang'a")
    expect officer.post("/elections", constitution.replace("Nairobi", "Murang’a")).status() == 400
    expect officer.put("{path}/constitution", constitution).status() == 200
    expect verdict(officer.post("{path}/candidates", `{"name": "Esther", "region": "Murang’a"}`))
      == "400 not_in_constitution"
    for name in ["ng'ang'a", "ng’ang’a"] { expect send_name("/join", name).status() == 200 }
  })
}

test "a repeated region is refused with its reason, before the election's stage is looked at" {
  with_server(() => {
    officer = log_in("officer")
    by_case = officer.post("/elections", two_seats.replace("Nairobi", "COAST"))
    expect by_case.status() == 400
    expect by_case.text_at("message") == "regions: must list at most 50, and no name twice"

    (path, _) = open_election(officer, for_chair, invited: ["K-001", "K-002"])
    once = two_seats.replace("Coast", "Taita-Taveta")
    twice = once.replace("Nairobi", "Taita\u{2013}Taveta")
    for by_dash in [officer.post("/elections", twice), officer.put("{path}/constitution", twice)] {
      expect by_dash.status() == 400
      expect by_dash.text_at("message") == "two regions or two groups have the same name"
    }

    expect verdict(officer.put("{path}/constitution", once)) == "409 not_draft"
  })
}

// What a reader can't see, and what they'd take for one space, such as an empty braille cell.
const unseen =
  "|\u{ad}|\u{34f}|\u{200b}|\u{200d}|\u{2060}|\u{3164}|\u{fe0f}|\u{feff}|\u{e0041}".split('|')
    .list()

const gaps = " |  |\u{a0}|\u{2009}|\u{202f}|\u{2800}|\u{3000}| \u{200b} ".split('|').list()

// One of the ways to type this character.
fn retype(edit rng: random.Rng, c: Char) -> Char {
  ways: List<Char> = match c {
    '-' => dashes
    '\'' => apostrophes
    else => [c, c.lower_ascii()]
  }

  ways[rng.below(ways.size)]
}

// Each call gives another text that reads as these words.
fn respell(edit rng: random.Rng, words: [Str]) -> Text {
  var text = ""
  for word in words {
    for letter in word.chars {
      text += unseen[rng.below(unseen.size)]
      text.push_char(retype(edit rng, letter))
    }

    text += gaps[rng.below(gaps.size)]
  }

  text + unseen[rng.below(unseen.size)]
}

// The statuses from giving these as names, in each place where names have to differ.
fn statuses_for(officer: TestClient, names: [Text]) -> List<Int> {
  path = draft_election(officer, Plan { constitution: two_seats })
  guarantees = names.map(name => json.object().put("name", name).put("places", 0).finish())
  var replies = List<Reply>()
  for kind in ["regions", "groups"] {
    body = "\{\"title\": \"Council\", \"seats\": 1, \"{kind}\": [{guarantees.join(", ")}]}"
    replies += [officer.post("/elections", body), officer.put("{path}/constitution", body)]
  }

  nominated =
    names.map(name => officer.post("{path}/candidates", json.object().put("name", name).finish()))
  replies.push(nominated[names.size - 1])
  accounts = ["ann", "bo"]
  replies.push(enroll(officer, path, List.filled_by(names.size, i => (accounts[i], names[i][..]))))
  replies.map(reply => reply.status())
}

test "two names or numbers clash exactly when they read the same" (seed: u64) {
  with_server(() => {
    (officer, _, _) = (log_in("officer"), sign_up("ann"), sign_up("bo"))
    var rng = random.new(seed)
    name = respell(edit rng, ["K'D-R", "12"])
    expect statuses_for(officer, [name, respell(edit rng, ["K'D-R", "12"])])
      == [400, 400, 400, 400, 409, 409]

    others: List<List<Str>> = [
      ["K'D-R", "13"],
      ["K'D-R1", "2"],
      ["K'D-Ŕ", "12"],
      ["K'DR", "12"],
      ["KD-R", "12"],
      ["K-D'R", "12"],
      ["K'D", "R", "12"],
    ]
    other = respell(edit rng, others[rng.below(others.size)])
    expect statuses_for(officer, [name, other]) == [201, 200, 201, 200, 201, 204]
  })
}

test "a name, a number or a title has something to read" (seed: u64) {
  with_server(() => {
    (officer, _) = (log_in("officer"), sign_up("ann"))
    var rng = random.new(seed)
    blank = respell(edit rng, List.filled(rng.below(3), ""))
    expect statuses_for(officer, [blank]).all(status => status == 400)

    untitled = json.object().put("title", blank).put("seats", 1).finish()
    expect officer.post("/elections", untitled).status() == 400
    expect officer.put("{draft_election(officer, for_council)}/constitution", untitled).status()
      == 400
  })
}

test "inviting refuses the numbers that enrolling does" (seed: u64) {
  with_server(() => {
    officer = log_in("officer")
    path = draft_election(officer, for_chair)
    var rng = random.new(seed)
    (number, same) = (respell(edit rng, ["K'D-R", "12"]), respell(edit rng, ["K'D-R", "12"]))
    blank = respell(edit rng, List.filled(rng.below(3), ""))
    for bad in [blank, "K\n1", "K".repeat(101)] {
      expect send_numbers(officer, "{path}/invitations", [number, bad]).status() == 400
    }

    expect verdict(send_numbers(officer, "{path}/invitations", [number, same]))
      == "409 already_enrolled"
    _ = invite(officer, path, [number, respell(edit rng, ["K'D-R1", "2"])])
    expect verdict(send_numbers(officer, "{path}/invitations", [same])) == "409 already_enrolled"
    _ = codes_in(renew(officer, path, [same]), [number])
  })
}
