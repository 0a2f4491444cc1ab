// No reply gives a ballot away. log.tests checks the same of the log.
import server/scenarios { Reply, TestClient, anonymous }
import server/two_worlds
import ./steps {
  Plan, appoint, close_and_count, for_council, give_back, hold_election, invitation_routes, log_in,
  open_election, send_code, send_numbers, sign_up, two_seats, vote, with_server,
}

with scenarios

test "the result doesn't show whom else a candidate's one supporter approved" {
  with_server(() => {
    (officer, voters) = (log_in("officer"), List.filled_by(20, i => sign_up("member{i}")))
    plan = Plan {
      constitution: `{"title": "Council", "seats": 3, "groups": [{"name": "Deafblind", "places": 1}]}`,
      nominations: [
        `{"name": "Amina"}`,
        `{"name": "Baraka"}`,
        `{"name": "Chebet", "groups": ["Deafblind"]}`,
      ],
    }

    first = hold_election(officer, plan, voters, [(11, [1]), (8, [2]), (1, [1, 3])])
    second = hold_election(officer, plan, voters, [(12, [1]), (7, [2]), (1, [2, 3])])
    expect first.body == second.body

    expect first.text_at("seats.0.winner.load") == "1/12"
    expect first.text_at("seats.1.winner.load") == "1/8"
    expect first.json_at("seats.2.winner")
      == `{"candidate":{"number":3,"name":"Chebet","groups":["Deafblind"]},"approvals":1}`
    expect first.contains("whose load is now 0.125. Chebet came next.")
  })
}

// A two-worlds test can't make these requests up by itself. An outsider who gives back a place
// claims it again, so that they still see the election.
fn try_writes(outsiders: [TestClient], path: Str, issued: [Text]) {
  for outsider in outsiders {
    _ = outsider.put("{path}/constitution", two_seats)
    _ = outsider.delete("{path}/candidates/1")
    _ = outsider.delete("{path}/roll/ann")
    _ = outsider.delete("{path}/ballots/ann")
    for code in issued { _ = send_code(outsider, code) }
    for route in invitation_routes { _ = send_numbers(outsider, "{path}/{route}", ["ann"]) }
    _ = give_back(outsider, path)
    for code in issued { _ = send_code(outsider, code) }
  }
}

// This runs twice, with Ann approving different candidates, and compares all that the others are
// sent.
test "while voting is open, nobody else can tell whom a member approved" {
  set_time_limit(5m)
  two_worlds.run(with_server, except: ["POST /elections/:id/close"], worlds => {
    (officer, ann, bo, hal) = (log_in("officer"), sign_up("ann"), sign_up("bo"), sign_up("hal"))
    (path, issued) = open_election(officer, for_council, named: ["ann"], invited: ["bo"])
    expect send_code(bo, issued[0]).status() == 200
    _ = appoint(ann, path, "hal")
    outsiders = [officer, bo, hal, anonymous()]
    _ = worlds.secretly_either(
      owner: ann,
      outsiders: outsiders,
      () => vote(ann, path, "ann", [1]),
      () => vote(ann, path, "ann", [2, 3]),
    )

    expect send_code(bo, issued[0]).status() == 200
    try_writes(outsiders, path, issued)
  })
}

// A member, who cast their last ballot, and who their helper is afterward. Hal helped each of them
// to cast an earlier one.
const histories: List<(Text, Text, Text?)> = [
  ("ann", "ann", "hal"),
  ("bo", "jo", "jo"),
  ("cy", "hal", none),
  ("di", "hal", "ivy"),
  ("ed", "ivy", "hal"),
]

// The same ballots are cast whatever `shift` is, but by different members.
fn cast_last_ballots(people: Map<Text, TestClient>, path: Str, shift: Size) -> Reply {
  ballots: List<List<Int>> = [[1], [2, 3], [], [1, 4], [3]]
  for i, (member, caster, _) in histories {
    approved = ballots[(i + shift) % ballots.size]
    expect vote(people[caster], path, member, approved).status() == 204
  }

  people["ann"].get("{path}/ballots/ann")
}

// Not even the result may differ between these worlds. Jo is the one helper who may see a ballot.
test "nobody else can tell which ballot is whose, whoever cast it, even after the count" {
  set_time_limit(10m)
  is_counted = each(false, true)
  two_worlds.run(with_server, worlds => {
    // The helpers are on the roll too, so that being dismissed doesn't hide the election from them.
    names = ["ann", "bo", "cy", "di", "ed", "hal", "ivy", "jo"]
    (officer, people) = (log_in("officer"), Map.of(names, name => (Text(name), sign_up(name))))
    invited: List<Text> = ["ed", "ivy"]
    named = names.filter(name => not invited.has(name))
    (path, issued) = open_election(officer, for_council, named, invited)
    for i, name in invited { expect send_code(people[name], issued[i]).status() == 200 }
    for (member, caster, _) in histories {
      expect appoint(people[member], path, "hal").status() == 200
      expect vote(people["hal"], path, member, [1]).status() == 204
      if caster != member { expect appoint(people[member], path, caster).status() == 200 }
    }

    outsiders = [officer, people["hal"], people["ivy"], anonymous()]
    _ = worlds.secretly_either(
      owner: people["ann"],
      outsiders: outsiders,
      () => cast_last_ballots(people, path, 0),
      () => cast_last_ballots(people, path, 1),
    )

    for (member, _, helper) in histories {
      match helper {
        some(name) => expect appoint(people[member], path, name).status() == 200
        none => expect people[member].delete("{path}/helper").status() == 204
      }
    }

    expect people["jo"].get("{path}/ballots/bo").status() == 200
    expect send_code(people["ivy"], issued[1]).status() == 200
    worlds.also_get(histories.map(((member, _, _)) => "{path}/ballots/{member}"))
    if is_counted {
      expect close_and_count(officer, path).int_at("ballots") == histories.size
    }

    try_writes(outsiders, path, issued)
  })
}
