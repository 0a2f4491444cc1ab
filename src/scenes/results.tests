// Closing an election, and counting its ballots.
import tasks
import server/scenarios { kill, start, wait }
import ./steps {
  Plan, appoint, draft_election, for_chair, for_council, hold_election, log_in, open_election,
  result_once_counted, sign_up, vote, with_server,
}

with scenarios

test "closing counts each member's last ballot, in this election alone" {
  with_server(() => {
    (officer, ann, bo, cy) = (log_in("officer"), sign_up("ann"), sign_up("bo"), sign_up("cy"))
    (path, _) = open_election(officer, for_council, named: ["ann", "bo", "cy"])
    (other, _) = open_election(officer, for_council, named: ["cy"])
    _ = appoint(bo, path, "ann")
    _ = vote(ann, path, "ann", [1, 3])
    _ = vote(ann, path, "bo", [2])
    _ = vote(bo, path, "bo", [1])
    _ = vote(cy, other, "cy", [2])
    expect officer.get("{path}/result").text_at("error") == "not_closed"

    expect ann.post("{path}/close", "").status() == 403
    expect officer.post("{path}/close", "").status() == 202
    result = result_once_counted(cy, path)
    expect result.int_at("members") == 3 and result.int_at("ballots") == 2
    expect result.text_at("seats.0.winner.candidate.name") == "Amina"
    expect result.text_at("seats.1.passed_over.0.candidate.name") == "Chebet"
    expect result.text_at("seats.1.winner.candidate.name") == "Daudi"
    expect result.contains("Chebet is next in line for seat 2, but is passed over.")

    expect vote(cy, path, "cy", [2]).text_at("error") == "not_open"
    expect ann.delete("{path}/ballots/ann").text_at("error") == "not_open"
    expect officer.post("{path}/close", "").text_at("error") == "not_open"
    expect officer.post("{path}/open", "").text_at("error") == "not_draft"
    kill()
    start([])
    expect ann.get("{path}/result").body == result.body
  })
}

test "every ballot of a large election is counted as it was marked" {
  set_time_limit(5m)
  with_server(() => {
    voters = List.filled_by(2_001, i => {
      if i % 500 == 0 { wait(1h) }  // One address can make only 600 accounts an hour.
      sign_up("member{i}")
    })

    result = hold_election(log_in("officer"), for_chair, voters, [(1_000, [2]), (1_001, [1])])
    expect result.int_at("ballots") == 2_001
    expect result.json_at("seats.0.winner")
      == `{"candidate":{"number":1,"name":"Amina","groups":[]},"approvals":1001,"load":"1/1001"}`
    expect result.contains("Baraka came next, with a load of 0.001.")
  })
}

// With fair lots, the chance that one of the three never comes first is about one in a billion.
test "an officer who repeats the same steps can't choose who wins a tie" {
  set_time_limit(5m)
  with_server(() => {
    (officer, ann) = (log_in("officer"), sign_up("ann"))
    plan = Plan { ..for_chair, nominations: for_chair.nominations + [`{"name": "Chebet"}`] }
    var winners = Set<Int>()
    for _ in 0..54 {
      path = draft_election(officer, plan, named: ["ann"])
      expect officer.get(path).json_at("lots") == "[]"
      first = officer.post("{path}/open", "").int_at("lots.0")
      expect vote(ann, path, "ann", [1, 2, 3]).status() == 204
      _ = officer.post("{path}/close", "")
      expect result_once_counted(ann, path).int_at("seats.0.winner.candidate.number") == first
      winners.add(first)
    }

    expect winners.size == 3
  })
}

test "a ballot that races with the closing is counted if and only if it's accepted" {
  with_server(() => {
    (officer, ann, bo) = (log_in("officer"), sign_up("ann"), sign_up("bo"))
    (path, _) = open_election(officer, for_council, named: ["ann", "bo"])
    calls = [
      ann.new_request("PUT", "{path}/ballots/ann", `{"approved": [1]}`),
      officer.new_request("POST", "{path}/close", ""),
      bo.new_request("PUT", "{path}/ballots/bo", `{"approved": [1]}`),
    ]

    statuses = simulate(only: [], () => tasks.map_index(3, i => calls[i].send().status()))
    expect result_once_counted(ann, path).int_at("ballots") == statuses.count(it => it == 204)
  })
}

test "whatever fails, an accepted ballot is counted, and a closed election gets its result" {
  set_time_limit(5m)
  with_server(() => {
    (officer, ann) = (log_in("officer"), sign_up("ann"))
    (path, _) = open_election(officer, for_council, named: ["ann"])
    voted = simulate(() => {
      reply = vote(ann, path, "ann", [2])
      _ = officer.post("{path}/close", "")
      wait(1s)  // The count runs in this time.
      reply
    })

    if officer.get(path).text_at("stage") == "open" { _ = officer.post("{path}/close", "") }
    is_saved = ann.get("{path}/ballots/ann").status() == 200
    if voted.end is :status(204) { expect is_saved }
    expect result_once_counted(ann, path).int_at("ballots") == if is_saved { 1 } else { 0 }
  })
}
