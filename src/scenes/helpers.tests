// Naming a helper, and what a helper may do.
import tasks
import server/scenarios { stored_rows }
import ./steps {
  appoint, close_and_count, draft_election, for_chair, for_council, log_in, open_election,
  send_code, sign_up, vote, with_server,
}

with scenarios

test "a helper casts a member's ballot only while they're the one named" {
  with_server(() => {
    (officer, ann, hal, ivy) = (log_in("officer"), sign_up("ann"), sign_up("hal"), sign_up("ivy"))
    (path, _) = open_election(officer, for_council, named: ["ann"])
    (other, _) = open_election(officer, for_council, named: ["ann", "hal"])
    expect appoint(ann, path, "nobody").text_at("error") == "no_account"
    expect appoint(ann, path, "ann").text_at("error") == "own_helper"
    expect appoint(ann, path, "hal").status() == 200
    expect ann.get("{path}/helper").text_at("name") == "hal"
    expect hal.get("{path}/helping").body == `{"members":[{"name":"ann"}]}`

    expect vote(hal, path, "ann", [1]).status() == 204
    for client in [ann, hal] {
      expect client.get("{path}/ballots/ann").body == `{"approved":[1],"cast_by":"hal"}`
    }

    // Helping gives no vote, can't be handed on, and is for one election.
    expect vote(hal, path, "hal", [1]).status() == 403
    expect appoint(hal, path, "ivy").text_at("error") == "not_on_roll"
    expect vote(hal, other, "ann", [1]).status() == 403

    _ = appoint(ann, path, "ivy")
    expect hal.get("{path}/ballots/ann").status() == 404
    expect vote(hal, path, "ann", [2]).status() == 404
    expect ivy.get("{path}/ballots/ann").status() == 404
    expect vote(ivy, path, "ann", [3]).status() == 204

    expect ann.delete("{path}/helper").status() == 204
    expect vote(ivy, path, "ann", [4]).status() == 404
    expect ann.get("{path}/ballots/ann").body == `{"approved":[3],"cast_by":"ivy"}`
  })
}

test "a helper is shown just the members who have named them in that election" {
  with_server(() => {
    (officer, ann, bo, hal) = (log_in("officer"), sign_up("ann"), sign_up("bo"), sign_up("hal"))
    (path, other) = (
      draft_election(officer, for_council, named: ["ann", "bo"]),
      draft_election(officer, for_council, named: ["bo"]),
    )
    for named in [appoint(ann, path, "hal"), appoint(bo, path, "ann"), appoint(bo, other, "hal")] {
      expect named.status() == 200
    }

    expect [hal, ann, bo, officer].map(client => client.get("{path}/helping").json_at("members"))
      == [`[{"name":"ann"}]`, `[{"name":"bo"}]`, "[]", "[]"]
  })
}

test "a helper can't see or overrule a ballot that the member cast alone" {
  with_server(() => {
    (officer, ann, hal) = (log_in("officer"), sign_up("ann"), sign_up("hal"))
    (path, _) = open_election(officer, for_council, named: ["ann"])
    _ = appoint(ann, path, "hal")
    _ = vote(ann, path, "ann", [1])
    expect hal.get("{path}/ballots/ann").status() == 404
    expect vote(hal, path, "ann", [2]).text_at("error") == "cast_alone"
    expect hal.delete("{path}/ballots/ann").text_at("error") == "cast_alone"

    _ = ann.delete("{path}/ballots/ann")
    expect vote(hal, path, "ann", [2]).status() == 204
  })
}

test "when a member and their helper vote at once, the one ballot is the member's" {
  with_server(() => {
    (officer, ann, hal) = (log_in("officer"), sign_up("ann"), sign_up("hal"))
    (path, _) = open_election(officer, for_council, named: ["ann"])
    _ = appoint(ann, path, "hal")
    _ = simulate(only: [], () => tasks.map_index(2, i => vote([ann, hal][i], path, "ann", [i + 1])))
    expect ann.get("{path}/ballots/ann").body == `{"approved":[1],"cast_by":"ann"}`
    expect stored_rows("ballots").size == 1
  })
}

test "a helper loses their access when their member is taken off the roll" {
  with_server(() => {
    (officer, ann, hal) = (log_in("officer"), sign_up("ann"), sign_up("hal"))
    path = draft_election(officer, for_council, named: ["ann"])
    _ = appoint(ann, path, "hal")
    expect hal.get(path).status() == 200
    _ = officer.delete("{path}/roll/ann")
    expect hal.get(path).status() == 404
  })
}

test "a helper who's named after the count is shown the result, and not the ballot" {
  with_server(() => {
    (officer, ann, hal, ivy) = (log_in("officer"), sign_up("ann"), sign_up("hal"), sign_up("ivy"))
    (path, issued) = open_election(officer, for_chair, invited: ["K-001", "K-002"])
    expect send_code(ann, issued[0]).status() == 200 and appoint(ann, path, "hal").status() == 200
    expect vote(hal, path, "ann", [1]).status() == 204
    (result, ballot) = (close_and_count(officer, path), `{"approved":[1],"cast_by":"hal"}`)
    expect hal.get("{path}/ballots/ann").body == ballot

    expect appoint(ann, path, "ivy").status() == 200
    expect hal.get("{path}/ballots/ann").status() == 404
      and hal.get("{path}/result").status() == 404
    expect ivy.get("{path}/result").body == result.body
    expect ivy.get("{path}/ballots/ann").status() == 404
    expect ann.get("{path}/ballots/ann").body == ballot
  })
}
