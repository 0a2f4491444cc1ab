import random

// Each of 25 groups has a place or two, and two or three candidates. They're in no region.
fn easy_election(edit rng: random.Rng) -> Election {
  groups = List.filled_by(25, i => Guarantee { name: "G{i}", places: 1 + rng.below(2) })
  var candidates = List.filled_by(50 + rng.below(26), i => Candidate {
    number: i,
    name: "C{i}",
    region: none,
    groups: [groups[i % 25].name],
  })

  rng.shuffle(edit candidates)
  Election { constitution: Constitution { title: "Council", seats: 50, groups }, candidates }
}

// The limit is far below the real one, so that the search has to be quick as well as possible.
fn quick_obstacles(election: Election) -> List<guarantees.Obstacle> {
  search_for_lineup(election.constitution, election.candidates).field.obstacles(limit: 5_000)
}

test "regions and groups of 0 places never tangle a field, whoever is in them" (seed: u64) {
  set_time_limit(120s)
  var rng = random.new(seed), election = easy_election(edit rng)
  if rng.below(3) == 0 { election.constitution.groups[0].places = 4 }  // This is a shortage.
  plain = quick_obstacles(election)
  expect plain == [] or plain == [:short(0)]

  regions = List.filled_by(rng.below(9), i => Guarantee { name: "R{i}", places: 0 })
  groups = List.filled_by(rng.below(3), i => Guarantee { name: "A{i}", places: 0 })
  election.constitution.regions = regions
  election.constitution.groups += groups
  for edit candidate in election.candidates {
    candidate.region = rng.choice(regions)?.name
    candidate.groups = groups.filter(_ => rng.below(2) == 0).map(it => it.name) + candidate.groups
  }

  expect quick_obstacles(election) == plain.map(_ => guarantees.Obstacle.short(regions.size))
}

// Sorting these candidates by their groups would split every group in two.
test "a field that its regions of 0 places help to search is still searched that way" (seed: u64) {
  var rng = random.new(seed), election = easy_election(edit rng)
  election.constitution.regions =
    election.constitution.groups.map(it => Guarantee { ..it, places: 0 })
  election.constitution.groups.push(Guarantee { name: "Deaf", places: 1 })
  for edit candidate in election.candidates {
    candidate.region = candidate.groups[0]
    if candidate.number < 25 { candidate.groups.insert(0, "Deaf") }
  }

  expect quick_obstacles(election) == []
}
