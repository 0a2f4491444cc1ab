// Random requests about a roll, whose replies are compared with a model's.
import json
import random
import server/scenarios { Reply, TestClient, start }
import ../election { Stage }
import ./steps {
  appoint, codes_in, draft_election, enroll, for_chair, give_back, invitation_routes, invite,
  log_in, result_once_counted, send_code, send_numbers, sign_up, verdict, vote, with_server,
}

with scenarios

// A plain model of one election's roll. Each method returns the verdict that the service should
// give. A ballot is kept in its place here, so no place can have two.
data ModelPlace {
  name: Text? = none,
  code: Text? = none,
  helper: Text? = none,
  ballot_cast_by: Text? = none,
}

data RollModel { stage: Stage = :draft, places: Map<Text, ModelPlace> = Map() }

fn RollModel.has_account(self, name: Str) -> Bool { @places.any((_, place) => place.name == name) }

fn RollModel.enroll(edit self, name: Str, number: Str) -> Text {
  if @stage is not :draft { return "409 not_draft" }
  if @has_account(name) or @places.has(number) { return "409 already_enrolled" }
  @places[number] = ModelPlace { name }
  "204"
}

fn RollModel.strike_off(edit self, name: Str) -> Text {
  if @stage is not :draft { return "409 not_draft" }
  if not @has_account(name) { return "404 not_found" }
  @places.retain((_, place) => place.name != name)
  "204"
}

// `issued` is the codes that the service replied with, if any.
fn RollModel.send_numbers(edit self, route: Str, numbers: [Text], issued: [Text]) -> Text {
  is_renewal = route == "invitations/renew"
  if is_renewal and @stage is :closed { return "409 closed" }
  if not is_renewal and @stage is not :draft { return "409 not_draft" }
  for i, number in numbers {
    if route == "invitations" {
      if @places.has(number) or numbers[..i].has(number) { return "409 already_enrolled" }
    } else {
      place = @places.get(number) else return "404 not_found"
      if place.name is not none { return "409 already_claimed" }
      if numbers[..i].has(number) { return "400 repeated_number" }
    }
  }

  @places.retain((number, _) => not numbers.has(number))
  if route == "invitations/cancel" { return "204" }
  for i, code in issued { @places[numbers[i]] = ModelPlace { code } }
  "200"
}

fn RollModel.send_code(edit self, name: Str, code: Str) -> Text {
  number = @places.keys().first_where(it => @places[it].code == code) else return "400 bad_code"
  if @stage is :closed { return "409 closed" }
  if @places[number].name is some(holder) {
    return if holder == name { "200" } else { "409 code_used" }
  }

  if @has_account(name) { return "409 already_enrolled" }
  @places[number] = ModelPlace { name, code }
  "200"
}

fn RollModel.number_of(self, name: Str) -> Text? {
  @places.keys().first_where(number => @places[number].name == name)
}

fn RollModel.give_back(edit self, name: Str) -> Text {
  number = @number_of(name) else return "404 not_found"
  if @stage is :closed { return "409 closed" }
  code = @places[number].code else return "409 not_claimed"
  if @places[number].ballot_cast_by is not none { return "409 has_ballot" }
  @places[number] = ModelPlace { code }
  "204"
}

fn RollModel.takes_part(self, name: Str) -> Bool {
  @places.any((_, place) => place.name == name or place.helper == name)
}

fn RollModel.appoint(edit self, name: Str, helper: Str) -> Text {
  if not @takes_part(name) { return "404 not_found" }
  number = @number_of(name) else return "403 not_on_roll"
  if helper == name { return "400 own_helper" }
  @places[number].helper = helper
  "200"
}

fn RollModel.vote(edit self, name: Str, member: Str) -> Text {
  if not @takes_part(name) { return "404 not_found" }
  number = @number_of(member) else return "403 not_your_ballot"
  if name != member and @places[number].helper != name { return "403 not_your_ballot" }
  if @stage is not :open { return "409 not_open" }
  if name != member and @places[number].ballot_cast_by == member { return "409 cast_alone" }
  @places[number].ballot_cast_by = name
  "204"
}

// Whoever could cast a ballot can withdraw it.
fn RollModel.withdraw(edit self, name: Str) -> Text {
  answer = @vote(name, name)
  if answer == "204" and @number_of(name) is some(number) { @places[number].ballot_cast_by = none }
  answer
}

// One of these clients sends a live code, names a helper, votes, withdraws or gives a place back.
fn use_a_place(edit rng: random.Rng, edit model: RollModel, clients: [TestClient], path: Str) {
  (client, other) = (clients[rng.below(clients.size)], clients[rng.below(clients.size)].name)
  name = client.name
  match rng.below(8) {
    0 | 1 => {
      live_codes = model.places.filter_map((_, place) => place.code)
      code = rng.choice(live_codes) else return
      expect verdict(send_code(client, code)) == model.send_code(name, code)
    }
    2 => expect verdict(appoint(client, path, other)) == model.appoint(name, other)
    3 => expect verdict(vote(client, path, other, [1])) == model.vote(name, other)
    4 | 5 => expect verdict(vote(client, path, name, [1])) == model.vote(name, name)
    6 => expect verdict(client.delete("{path}/ballots/{name}")) == model.withdraw(name)
    else => expect verdict(give_back(client, path)) == model.give_back(name)
  }
}

data ListedPlace is json.Json { name: Text?, membership_number: Text }

fn expect_listed(page: Reply, places: [ListedPlace]) {
  listed = json.decode<List<ListedPlace>>(page.json_at("members"))
  expect page.int_at("total") == places.size
  expect listed.sorted_by(it => it.membership_number)
    == places.sorted_by(it => it.membership_number)
}

test "a roll and its codes follow a plain model, through every stage" (seed: u64) {
  set_time_limit(5m)
  with_server(() => {
    (officer, clients) = (log_in("officer"), ["ann", "bo", "cy", "di"].map(name => sign_up(name)))
    path = draft_election(officer, for_chair)
    _ = invite(officer, draft_election(officer, for_chair), ["K0", "K1"])
    var rng = random.new(seed), model = RollModel {}, known: List<Text> = ["hello"]
    expect verdict(enroll(officer, path, [("officer", "K9")])) == model.enroll("officer", "K9")
    for (stage, steps) in [(Stage.draft, 25), (Stage.open, 15), (Stage.closed, 5)] {
      if stage is :open { expect officer.post("{path}/open", "").status() == 200 }
      if stage is :closed { expect officer.post("{path}/close", "").status() == 202 }
      model.stage = stage
      for step in 0..steps {
        if step % 10 == 0 { start([]) }  // This also forgets the wrong guesses.
        client = clients[rng.below(clients.size)]
        numbers = List.filled_by(1 + rng.below(2), _ => "K{rng.below(5)}")
        match rng.below(8) {
          0 => expect verdict(enroll(officer, path, [(client.name, numbers[0])]))
            == model.enroll(client.name, numbers[0])
          1 => expect verdict(officer.delete("{path}/roll/{client.name}"))
            == model.strike_off(client.name)
          2..=4 => {
            route = invitation_routes[rng.below(3)]
            reply = send_numbers(officer, "{path}/{route}", numbers)
            issued = if reply.status() == 200 { codes_in(reply, numbers) } else { [] }
            expect verdict(reply) == model.send_numbers(route, numbers, issued)
            known += issued
          }
          else => {
            code = known[rng.below(known.size)]
            expect verdict(send_code(client, code)) == model.send_code(client.name, code)
          }
        }

        for _ in 0..rng.below(6) { use_a_place(edit rng, edit model, clients, path) }
        places = model.places.map((number, place) => ListedPlace {
          name: place.name,
          membership_number: number,
        })

        expect_listed(officer.get("{path}/roll"), places)
        expect_listed(
          officer.get("{path}/roll?unclaimed=true"),
          places.filter(it => it.name is none),
        )
      }
    }

    result = result_once_counted(officer, path)
    expect result.int_at("members") == model.places.size
    expect result.int_at("ballots") == model.places.count((_, it) => it.ballot_cast_by is not none)
  })
}
