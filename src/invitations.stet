// The routes by which an officer puts membership numbers on a roll, each with a code to claim it.
import error
import json { Json }
import server/http { Request, Response, Staff }
import server/verbs { Verbs }
import ./codes
import ./stages
import ./state { database, Invitation, is_unclaimed, PlaceKey, State }
import ./names { Name, reading, reading_with_typed_punctuation }

pub fn add_routes(edit router: http.Router<Text>) {
  // Without `sensitive`, a reply's codes would be stored along with its request's idempotency key.
  // The body has room for 1,000 of the longest numbers, even if every character is escaped.
  router.with(http.Options { sensitive: true, max_body: 2 << 20 }, group => {
    group.write("POST /elections/:id/invitations", invite)
    group.write("POST /elections/:id/invitations/renew", renew)
    group.write("POST /elections/:id/invitations/cancel", cancel)
  })
}

type Numbers = List<Name> where it.size <= 1_000, "must list at most 1,000 at a time"
data Batch is Json { membership_numbers: Numbers }

data IssuedCode is Json { membership_number: Text, code: Text }
data Issued is Json { invitations: List<IssuedCode> }

fn invite(officer: Staff<Text>, request: Request, id: Str, batch: Batch) -> Response {
  database.write(request, officer, (state, _) => {
    _ = stages.require_draft(state, id)
    var invitations = List<IssuedCode>()
    for i, number in batch.membership_numbers {
      error.check(reading(number) != "", "membership_numbers[{i}] has nothing to read")
      if not state.spellings_of(id, number).is_empty() {
        fail error.conflict(
          "membership_numbers[{i}] is already on the roll",
          code: "already_enrolled",
        )
      }

      invitations.push(issue(edit state, (id, number)))
    }

    http.json_of(200, Issued { invitations })
  })
}

fn renew(officer: Staff<Text>, request: Request, id: Str, batch: Batch) -> Response {
  database.write(request, officer, (state, _) => {
    stages.require_not_closed(state, id)
    var invitations = List<IssuedCode>()
    for place in require_unclaimed(state, id, batch.membership_numbers) {
      invitations.push(issue(edit state, place))
    }

    http.json_of(200, Issued { invitations })
  })
}

fn cancel(officer: Staff<Text>, request: Request, id: Str, batch: Batch) -> Response {
  database.write(request, officer, (state, _) => {
    _ = stages.require_draft(state, id)
    for place in require_unclaimed(state, id, batch.membership_numbers) {
      state.invitations.remove(place)
    }

    http.empty(204)
  })
}

// Returns each number's place, or fails unless they're all different and unclaimed.
fn require_unclaimed(state: State, id: Str, numbers: Numbers) -> List<PlaceKey> {
  claim if succeeds {
    every place in result { place.0 == id and is_unclaimed(state.invitations.row(place)) }
  }

  var places = Set<PlaceKey>()
  for i, number in numbers {
    place: PlaceKey = (id, spelling_on_roll(state, id, number, i))
    if not is_unclaimed(state.invitations.get(place)) {
      fail error.conflict("membership_numbers[{i}] already has an account", code: "already_claimed")
    }

    error.check(
      not places.has(place),
      "membership_numbers[{i}] repeats an earlier number",
      code: "repeated_number",
    )
    places.add(place)
  }

  places.keys()
}

// How the roll spells a batch's number `i`. If it has several that read like it, the dashes and
// apostrophes have to say which is meant.
fn spelling_on_roll(state: State, id: Str, number: Str, i: Int) -> Text {
  spellings = state.spellings_of(id, number)
  match spellings {
    [] => fail error.not_found("membership_numbers[{i}] isn't on the roll")
    [only] => only
    else => spellings.first_where(
      it => reading_with_typed_punctuation(it) == reading_with_typed_punctuation(number)
    )
      else fail error.not_found(
        "membership_numbers[{i}] reads like several numbers, so spell it as the roll does"
      )
  }
}

// Makes this an unclaimed place, with a code that no other place has.
fn issue(edit state: State, place: PlaceKey) -> IssuedCode {
  var code = codes.draw()
  while state.invitations.count_by(it => it.code_hash, codes.hash(code)) > 0 { code = codes.draw() }
  state.invitations.put(place, Invitation { code_hash: codes.hash(code), holder: none })
  IssuedCode { membership_number: place.1, code }
}
