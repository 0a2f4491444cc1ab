// The routes by which an officer puts membership numbers on a roll, each with a code to claim it.
import error
import json { Json }
import server/http { Request, Response, Staff }
import server/verbs { Verbs }
import ./codes
import ./constitution { Name, reading }
import ./state { database, Invitation, PlaceKey, State }

pub fn add_routes(edit router: http.Router<Text>) {
  // Without `sensitive`, a reply's codes would be stored along with its request's idempotency key.
  // The body has room for 1,000 of the longest numbers, even if every character is escaped.
  router.with(http.Options { sensitive: true, max_body: 2 << 20 }, group => {
    group.write("POST /elections/:id/invitations", invite)
  })
}

type Numbers = List<Name> where it.size <= 1_000, "must list at most 1,000 at a time"
data Batch is Json { membership_numbers: Numbers }

data IssuedCode is Json { membership_number: Text, code: Text }
data Issued is Json { invitations: List<IssuedCode> }

fn invite(officer: Staff<Text>, request: Request, id: Str, batch: Batch) -> Response {
  database.write(request, officer, (state, _) => {
    _ = state.draft(id)
    var invitations = List<IssuedCode>()
    for i, number in batch.membership_numbers {
      error.check(reading(number) != "", "membership_numbers[{i}] has nothing to read")
      if state.has_number(id, number) {
        fail error.conflict(
          "membership_numbers[{i}] is already on the roll",
          code: "already_enrolled",
        )
      }

      invitations.push(issue(edit state, (id, number)))
    }

    http.json_of(200, Issued { invitations })
  })
}

// Makes this an unclaimed place, with a code that no other place has.
fn issue(edit state: State, place: PlaceKey) -> IssuedCode {
  var code = codes.draw()
  while state.invitations.count_by(it => it.code_hash, codes.hash(code)) > 0 { code = codes.draw() }
  state.invitations.put(place, Invitation { code_hash: codes.hash(code), holder: none })
  IssuedCode { membership_number: place.1, code }
}
