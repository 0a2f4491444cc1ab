// The routes for an election's roll, which says who may vote in it.
import error
import json { Json }
import server/http { Request, Response, Staff }
import server/verbs { Verbs }
import ./accounts
import ./constitution { Name, reading }
import ./state { database, Voter }

pub fn add_routes(edit router: http.Router<Text>) {
  router.read("GET /elections/:id/roll", list)
  router.write("POST /elections/:id/roll", enroll)
  router.write("DELETE /elections/:id/roll/:member", strike_off)
}

// `name` is the name of the member's account.
data Entry is Json { name: Text, membership_number: Name }

data RollPage { members: List<Entry>, total: Int, next: Text? }
RollPage is Json { writes_null = true }

type PageSize = Int where 1 <= it <= 1_000
data Wanted is http.Query { from: Text = "", limit: PageSize = 200 }

fn list(_: Staff<Text>, request: Request, id: Str, wanted: Wanted) -> RollPage {
  database.read(request, state => {
    _ = state.election(id)
    page = state.roll.all().under(id).page(wanted.from, wanted.limit, (_, voter) => {
      Entry { name: voter.name, membership_number: voter.membership_number }
    })

    RollPage { members: page.items, total: state.roll_size(id), next: page.next }
  })
}

type Batch = List<Entry> where it.size <= 1_000, "must list at most 1,000 at a time"
data Enrollment is Json { members: Batch }

// If any entry is refused, none is added.
fn enroll(officer: Staff<Text>, request: Request, id: Str, enrollment: Enrollment) -> Response {
  database.write(request, officer, (state, tx) => {
    _ = state.draft(id)
    for i, entry in enrollment.members {
      account = tx.members.by_name(entry.name) else fail no_account(i, entry.name)
      key = (id, account.id)
      voter = Voter { name: account.name, membership_number: entry.membership_number }
      number = reading(entry.membership_number)
      error.check(number != "", "the number of members[{i}] has nothing to read")
      if state.roll.has(key) or state.roll.count_by(it => it.number_as_read, (id, number)) > 0 {
        fail error.conflict(
          "the account or the number of members[{i}] is already on the roll",
          code: "already_enrolled",
        )
      }

      state.roll.insert(key, voter)
    }

    http.empty(204)
  })
}

fn no_account(i: Int, name: Str) -> error.Error {
  reason: error.Sentence = if accounts.is_address(name) {
    "members[{i}] is refused, since an email address can't be used as a name"
  } else {
    "members[{i}] has no account"
  }

  error.bad_request(reason, code: "no_account")
}

fn strike_off(officer: Staff<Text>, request: Request, id: Str, member: Str) -> Response {
  database.write(request, officer, (state, tx) => {
    _ = state.draft(id)
    key = (id, error.found(tx.members.by_name(member)).id)
    if not state.roll.has(key) { fail error.not_found() }
    state.roll.remove(key)
    state.helpers.remove(key)
    http.empty(204)
  })
}
