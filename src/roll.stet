// The routes for an election's roll, which says who may vote in it.
import error
import json { Json }
import server/http { Request, Response, Staff }
import server/store { Page }
import server/verbs { Verbs }
import ./accounts
import ./stages
import ./state { database, State, Voter }
import ./names { Name, reading }

pub fn add_routes(edit router: http.Router<Text>) {
  router.read("GET /elections/:id/roll", list)
  router.write("POST /elections/:id/roll", enroll)
  router.write("DELETE /elections/:id/roll/:member", strike_off)
}

// `name` is the name of the member's account. An unclaimed place has none.
data Place is Json { name: Text?, membership_number: Text }

data RollPage { members: List<Place>, total: Int, next: Text? }
RollPage is Json { writes_null = true }

type PageSize = Int where 1 <= it <= 1_000
data Wanted is http.Query { from: Text = "", limit: PageSize = 200, unclaimed: Bool = false }

fn list(_: Staff<Text>, request: Request, id: Str, wanted: Wanted) -> RollPage {
  database.read(request, state => {
    _ = state.election(id)
    (page, total) = if wanted.unclaimed {
      (page_of_unclaimed(state, id, wanted), state.unclaimed_count(id))
    } else {
      (page_of_roll(state, id, wanted), state.roll_size(id))
    }

    RollPage { members: page.items, total, next: page.next }
  })
}

fn page_of_unclaimed(state: State, id: Str, wanted: Wanted) -> Page<Place> {
  unclaimed = state.invitations.all_with_key(it => it.unclaimed_in, id)
  unclaimed.page(wanted.from, wanted.limit, ((_, membership_number), _) => {
    Place { name: none, membership_number }
  })
}

// A cursor begins with this once it's past those who were enrolled by name.
const among_invited = "invited."

// Lists those who were enrolled by name, and then the invited places. A claimed one stays among
// those, so that a claim between two pages can't skip or repeat it.
fn page_of_roll(state: State, id: Str, wanted: Wanted) -> Page<Place> {
  if wanted.from.strip_prefix(among_invited) is some(from) {
    return page_of_invited(state, id, from, wanted.limit)
  }

  named = state.roll.all().under(id).page<Place>(wanted.from, wanted.limit, (_, voter) => {
    if state.invitations.has((id, voter.membership_number)) { return none }
    Place { name: voter.name, membership_number: voter.membership_number }
  })

  if named.next is not none or state.invitations.count_under(id) == 0 { return named }
  room = wanted.limit - named.items.size
  if room == 0 { return Page { items: named.items, next: among_invited } }
  invited = page_of_invited(state, id, "", room)
  Page { items: named.items + invited.items, next: invited.next }
}

fn page_of_invited(state: State, id: Str, from: Str, limit: Int) -> Page<Place> {
  page = state.invitations.all().under(id).page(from, limit, ((_, number), invitation) => {
    voter = invitation.holder.map(holder => {
      state.roll.get((id, holder)) else panic("a place goes when its holder is struck off")
    })

    Place { name: voter?.name, membership_number: number }
  })

  Page { items: page.items, next: page.next.map(cursor => among_invited + cursor) }
}

// `name` is the name of the member's account.
data Entry is Json { name: Text, membership_number: Name }

type Batch = List<Entry> where it.size <= 1_000, "must list at most 1,000 at a time"
data Enrollment is Json { members: Batch }

// If any entry is refused, none is added.
fn enroll(officer: Staff<Text>, request: Request, id: Str, enrollment: Enrollment) -> Response {
  database.write(request, officer, (state, tx) => {
    _ = stages.require_draft(state, id)
    for i, entry in enrollment.members {
      account = tx.members.by_name(entry.name) else fail no_account(i, entry.name)
      key = (id, account.id)
      voter = Voter { name: account.name, membership_number: entry.membership_number }
      error.check(
        reading(entry.membership_number) != "",
        "the number of members[{i}] has nothing to read",
      )
      if state.roll.has(key) or not state.spellings_of(id, entry.membership_number).is_empty() {
        fail error.conflict(
          "the account or the number of members[{i}] is already on the roll",
          code: "already_enrolled",
        )
      }

      state.roll.insert(key, voter)
    }

    http.empty(204)
  })
}

fn no_account(i: Int, name: Str) -> error.Error {
  reason: error.Sentence = if accounts.is_address(name) {
    "members[{i}] is refused, since an email address can't be used as a name"
  } else {
    "members[{i}] has no account"
  }

  error.bad_request(reason, code: "no_account")
}

fn strike_off(officer: Staff<Text>, request: Request, id: Str, member: Str) -> Response {
  database.write(request, officer, (state, tx) => {
    _ = stages.require_draft(state, id)
    key = (id, error.found(accounts.account_in_path(tx.members, member)).id)
    voter = error.found(state.roll.get(key))
    state.invitations.remove((id, voter.membership_number))
    state.roll.remove(key)
    state.helpers.remove(key)
    http.empty(204)
  })
}
