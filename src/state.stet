// The stored data, and the rules that every change to it has to follow.
import error
import server/private_rows { Private }
import server/saved_state { Tx }
import server/store
import ./codes { CodeHash }
import ./constitution
import ./council { is_council }
import ./election { Election, Stage }
import ./outcome { Outcome }
import ./readiness { has_fit_field }
import ./names { caseless_spelling, reading }

// The role of a returning officer, who runs elections. Every other account has role 0.
pub const officer_role = 1

// An election's id, and the id of a member's account.
pub type MemberKey = (Text, Text)

pub data Voter { name: Text, membership_number: Text }

pub data RollIndexes {
  number: store.Index<(Text, Text)>,
  number_as_read: store.Index<(Text, Text)>,
}

// Anyone can make two accounts, so it's the membership number that keeps a person to one ballot.
pub RollIndexes is store.Indexes<MemberKey, Voter> {
  fn add_keys(edit self, key: MemberKey, voter: Voter) {
    @number.add_unique((key.0, caseless_spelling(voter.membership_number)))

    // Enrolling checks this one. If it were unique, an older roll could stop the service starting.
    @number_as_read.add((key.0, reading(voter.membership_number)))
  }
}

// An election's id, and a membership number as its roll spells it.
pub type PlaceKey = (Text, Text)

// A place that's claimed with a code. `holder` is the id of the account that claimed it, which then
// has a row in `roll` too.
pub data Invitation { code_hash: CodeHash, holder: Text? }

pub data InvitationIndexes {
  code_hash: store.Index<CodeHash>,
  number_as_read: store.Index<(Text, Text)>,
  unclaimed_in: store.Index<Text>,
}

pub InvitationIndexes is store.Indexes<PlaceKey, Invitation> {
  fn add_keys(edit self, place: PlaceKey, invitation: Invitation) {
    @code_hash.add_unique(invitation.code_hash)

    // An older roll may have two that read alike.
    @number_as_read.add((place.0, reading(place.1)))
    if invitation.holder is none { @unclaimed_in.add(place.0) }
  }
}

// The account that a member has named to help them.
pub data Helper { id: Text, name: Text }
pub data HelperIndexes { helper: store.Index<MemberKey> }

pub HelperIndexes is store.Indexes<MemberKey, Helper> {
  fn add_keys(edit self, key: MemberKey, helper: Helper) { @helper.add((key.0, helper.id)) }
}

// The numbers of the approved candidates.
pub data Choices { approved: List<Int> }

// `cast_by` is an account's id. Only access.stet can look inside `choices`.
pub data Ballot { cast_by: Text, choices: Private<Choices> }

pub type State {
  pub elections: store.Table<Text, Election> = store.Table(),
  pub roll: store.Table<MemberKey, Voter, store.InMemory, RollIndexes> = store.Table(),
  pub invitations: store.Table<PlaceKey, Invitation, store.InMemory, InvitationIndexes> =
    store.Table(),
  pub helpers: store.Table<MemberKey, Helper, store.InMemory, HelperIndexes> = store.Table(),
  // The key is the member's, whoever casts the ballot, so there's no room for a second one.
  pub ballots: store.Table<MemberKey, Ballot> = store.Table(),
  pub outcomes: store.Table<Text, Outcome> = store.Table(),
}

pub State is store.Tables

pub const database = saved_state.Database<State>.new()

pub fn State.election(self, id: Str) -> Election { error.found(@elections.get(id)) }

pub fn State.roll_size(self, id: Str) -> Size { Size(@roll.count_under(id) + @unclaimed_count(id)) }

pub fn State.unclaimed_count(self, id: Str) -> Int {
  @invitations.count_by(it => it.unclaimed_in, id)
}

// The numbers on an election's roll that read like this one, whether invited or enrolled by name.
// Only a roll that an earlier version saved can have several.
pub fn State.spellings_of(self, id: Str, number: Str) -> List<Text> {
  key = (id, reading(number))
  var spellings = @invitations.all_with_key(it => it.number_as_read, key).keys().map(it => it.1)
  for voter in @roll.all_with_key(it => it.number_as_read, key).values() {
    spellings.push_unique(voter.membership_number)
  }

  spellings
}

// Whether `user` may cast the ballot that has this key.
pub fn State.acts_for(self, user: Str, key: MemberKey) -> Bool {
  @roll.has(key) and (user == key.1 or @helpers.get(key)?.id == user)
}

pub State is saved_state.Stored {
  keeps_members = true
  keeps_jobs = true

  // This runs after every change, whichever route made it. If a rule is broken, nothing is saved.
  fn rules(before: State, after: State, edit tx: Tx) {
    // A new table won't compile until it's listed here.
    State { elections, roll, invitations, helpers, ballots, outcomes } = after

    is_officer = tx.role >= officer_role
    by_officer = elections.all_changes(before.elections, (_, _, _) => is_officer)
    kept_by_officer = tx.keeps_rule("only an officer runs an election", by_officer)
    proved require kept_by_officer

    is_fixed = elections.all_changes(before.elections, (_, was, now) => may_become(was, now))
    kept_is_fixed = tx.keeps_rule("once voting opens, an election can only close", is_fixed)
    proved require kept_is_fixed

    roll_is_fixed = roll.all_changes(before.roll, ((election, member), was, now) => {
      if is_officer and before.stage(election) == :draft { return true }
      voter = now else was else return false
      place = (election, voter.membership_number)
      member == tx.user_id
        and (is_claim(before, after, member, place) or is_given_back(before, after, member, place))
    })

    kept_roll_is_fixed = tx.keeps_rule(
      "a roll changes only by claiming or giving back, or by an officer in a draft",
      roll_is_fixed,
    )
    proved require kept_roll_is_fixed

    places_are_fixed = invitations.all_changes(before.invitations, (place, was, now) => {
      stage = before.stage(place.0)
      is_renewal = is_unclaimed(was) and is_unclaimed(now) and stage != :closed
      (is_officer and (stage == :draft or is_renewal))
        or is_claim(before, after, tx.user_id, place)
        or is_given_back(before, after, tx.user_id, place)
    })

    kept_places_are_fixed = tx.keeps_rule(
      "a place is claimed or given back, or an officer renews it or edits a draft",
      places_are_fixed,
    )
    proved require kept_places_are_fixed

    // A unique index can't keep this rule, since older rolls would break it.
    is_distinct = invitations.all_changes(before.invitations, ((election, number), was, _) => {
      was is not none or reads_like_no_other(after, election, number)
    })

    tx.guard_rule("a number that's invited reads like no other on its roll", is_distinct)

    // A helper also goes when their member leaves the roll.
    named_by_member = helpers.all_changes(before.helpers, (key, _, now) => {
      if roll.has(key) { tx.user_id == key.1 } else { now is none }
    })

    kept_named_by_member = tx.keeps_rule("only a member chooses their helper", named_by_member)
    proved require kept_named_by_member

    in_time =
      ballots.all_changes(before.ballots, ((election, _), _, _) => before.stage(election) == :open)
    kept_in_time = tx.keeps_rule("a ballot changes only while voting is open", in_time)
    proved require kept_in_time

    // This spells out who may vote, so that a mistake in `acts_for` doesn't also change the rule.
    by_member = ballots.all_changes(before.ballots, (key, was, _) => {
      is_helping = before.helpers.get(key)?.id == tx.user_id and was?.cast_by != key.1
      before.roll.has(key) and (tx.user_id == key.1 or is_helping)
    })

    kept_by_member = tx.keeps_rule("only a member or their helper changes their ballot", by_member)
    proved require kept_by_member

    // Giving back a place takes its holder off the roll, so it can't remove their ballot.
    is_still_enrolled = ballots.all_changes(before.ballots, (key, _, _) => roll.has(key))
    kept_is_still_enrolled =
      tx.keeps_rule("leaving a roll never removes a ballot", is_still_enrolled)
    proved require kept_is_still_enrolled

    is_labeled = ballots.all_changes(before.ballots, (key, _, now) => {
      ballot = now else return true
      ballot.cast_by == tx.user_id and ballot.choices.owner == key.1
    })

    kept_is_labeled = tx.keeps_rule("a ballot says whose it is, and who cast it", is_labeled)
    proved require kept_is_labeled

    is_final = outcomes.all_changes(before.outcomes, (election, was, _) => {
      was is none and before.stage(election) == :closed
    })

    kept_is_final = tx.keeps_rule("a result is published once, after voting closes", is_final)
    proved require kept_is_final

    // These are only proved, since checking them takes a search. Only tests skip the proof.
    if not tx.skips_proof {
      proved require if before.has_valid_elections() { after.has_valid_elections() }
      proved require if before.has_valid_results() { after.has_valid_results() }
      proved require if before.has_one_holder_each() { after.has_one_holder_each() }
      proved require if before.has_no_stray_ballot() { after.has_no_stray_ballot() }
      proved require keeps_opened_rolls(before, after, tx.user_id)
    }
  }
}

// Every election that has opened is one that the count can take.
spec fn State.has_valid_elections(self) -> Bool {
  every id: Text {
    if @elections.row(id) is some(election) {
      is_well_numbered(election)
        and (election.stage is :draft or (has_fit_field(election) and election.has_one_lot_each()))
    }
  }
}

// Every published council meets the constitution of its own election.
spec fn State.has_valid_results(self) -> Bool {
  every id: Text {
    if @outcomes.row(id) is some(outcome) {
      @elections.row(id) is some(election)
        and election.stage is :closed
        and is_council(outcome.council(), election)
    }
  }
}

// An account is on a roll under an invited number exactly if it's that place's holder.
pub spec fn State.has_one_holder_each(self) -> Bool {
  every place: PlaceKey {
    if @invitations.row(place) is some(invitation) {
      every member: Text { @holds(member, place) == (invitation.holder == member) }
    }
  }
}

// Every ballot is that of an account that's still on the roll, in an election that has opened.
spec fn State.has_no_stray_ballot(self) -> Bool {
  every key: MemberKey {
    if @ballots.row(key) is not none {
      @roll.row(key) is not none and @elections.row(key.0)?.stage is some(:open | :closed)
    }
  }
}

pub proof fn new_state_is_valid() {
  claim State {}.has_valid_elections() and State {}.has_valid_results()
  claim State {}.has_one_holder_each() and State {}.has_no_stray_ballot()
}

// Once voting opens, no number joins or leaves a roll, and every member keeps their place, unless
// they're the `user` who makes the change and gives it back.
spec fn keeps_opened_rolls(before: State, after: State, user: Str) -> Bool {
  every place: PlaceKey {
    if before.elections.row(place.0)?.stage != :draft {
      after.is_on_roll(place) == before.is_on_roll(place) and every member: Text {
        if before.holds(member, place) {
          after.holds(member, place)
            or (member == user and is_given_back(before, after, user, place))
        }
      }
    }
  }
}

pub spec fn State.is_on_roll(self, place: PlaceKey) -> Bool {
  is_unclaimed(@invitations.row(place)) or any member: Text { @holds(member, place) }
}

spec fn State.holds(self, member: Text, place: PlaceKey) -> Bool {
  @roll.row((place.0, member))?.membership_number == place.1
}

spec fn is_well_numbered(election: Election) -> Bool {
  election.candidates.all_distinct(candidate => candidate.number)
    and election.candidates.all(candidate => candidate.number <= election.nominations)
}

fn State.stage(self, election_id: Str) -> Stage? { @elections.get(election_id)?.stage }

fn may_become(before: Election?, after: Election?) -> Bool {
  was = before else return after?.stage == :draft
  match was.stage {
    :draft => after?.stage != :closed
    :open => after == was or after == Election { ..was, stage: :closed }
    :closed => after == was
  }
}

pub fn is_unclaimed(row: Invitation?) -> Bool {
  row is some(invitation) and invitation.holder is none
}

// This reads the indexes itself, so that a mistake in `spellings_of` doesn't also change the rule.
fn reads_like_no_other(state: State, election: Str, invited: Str) -> Bool {
  key = (election, reading(invited))
  voters = state.roll.all_with_key(it => it.number_as_read, key).values()
  state.invitations.count_by(it => it.number_as_read, key) <= 1
    and voters.all(voter => voter.membership_number == invited)
}

// Whether a change gave this unclaimed place to `user`, before closing, and as their only one.
fn is_claim(before: State, after: State, user: Str, place: PlaceKey) -> Bool {
  (election, number) = place
  was = before.invitations.get(place) else return false
  before.stage(election) != :closed
    and was.holder is none
    and after.invitations.get(place) == Invitation { ..was, holder: user }
    and not before.roll.has((election, user))
    and after.roll.get((election, user))?.membership_number == number
}

// Whether a change freed this place of `user`'s, before closing, and left nothing of theirs behind.
fn is_given_back(before: State, after: State, user: Str, place: PlaceKey) -> Bool {
  election = place.0
  was = before.invitations.get(place) else return false
  before.stage(election) != :closed
    and was.holder == user
    and after.invitations.get(place) == Invitation { ..was, holder: none }
    and not after.roll.has((election, user))
    and not after.helpers.has((election, user))
    and not after.ballots.has((election, user))
}
