// The rules that every change to the stored data has to follow.
part of state

pub State is saved_state.Stored {
  keeps_members = true
  keeps_jobs = true

  // This runs after every change, whichever route made it. If a rule is broken, nothing is saved.
  fn rules(before: State, after: State, edit tx: Tx) {
    // A new table won't compile until it's listed here, as a reminder to give it rules.
    State { elections: _, roll: _, invitations: _, helpers: _, ballots: _, outcomes: _ } = after

    election_rules(before, after, edit tx)
    roll_rules(before, after, edit tx)
    invitation_rules(before, after, edit tx)
    helper_rules(before, after, edit tx)
    ballot_rules(before, after, edit tx)
    outcome_rules(before, after, edit tx)

    // These are only proved, since checking them takes a search. Only tests skip the proof.
    if not tx.skips_proof {
      proved require if before.has_valid_elections() { after.has_valid_elections() }
      proved require if before.has_valid_results() { after.has_valid_results() }
      proved require if before.has_one_holder_each() { after.has_one_holder_each() }
      proved require if before.has_no_stray_ballot() { after.has_no_stray_ballot() }
      proved require keeps_opened_rolls(before, after, tx.user_id)
    }
  }
}

fn election_rules(before: State, after: State, edit tx: Tx) {
  by_officer = after.elections.all_changes(before.elections, (_, _, _) => is_officer(tx))
  kept_by_officer = tx.keeps_rule("only an officer runs an election", by_officer)
  proved require kept_by_officer

  only_closes = after.elections.all_changes(before.elections, (_, was, now) => may_become(was, now))
  kept_only_closes = tx.keeps_rule("once voting opens, an election can only close", only_closes)
  proved require kept_only_closes
}

fn may_become(before: Election?, after: Election?) -> Bool {
  was = before else return after?.stage == :draft
  match was.stage {
    :draft => after?.stage != :closed
    :open => after == was or after == Election { ..was, stage: :closed }
    :closed => after == was
  }
}

fn roll_rules(before: State, after: State, edit tx: Tx) {
  by_officer_or_holder = after.roll.all_changes(before.roll, ((election, member), was, now) => {
    if is_officer(tx) and before.stage(election) == :draft { return true }
    voter = now else was else return false
    place = (election, voter.membership_number)
    member == tx.user_id
      and (is_claim(before, after, member, place) or is_given_back(before, after, member, place))
  })

  kept_by_officer_or_holder = tx.keeps_rule(
    "a roll changes only by claiming or giving back, or by an officer in a draft",
    by_officer_or_holder,
  )
  proved require kept_by_officer_or_holder
}

fn invitation_rules(before: State, after: State, edit tx: Tx) {
  by_officer_or_holder = after.invitations.all_changes(before.invitations, (place, was, now) => {
    stage = before.stage(place.0)
    is_renewal = is_unclaimed(was) and is_unclaimed(now) and stage != :closed
    (is_officer(tx) and (stage == :draft or is_renewal))
      or is_claim(before, after, tx.user_id, place)
      or is_given_back(before, after, tx.user_id, place)
  })

  kept_by_officer_or_holder = tx.keeps_rule(
    "a place is claimed or given back, or an officer renews it or edits a draft",
    by_officer_or_holder,
  )
  proved require kept_by_officer_or_holder

  // A unique index can't keep this rule, since older rolls would break it.
  is_distinct = after.invitations.all_changes(before.invitations, ((election, number), was, _) => {
    was is not none or reads_like_no_other(after, election, number)
  })

  // This rule alone is checked at each change, but not proved. A proof would have to follow both
  // indexes through every number of a batch, and the prover doesn't find one by itself.
  tx.guard_rule("a number that's invited reads like no other on its roll", is_distinct)
}

// This reads the indexes itself, so that a mistake in `spellings_of` doesn't also change the rule.
fn reads_like_no_other(state: State, election: Str, invited: Str) -> Bool {
  key = (election, reading(invited))
  voters = state.roll.all_with_key(it => it.number_as_read, key).values()
  state.invitations.count_by(it => it.number_as_read, key) <= 1
    and voters.all(voter => voter.membership_number == invited)
}

// Whether a change gave this unclaimed place to `user`, before closing, and as their only one.
fn is_claim(before: State, after: State, user: Str, place: PlaceKey) -> Bool {
  (election, number) = place
  was = before.invitations.get(place) else return false
  before.stage(election) != :closed
    and was.holder is none
    and after.invitations.get(place) == Invitation { ..was, holder: user }
    and not before.roll.has((election, user))
    and after.roll.get((election, user))?.membership_number == number
}

// Whether a change freed this place of `user`'s, before closing, and left nothing of theirs behind.
fn is_given_back(before: State, after: State, user: Str, place: PlaceKey) -> Bool {
  election = place.0
  was = before.invitations.get(place) else return false
  before.stage(election) != :closed
    and was.holder == user
    and after.invitations.get(place) == Invitation { ..was, holder: none }
    and not after.roll.has((election, user))
    and not after.helpers.has((election, user))
    and not after.ballots.has((election, user))
}

fn helper_rules(before: State, after: State, edit tx: Tx) {
  // A helper also goes when their member leaves the roll.
  named_by_member = after.helpers.all_changes(before.helpers, (key, _, now) => {
    if after.roll.has(key) { tx.user_id == key.1 } else { now is none }
  })

  kept_named_by_member = tx.keeps_rule("only a member chooses their helper", named_by_member)
  proved require kept_named_by_member
}

fn ballot_rules(before: State, after: State, edit tx: Tx) {
  in_time = after.ballots.all_changes(before.ballots, ((election, _), _, _) => {
    before.stage(election) == :open
  })

  kept_in_time = tx.keeps_rule("a ballot changes only while voting is open", in_time)
  proved require kept_in_time

  // This spells out who may vote, so that a mistake in `acts_for` doesn't also change the rule.
  by_member = after.ballots.all_changes(before.ballots, (key, was, _) => {
    is_helping = before.helpers.get(key)?.id == tx.user_id and was?.cast_by != key.1
    before.roll.has(key) and (tx.user_id == key.1 or is_helping)
  })

  kept_by_member = tx.keeps_rule("only a member or their helper changes their ballot", by_member)
  proved require kept_by_member

  // Giving back a place takes its holder off the roll, so it can't remove their ballot.
  is_still_enrolled = after.ballots.all_changes(before.ballots, (key, _, _) => after.roll.has(key))
  kept_is_still_enrolled = tx.keeps_rule("leaving a roll never removes a ballot", is_still_enrolled)
  proved require kept_is_still_enrolled

  is_labeled = after.ballots.all_changes(before.ballots, (key, _, now) => {
    ballot = now else return true
    ballot.cast_by == tx.user_id and ballot.choices.owner == key.1
  })

  kept_is_labeled = tx.keeps_rule("a ballot says whose it is, and who cast it", is_labeled)
  proved require kept_is_labeled
}

fn outcome_rules(before: State, after: State, edit tx: Tx) {
  is_final = after.outcomes.all_changes(before.outcomes, (election, was, _) => {
    was is none and before.stage(election) == :closed
  })

  kept_is_final = tx.keeps_rule("a result is published once, after voting closes", is_final)
  proved require kept_is_final
}

fn State.stage(self, election_id: Str) -> Stage? { @elections.get(election_id)?.stage }

fn is_officer(tx: Tx) -> Bool { tx.role >= officer_role }
