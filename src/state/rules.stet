// The rules that every change to the stored data has to follow.
part of state

pub State is saved_state.Stored {
  keeps_members = true
  keeps_jobs = true

  // This runs after every change, whichever route made it. If a rule is broken, nothing is saved.
  fn rules(before: State, after: State, edit tx: Tx) {
    // A new table won't compile until it's listed here.
    State { elections, roll, invitations, helpers, ballots, outcomes } = after

    is_officer = tx.role >= officer_role
    by_officer = elections.all_changes(before.elections, (_, _, _) => is_officer)
    kept_by_officer = tx.keeps_rule("only an officer runs an election", by_officer)
    proved require kept_by_officer

    is_fixed = elections.all_changes(before.elections, (_, was, now) => may_become(was, now))
    kept_is_fixed = tx.keeps_rule("once voting opens, an election can only close", is_fixed)
    proved require kept_is_fixed

    roll_is_fixed = roll.all_changes(before.roll, ((election, member), was, now) => {
      if is_officer and before.stage(election) == :draft { return true }
      voter = now else was else return false
      place = (election, voter.membership_number)
      member == tx.user_id
        and (is_claim(before, after, member, place) or is_given_back(before, after, member, place))
    })

    kept_roll_is_fixed = tx.keeps_rule(
      "a roll changes only by claiming or giving back, or by an officer in a draft",
      roll_is_fixed,
    )
    proved require kept_roll_is_fixed

    places_are_fixed = invitations.all_changes(before.invitations, (place, was, now) => {
      stage = before.stage(place.0)
      is_renewal = is_unclaimed(was) and is_unclaimed(now) and stage != :closed
      (is_officer and (stage == :draft or is_renewal))
        or is_claim(before, after, tx.user_id, place)
        or is_given_back(before, after, tx.user_id, place)
    })

    kept_places_are_fixed = tx.keeps_rule(
      "a place is claimed or given back, or an officer renews it or edits a draft",
      places_are_fixed,
    )
    proved require kept_places_are_fixed

    // A unique index can't keep this rule, since older rolls would break it.
    is_distinct = invitations.all_changes(before.invitations, ((election, number), was, _) => {
      was is not none or reads_like_no_other(after, election, number)
    })

    tx.guard_rule("a number that's invited reads like no other on its roll", is_distinct)

    // A helper also goes when their member leaves the roll.
    named_by_member = helpers.all_changes(before.helpers, (key, _, now) => {
      if roll.has(key) { tx.user_id == key.1 } else { now is none }
    })

    kept_named_by_member = tx.keeps_rule("only a member chooses their helper", named_by_member)
    proved require kept_named_by_member

    in_time =
      ballots.all_changes(before.ballots, ((election, _), _, _) => before.stage(election) == :open)
    kept_in_time = tx.keeps_rule("a ballot changes only while voting is open", in_time)
    proved require kept_in_time

    // This spells out who may vote, so that a mistake in `acts_for` doesn't also change the rule.
    by_member = ballots.all_changes(before.ballots, (key, was, _) => {
      is_helping = before.helpers.get(key)?.id == tx.user_id and was?.cast_by != key.1
      before.roll.has(key) and (tx.user_id == key.1 or is_helping)
    })

    kept_by_member = tx.keeps_rule("only a member or their helper changes their ballot", by_member)
    proved require kept_by_member

    // Giving back a place takes its holder off the roll, so it can't remove their ballot.
    is_still_enrolled = ballots.all_changes(before.ballots, (key, _, _) => roll.has(key))
    kept_is_still_enrolled =
      tx.keeps_rule("leaving a roll never removes a ballot", is_still_enrolled)
    proved require kept_is_still_enrolled

    is_labeled = ballots.all_changes(before.ballots, (key, _, now) => {
      ballot = now else return true
      ballot.cast_by == tx.user_id and ballot.choices.owner == key.1
    })

    kept_is_labeled = tx.keeps_rule("a ballot says whose it is, and who cast it", is_labeled)
    proved require kept_is_labeled

    is_final = outcomes.all_changes(before.outcomes, (election, was, _) => {
      was is none and before.stage(election) == :closed
    })

    kept_is_final = tx.keeps_rule("a result is published once, after voting closes", is_final)
    proved require kept_is_final

    // These are only proved, since checking them takes a search. Only tests skip the proof.
    if not tx.skips_proof {
      proved require if before.has_valid_elections() { after.has_valid_elections() }
      proved require if before.has_valid_results() { after.has_valid_results() }
      proved require if before.has_one_holder_each() { after.has_one_holder_each() }
      proved require if before.has_no_stray_ballot() { after.has_no_stray_ballot() }
      proved require keeps_opened_rolls(before, after, tx.user_id)
    }
  }
}

fn State.stage(self, election_id: Str) -> Stage? { @elections.get(election_id)?.stage }

fn may_become(before: Election?, after: Election?) -> Bool {
  was = before else return after?.stage == :draft
  match was.stage {
    :draft => after?.stage != :closed
    :open => after == was or after == Election { ..was, stage: :closed }
    :closed => after == was
  }
}

// This reads the indexes itself, so that a mistake in `spellings_of` doesn't also change the rule.
fn reads_like_no_other(state: State, election: Str, invited: Str) -> Bool {
  key = (election, reading(invited))
  voters = state.roll.all_with_key(it => it.number_as_read, key).values()
  state.invitations.count_by(it => it.number_as_read, key) <= 1
    and voters.all(voter => voter.membership_number == invited)
}

// Whether a change gave this unclaimed place to `user`, before closing, and as their only one.
fn is_claim(before: State, after: State, user: Str, place: PlaceKey) -> Bool {
  (election, number) = place
  was = before.invitations.get(place) else return false
  before.stage(election) != :closed
    and was.holder is none
    and after.invitations.get(place) == Invitation { ..was, holder: user }
    and not before.roll.has((election, user))
    and after.roll.get((election, user))?.membership_number == number
}

// Whether a change freed this place of `user`'s, before closing, and left nothing of theirs behind.
fn is_given_back(before: State, after: State, user: Str, place: PlaceKey) -> Bool {
  election = place.0
  was = before.invitations.get(place) else return false
  before.stage(election) != :closed
    and was.holder == user
    and after.invitations.get(place) == Invitation { ..was, holder: none }
    and not after.roll.has((election, user))
    and not after.helpers.has((election, user))
    and not after.ballots.has((election, user))
}
