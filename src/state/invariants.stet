// What's true of all the stored data. `State.rules` has every change prove that it stays true. None
// of this runs.
part of state

// Every election that has opened is one that the count can take.
spec fn State.has_valid_elections(self) -> Bool {
  every id: Text {
    if @elections.row(id) is some(election) {
      is_well_numbered(election)
        and (election.stage is :draft or (has_fit_field(election) and election.has_one_lot_each()))
    }
  }
}

// Every published council meets the constitution of its own election.
spec fn State.has_valid_results(self) -> Bool {
  every id: Text {
    if @outcomes.row(id) is some(outcome) {
      @elections.row(id) is some(election)
        and election.stage is :closed
        and is_council(outcome.council(), election)
    }
  }
}

// An account is on a roll under an invited number exactly if it's that place's holder.
pub spec fn State.has_one_holder_each(self) -> Bool {
  every place: PlaceKey {
    if @invitations.row(place) is some(invitation) {
      every member: Text { @holds(member, place) == (invitation.holder == member) }
    }
  }
}

// Every ballot is that of an account that's still on the roll, in an election that has opened.
spec fn State.has_no_stray_ballot(self) -> Bool {
  every key: MemberKey {
    if @ballots.row(key) is not none {
      @roll.row(key) is not none and @elections.row(key.0)?.stage is some(:open | :closed)
    }
  }
}

pub proof fn new_state_is_valid() {
  claim State {}.has_valid_elections() and State {}.has_valid_results()
  claim State {}.has_one_holder_each() and State {}.has_no_stray_ballot()
}

// Once voting opens, no number joins or leaves a roll, and every member keeps their place, unless
// they're the `user` who makes the change and gives it back.
spec fn keeps_opened_rolls(before: State, after: State, user: Str) -> Bool {
  every place: PlaceKey {
    if before.elections.row(place.0)?.stage != :draft {
      after.is_on_roll(place) == before.is_on_roll(place) and every member: Text {
        if before.holds(member, place) {
          after.holds(member, place)
            or (member == user and is_given_back(before, after, user, place))
        }
      }
    }
  }
}

pub spec fn State.is_on_roll(self, place: PlaceKey) -> Bool {
  is_unclaimed(@invitations.row(place)) or any member: Text { @holds(member, place) }
}

spec fn State.holds(self, member: Text, place: PlaceKey) -> Bool {
  @roll.row((place.0, member))?.membership_number == place.1
}

spec fn is_well_numbered(election: Election) -> Bool {
  election.candidates.all_distinct(candidate => candidate.number)
    and election.candidates.all(candidate => candidate.number <= election.nominations)
}
