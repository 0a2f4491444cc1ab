// What the routes look up in the tables.
part of state

pub fn State.election(self, id: Str) -> Election { error.found(@elections.get(id)) }

pub fn State.roll_size(self, id: Str) -> Size { Size(@roll.count_under(id) + @unclaimed_count(id)) }

pub fn State.unclaimed_count(self, id: Str) -> Int {
  @invitations.count_by(it => it.unclaimed_in, id)
}

// The numbers on an election's roll that read like this one, whether invited or enrolled by name.
// Only a roll that an earlier version saved can have several.
pub fn State.spellings_of(self, id: Str, number: Str) -> List<Text> {
  claim if result.is_empty() {
    every member: Text { not @holds(member, (id, number)) }
  }

  key = (id, reading(number))
  var spellings = @invitations.all_with_key(it => it.number_as_read, key).keys().map(it => it.1)
  for voter in @roll.all_with_key(it => it.number_as_read, key).values() {
    spellings.push_unique(voter.membership_number)
  }

  spellings
}

// Whether `user` may cast the ballot that has this key.
pub fn State.acts_for(self, user: Str, key: MemberKey) -> Bool {
  @roll.has(key) and (user == key.1 or @helpers.get(key)?.id == user)
}
