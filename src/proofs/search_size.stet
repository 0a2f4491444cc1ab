// Why seating candidates never makes the search larger. With nobody seated, it leaves behind every
// state that a search could reach, so a later one only remembers some of those.
part of guarantees

spec fn Field.covers(self, states: Known, at: Int, needs: [u8]) -> Bool {
  at == @size() or any state, _ in states { state.0 == at and state.1 == needs }
}

// Whether both of the choices at each of these states lead to another of them.
spec fn Field.is_closed(self, states: Known) -> Bool {
  every state, _ in states {
    @counts_toward.get(state.0) is some(guarantees)
      and @covers(states, state.0 + 1, reduced(state.1, guarantees))
      and (not @can_supply(state.0 + 1, state.1) or @covers(states, state.0 + 1, state.1))
  }
}

spec fn is_within(some_states: Known, states: Known) -> Bool {
  every state, _ in some_states { states.has(state) }
}

proof fn has_room_for_state(known: Known, state: (Size, List<u8>)) {
  require not known.has(state)
  claim every states: Known {
    if is_within(known, states) and states.has(state) { known.size < states.size }
  } by {
    pigeonhole(known.keys() + [state], key => key, states.keys())
  }
}
