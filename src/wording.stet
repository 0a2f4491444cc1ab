// The phrases that the report before voting shares with the explanation of the count.
import ./lineup { Lineup }

// Whom a guarantee is for, as in "the Coast region".
pub fn label(lineup: Lineup, guarantee: Size) -> Text {
  match lineup.guarantees[guarantee] {
    :region(name) => "the {name} region"
    :group(name) => "the {name} group"
  }
}

// The start of a sentence about one guarantee.
pub fn promise(lineup: Lineup, guarantee: Size) -> Text {
  places = Int(lineup.field.places[guarantee]).with_noun("place", "places")
  "The constitution guarantees {places} for {label(lineup, guarantee)}"
}

// Says how many places each guarantee has, as in "1 for the Coast region and 2 for the Deaf group".
pub fn list_places(lineup: Lineup, places: [(Size, Int)]) -> Text {
  listed(places.map(((guarantee, count)) => "{count} for {label(lineup, guarantee)}"))
}

// Joins items as a sentence does, as in "a, b and c".
pub fn listed(items: [Text]) -> Text {
  if items.size < 2 { return items.join("") }
  "{items[..items.size - 1].join(", ")} and {items[items.size - 1]}"
}
