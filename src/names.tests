import ./model

test "of all characters, just the dashes read as a hyphen, and the apostrophes as an apostrophe" {
  set_time_limit(120s)
  var dashes = List<Char>(), apostrophes = List<Char>()
  for point in 0..=0x10ffff {
    c = Char.of(u32(point)) else continue
    seen = reading("K{c}1")
    if seen == "k-1" { dashes.push(c) }
    if seen == "k'1" { apostrophes.push(c) }
  }

  expect dashes == model.dashes.sorted() and apostrophes == model.apostrophes.sorted()
}
