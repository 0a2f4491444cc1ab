import codec
import ./model

test "a code has four groups of four digits, and any digit can come anywhere" {
  drawn = List.filled_by(1_000, _ => draw())
  expect Set.of(drawn).size == 1_000 and drawn.all(code => code.size == 19)
  for at in 0..19 {
    seen = Set.of(drawn.map(code => Text(code[at..at + 1]))).keys().sorted().join("")
    expect seen == if at % 5 == 4 { "-" } else { "0123456789" }
  }
}

// Saved places depend on this value, which is from Python's hashlib.
test "a code's hash ignores spaces and hyphens" {
  dash = "{each(model.dashes)}"
  gap = each("", dash, " ", " - ", "\u{a0}")
  expect codec.hex(hash(["", "4821", "0937", "55", "601274", ""].join(gap)))
    == "7cd2f3dd69cf0de71a6b67a2e83d060917385b6ca47e83ab88753e5f4a1a5e23"
}

test "any other difference makes another code" {
  other = each("4821-937-5560-1274", "4821.0937.5560.1274", "4821-0937-5560-12740", "")
  expect hash(other) != hash("4821-0937-5560-1274")
}
