// The codes with which members claim their places. Only a code's hash is ever stored.
import clock
import sha256
import ./names { is_dash }

pub type CodeHash = [u8; 32]

// Returns 16 unpredictable digits, as in "4821-0937-5560-1274".
pub fn draw() -> Text {
  List.filled_by(4, _ => clock.random_id(10_000).zero_pad(4)).join("-")
}

// A malformed code needs no check of its own, since no place has its hash.
pub fn hash(code: Str) -> CodeHash {
  var digits = ""
  for c in code.chars {
    if not is_separator(c) { digits.push_char(c) }
  }

  sha256.sha256(digits)
}

// A code that's pasted from a letter may have a word processor's spaces and hyphens.
fn is_separator(c: Char) -> Bool { c.is_space() or is_dash(c) }

pub fn could_be_in(text: Str) -> Bool { text.bytes.count(byte => byte.is_digit()) >= 16 }
