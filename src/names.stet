// How membership numbers, and the names of candidates, regions and groups, are compared. The
// library compares accounts' names itself.
//
// Today's rule is `reading`, so use that to say whether two names are the same. The other two
// comparisons are earlier rules, which tell more names apart, and remain for saved data.
import unicode

// Names are read out in the account of the count, so each has to be one line. Saved rows have to
// fit this type, so it's only new input that's also refused if its `reading` is empty.
pub type Name = Text where is_name(it), "must be one line of 1 to 100 characters"

fn is_name(text: Str) -> Bool {
  text.char_count() <= 100
    and not unicode.trim(text).is_empty()
    and not text.char_list().any(c => c.is_unsafe_to_print())
}

// What a reader makes of a name. This ignores case, spacing and invisible characters, and which
// dash or apostrophe was typed.
pub fn reading(name: Str) -> Text {
  var seen = ""
  for c in reading_with_typed_punctuation(name).chars {
    seen.push_char(if is_dash(c) { '-' } else if is_apostrophe(c) { '\'' } else { c })
  }

  seen
}

pub fn is_dash(c: Char) -> Bool { c is '-' | '\u{2010}'..='\u{2015}' | '\u{2212}' | '\u{ff0d}' }

fn is_apostrophe(c: Char) -> Bool { c is '\'' | '\u{2018}' | '\u{2019}' | '\u{2bc}' }

// The rule before today's, which keeps each dash and apostrophe as typed. A roll that was saved
// under it may have two numbers with one `reading`, and this tells which of them is meant.
pub fn reading_with_typed_punctuation(name: Str) -> Text {
  var seen = ""
  for c in name.chars {
    if unicode.is_default_ignorable(c) { continue }
    seen.push_char(if c == empty_braille_cell { ' ' } else { c })
  }

  unicode.name_key(unicode.words(seen).join(" "))
}

const empty_braille_cell: Char = '\u{2800}'

// The first rule, which ignores only case, spaces at either end and how an accent was typed. All
// saved data obeys it, so it's the only one that a saved type or a unique index may use. With
// either of the others, older rows could stop the service starting.
pub fn caseless_spelling(name: Str) -> Text { unicode.name_key(name) }
