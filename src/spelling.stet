// One spelling for what different keyboards type in different ways.
import unicode

// Pasted text can bring characters that nobody sees, such as a soft hyphen or a zero-width space.
fn visible(text: Str) -> Text {
  var kept = ""
  for c in text.chars {
    if not unicode.is_default_ignorable(c) { kept.push_char(c) }
  }

  kept
}

pub fn looks_blank(text: Str) -> Bool { unicode.trim(visible(text)) == "" }

// Ignores case, invisible characters, spaces at the ends, how an accent was typed, and whether an
// apostrophe is curly. Accents themselves count, since they mark tone. This folds case rather than
// lowering it, which would turn the syllabary into its rarely used small letters.
pub fn normalize(text: Str) -> Text {
  folded = unicode.fold_simple(unicode.nfd(unicode.trim(visible(text))))
  unicode.nfc(folded).replace("’", "'").replace("‘", "'").replace("ʼ", "'")
}

pub fn is_dash_or_space(c: Char) -> Bool {
  unicode.category(c) is :dash_punctuation or c.is_space()
}

fn is_accent(c: Char) -> Bool {
  unicode.category(c) is :nonspacing_mark | :spacing_mark | :enclosing_mark
}

// Returns nothing for a character that's only an accent.
pub fn without_accents(c: Char) -> Text {
  var kept = ""
  for part in unicode.nfd("{c}").chars {
    if not is_accent(part) { kept.push_char(part) }
  }

  unicode.nfc(kept)
}

pub fn has_accent(text: Str) -> Bool { unicode.nfd(text).char_list().any(is_accent) }

// Returns true if the text begins with an accent that belongs to the letter before it. Some Hangul
// and Kirat Rai letters count, since normalizing merges them with that letter too.
pub fn starts_with_accent(text: Str) -> Bool {
  (first, _) = text.decode_char(0) else return false
  is_accent(first) or first is '\u{1161}'..='\u{11c2}' | '\u{16d67}' | '\u{16d68}'
}

expect normalize(" Pi\u{301}RA\n") == "p\u{ed}ra"
expect normalize("zo’a‘aʼa") == "zo'a'a'a"
expect normalize("\u{13a0}\u{ab70}") == "\u{13a0}\u{13a0}"
expect starts_with_accent("\u{301}a")
expect not starts_with_accent("\u{e1}") and not starts_with_accent("")

test "normalizing twice changes nothing more" (text: Text) {
  expect normalize(normalize(text)) == normalize(text)
}
