// A word's plain spelling, which is what `find` goes by, and the table of letters that speakers
// choose to forgive in it.
import ./sheet { Row }
import ./spelling

// What each letter that has a row counts as.
pub type Letters { replacements: Map<Text, Text> }

// With no table, no letter is replaced.
pub fn Letters.new() -> Letters { Letters { replacements: Map() } }

fn unaccented_sounds(row: Row, column: Str) -> Text {
  sounds = row.sounds(column)
  if spelling.has_accent(sounds) {
    fail row.mistake("write \"{sounds}\" without accents, which are always forgiven")
  }

  sounds
}

pub fn parse(rows: [Row]) -> Letters {
  var replacements = Map<Text, Text>()
  for row in rows {
    letter = unaccented_sounds(row, "letter")
    if letter.char_count() != 1 { fail row.mistake("\"letter\" has to be exactly one letter") }
    if replacements.has(letter) { fail row.mistake("the letter \"{letter}\" is there twice") }
    replacements[letter] = unaccented_sounds(row, "plain")
  }

  // Otherwise a learner who typed a word's plain spelling wouldn't find it.
  for row in rows {
    plain = row.sounds("plain")
    if plain.char_list().first_where(c => replacements.has("{c}")) is some(c) {
      fail row.mistake("\"{plain}\" contains \"{c}\", which has a row of its own")
    }
  }

  Letters { replacements }
}

fn Letters.plain_letter(self, c: Char) -> Text? {
  if spelling.is_dash_or_space(c) { return none }
  letter = spelling.without_accents(c)
  some(@replacements.get(letter) else letter)
}

spec fn Letters.plain_code(self, code: Int) -> [u8] {
  if 0 <= code <= 0x10ffff and Char.of(u32(code)) is some(c) and @plain_letter(c) is some(plain) {
    plain.bytes
  } else {
    []
  }
}

// A word's plain spelling is that of each of its characters, side by side.
pub spec fn Letters.plain_of(self, word: [u8]) -> [u8] {
  opaque
  utf8_chars(word).flat_map(code => @plain_code(code))
}

// The word has to be in its normal spelling.
pub fn Letters.plain(self, word: Str) -> Text {
  claim result.bytes == @plain_of(word)

  var plain = ""
  for c in word.chars {
    invariant plain.bytes + @plain_of(_rest) == @plain_of(word)

    if @plain_letter(c) is some(letter) { plain += letter }
  }

  plain
}

// This is why the search can take pieces off a plain spelling.
pub proof fn plain_parts_join(letters: Letters, first: Str, second: Str) {
  claim letters.plain_of(first + second) == letters.plain_of(first) + letters.plain_of(second)
}

pub proof fn plain_keeps_ending(letters: Letters, word: Str, ending: Str) {
  require word.ends_with(ending)
  claim letters.plain_of(word).ends_with(letters.plain_of(ending))

  plain_parts_join(letters, word[..word.size - ending.size], ending)
}
