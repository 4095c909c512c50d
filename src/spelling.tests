// Proofs don't reach into Unicode's tables, so these try every character that has been assigned.
// Together they're why parts in their normal spelling make a word in its normal spelling.

fn each_character(check: fn(Str)) {
  for code in 0..=0x10ffff {
    c = Char.of(u32(code)) else continue
    if unicode.category(c) is not :unassigned | :private_use { check("{c}") }
  }
}

test "a normal letter stays as it is, by itself and between others" {
  set_time_limit(120s)
  each_character(character => {
    letter = normalize(character)
    expect normalize(letter) == letter
    if not starts_with_accent(letter) {
      word = "v\u{300}{letter}v\u{300}"
      expect normalize(word) == word
    }
  })
}

test "whatever can merge with the letter before it counts as an accent" {
  set_time_limit(120s)
  each_character(character => {
    parts = unicode.nfd(character)
    if parts == character or unicode.nfc(parts) != character { return }
    for start in 1..parts.size {
      if parts.is_boundary(start) {
        expect starts_with_accent(parts[start..])
          and starts_with_accent(unicode.nfc(parts[start..]))
      }
    }
  })
}

test "a character that can't be seen changes no word, wherever it is" {
  each_character(character => {
    if not character.char_list().all(unicode.is_default_ignorable) { return }
    expect normalize("{character} pi{character}\u{301}{character}ra {character}") == "p\u{ed}ra"
  })
}
