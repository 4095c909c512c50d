import ./example { example, lexicon_of }
import ./tables { Tables }

// Returns the pieces of the first row's word, with a * for a sound change, or else the mistake.
fn shown(rows: Str) -> Text {
  tables = Tables { ..example(), forms: "word,stem,meanings,speaker,pieces\n{rows}" }
  lexicon = lexicon_of(tables) catch mistake { return mistake.problem }
  form = lexicon.analyze(rows.cut(',').0)[0]
  form.pieces
    .map(piece => {
      mark = if piece.change is none { "" } else { "*" }
      "{piece.name}={mark}{piece.sounds else "?"}"
    })
    .join(" ")
}

test "a regular word gets its pieces from the tables" {
  expect shown("rupiréf,walk,past you,A") == "you=ru walk=pira past=*ef"
}

test "an irregular word is only split as the speaker split it" {
  expect shown("zumo,eat,i past,A") == "i=? eat=? past=?"
  expect shown("zumo,eat,i past,A,zu-mo-") == "i=zu eat=mo past="
  expect shown("zumo,eat,i past,A,zo-um-o") == "i=zo eat=*um past=o"
}

test "a speaker's pieces needn't follow the joining rules" {
  expect shown("zoombe,sing,i present,A,zo-ombe-") == "i=zo sing=ombe present="
}

test "a speaker's pieces match however they were typed" {
  expect shown("zúmo,eat,i past,A,ZU\u{301} - mo-") == "i=zú eat=mo past="
}

test "one speaker can give two words for the same meanings" {
  expect shown("zumo,eat,i past,A\nzomo,eat,i past,A") == "i=? eat=? past=?"
}

test "mistakes in the forms" {
  expect shown("zumo,eat,i past,") == `"speaker" is blank`
  expect shown("zumo,eat,i pst,A") == `there's no meaning named "pst"`
  expect shown("zumo,eat,i past,A,zu-mo").starts_with(`"pieces" needs 3 parts`)
  expect shown("zumo,eat,i past,A,zu-m-o-f").starts_with(`"pieces" needs 3 parts`)
  expect shown("zv\u{300}mo,eat,i past,A,zv-\u{300}m-o").ends_with("an accent that has no letter")
  expect shown("zumo,eat,i past,A,zu-m-e") == `the pieces make "zume", not "zumo"`
  expect shown("zumo,eat,i past,A\nZumo,eat,past i,A").starts_with("an earlier row has this form")
}

test "a row that forgets a silent meaning is a mistake, and isn't passed over" {
  expect shown("zufo,eat,i,A")
    == `the slot "tense" needs a meaning, or write !tense if this form has none`
}

test "a row says which required slots it leaves empty, and has no pieces for them" {
  expect shown("zufo,eat,{each("i !tense", "!Tense i", "i !tense !tense")},A,zu-fo")
    == "i=zu eat=fo"
  expect shown("zufo,eat,i !tense,A,zu-fo-").starts_with(`"pieces" needs 2 parts`)
  expect shown("fo,eat,!tense !person,A") == "eat=?"
  expect shown("fo,eat,{each("", "!tense", "past")},A").contains("write !person")
  expect shown("fo,eat,!person,A").contains("write !tense")
}

test "! only goes before a required slot that the row leaves empty" {
  mark = each("!person", "!stem", "!negation", "!past", "!i", "!state", "!mood", "!", "!!tense")
  expect shown("zufo,eat,i {each("present", "!tense", "")} {mark},A")
    == "in \"{mark}\", ! has to be before a required slot that the row leaves empty"
  expect shown("zufo,eat,i present !tense,A").starts_with(`in "!tense", ! has to be`)
}

test "! names the slot, even where its only affix has the same name" {
  var tables = example()
  tables.slots += "mood,yes\n"
  tables.affixes += "mood,mood,,plainly\n"
  meanings = each("mood", "!mood", "mood !mood", "")
  tables.forms = "word,stem,meanings,speaker\nzumo,eat,i past {meanings},A"
  is_accepted = (lexicon_of(tables).analyze("zumo").size == 1) catch _ { false }
  expect is_accepted == (meanings is "mood" | "!mood")
}
