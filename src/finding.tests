// These ask as a device does, so they cover the request and the reply too.
import json
import random
import sim
import ./device { ask, error_of, page_of }
import ./example { alike_slots, costly_word, example, lexicon_of }
import ./tables { Tables }

// Gives each result's word, its speaker or else its stem, and its match. `more` is more fields.
fn found(tables: Tables, word: Str, more: Str = "") -> List<Text> {
  page = page_of(tables, "\{\"find\":{json.encode(word)}{more}}")
  expect page.total == page.results.size and page.incomplete is none
  page.results.map(summary)
}

fn summary(form: Form) -> Text {
  stem = form.pieces.filter(piece => piece.slot == "stem")[0]
  "{form.word} {form.speaker else stem.name} {form.spelling?.name else "-"}"
}

test "a word is found without its marks, and shown just as building gives it" {
  typed = each("zopiref", "ZO-PI-REF", "zo pi ref", "zópirèf", "zopiréf", " ZOPIRE\u{301}F")
  kind = if normalize(typed) == "zopiréf" { "exact" } else { "loose" }
  built = ask(example(), `{"id":7,"build":"walk","meanings":["i","past"]}`)
  expect ask(example(), `{"id":7,"find":"` + typed + `"}`)
    == built.replace(`"pieces":`, `"match":"` + kind + `","pieces":`)
  expect found(example(), typed) == ["zopiréf walk {kind}"]
}

test "a speaker's form is found in place of the generated one" {
  expect found(example(), "rupiref") == ["rupiréf Speaker A loose"]
  expect page_of(example(), `{"find":"rupiref"}`).results[0].pieces_source is some(:generated)
  expect found(example(), "zofarnef") == []
}

test "analyzing and building forgive nothing, and give no match" {
  tables = Tables { ..example(), letters: "letter,plain\np,b" }
  expect page_of(tables, each(`{"analyze":"zopiref"}`, `{"analyze":"zobira"}`)).total == 0
  request =
    each(`{"analyze":"zopiréf"}`, `{"analyze":"zumo"}`, `{"build":"eat","meanings":["i","past"]}`)
  expect ask(tables, request) == ask(example(), request)
    and not ask(tables, request).contains("match")
}

test "the rules work on the true sounds" {
  var tables = example()
  tables.stems += "hop,pirá,hop,,\n"
  expect found(tables, "zopiraef") == ["zopiráef hop loose"]
  expect found(tables, "zopiref") == ["zopiréf walk loose"]
}

fn with_homonyms() -> Tables {
  var tables = example()
  tables.stems += "peer,pir,peer,,\n"
  tables.forms += "zòpiref,sing,i future,Speaker A,,\nzopiréf,sleep,i future,Speaker B,,\n"
  tables
}

test "speakers' forms come first, and then the exact ones" {
  expect found(with_homonyms(), "zopiréf") == [
    "zopiréf Speaker B exact",
    "zòpiref Speaker A loose",
    "zopiréf walk exact",
    "zopiref peer loose",
  ]
  expect found(with_homonyms(), "zopiref") == [
    "zòpiref Speaker A loose",
    "zopiréf Speaker B loose",
    "zopiref peer exact",
    "zopiréf walk loose",
  ]

  last = page_of(with_homonyms(), `{"find":"zopiref","skip":3}`)
  expect last.results.map(summary) == ["zopiréf walk loose"]
    and last.total == 4
    and last.omitted == 0
}

test "a stem and meanings keep just the results that have them all" {
  tables = with_homonyms()
  expect found(tables, "zopiref", `,"meanings":["past"]`)
    == ["zopiref peer exact", "zopiréf walk loose"]
  expect found(tables, "zopiref", `,"meanings":["future","I"]`)
    == ["zòpiref Speaker A loose", "zopiréf Speaker B loose"]
  expect found(tables, "zopiref", each(`,"stem":"walk"`, `,"stem":" Walk","meanings":["i","i"]`))
    == ["zopiréf walk loose"]
  expect found(tables, "zopiref", `,"stem":"sing","meanings":["past"]`) == []
  expect found(tables, "zopiref", `,"stem":null,"meanings":[]`) == found(tables, "zopiref")
}

test "the names that narrow are matched as in building" {
  tables = with_homonyms()
  find = `{"find":"` + each("zopiref", "nothing") + `",`
  stem = each("run", "wálk", "past", "")
  expect error_of(tables, find + `"stem":"` + stem + `"}`) == :unknown_stem
  meaning = each("soon", "pást", "walk")
  expect error_of(tables, find + `"meanings":["` + meaning + `"]}`) == :unknown_meaning
  expect error_of(tables, find + `"meanings":["past","future"]}`) == :conflicting_meanings
}

test "the letters table says what else to forgive" {
  var tables = example()
  tables.stems += "cough,ʔo:x,cough,,\n"
  tables.affixes += "repetition,briefly,ʔ,briefly,\n"
  expect found(tables, each("zooks", "zobira")) == []

  tables.letters = "letter,plain\nʔ,\n:,\nx,ks\np,b\n"
  expect found(tables, "zooks") == ["zoʔo:x cough loose", "zoʔo:xʔ cough loose"]
  expect found(tables, "zobira") == ["zopira walk loose", "zopiraʔ walk loose"]
  expect found(tables, "zopiraʔ") == ["zopiraʔ walk exact", "zopira walk loose"]
  expect page_of(tables, `{"analyze":"zobira"}`).total == 0
}

test "a piece that's all dropped letters still sets off its rules" {
  var tables = Tables { ..example(), letters: "letter,plain\nʔ," }
  tables.affixes += "person,we,ʔ,we,\nrepetition,briefly,ʔ,briefly,\n"
  tables.rules += "a rounds before a stop,a,,o,,ʔ,,\np hardens after a stop,,p,k,ʔ,,,\n"
  expect found(tables, "kiro") == ["ʔkiroʔ walk loose"]
}

test "a speaker's word may have dashes and spaces, or nothing else" {
  var tables = example()
  tables.forms += "Zu-Mó ra,sing,i future,C,,\n-,sing,you future,D,,\n"
  expect found(tables, "zumora") == ["Zu-Mó ra C loose"]
  expect found(tables, "zu-mó ra") == ["Zu-Mó ra C exact"]
  expect found(tables, "") == ["- D loose"]
}

test "a request asks for one thing, and only a find takes a stem" {
  request = each(
    `{"find":"zumo","analyze":"zumo"}`,
    `{"find":"zumo","build":"eat"}`,
    `{"find":5}`,
    `{"analyze":"zumo","stem":"eat"}`,
    `{"build":"eat","stem":"eat","meanings":["i","past"]}`,
  )
  expect error_of(with_homonyms(), request) == :bad_request
}

test "a find's reply gets no reply, and nor does a stem by itself" {
  expect ask(example(), each(ask(example(), `{"find":"zumo"}`), `{"stem":"eat"}`)) == "no reply"
}

// Any of 40 slots can add an á, so the costly word lacks 20 marks.
fn with_many_marks() -> Tables {
  var tables = alike_slots(40, "á")
  tables.stems += "hum,{"ná".repeat(30)},hum\n"
  tables.forms += "zub{"á".repeat(20)},sleep,m0,Speaker A\n"
  tables
}

test "a word stays within the limits however many marks it lacks" {
  expect found(with_many_marks(), "na".repeat(30)) == ["{"ná".repeat(30)} hum loose"]
  page = page_of(with_many_marks(), `{"find":"zubaa"}`)
  expect page.total == 780 and page.incomplete is none
}

test "a word with too many readings gets the speakers' forms alone" {
  set_time_limit(120s)
  sim.allow_panics(1)
  page = page_of(with_many_marks(), `{"find":"` + costly_word + `"}`)
  expect page.results.map(summary) == ["zub{"á".repeat(20)} Speaker A loose"]
  expect page.total == 1 and page.incomplete == true
}

test "a word with too many readings is refused if the speakers' forms are narrowed away" {
  set_time_limit(120s)
  sim.allow_panics(1)
  request = `{"find":"` + costly_word + `","meanings":["m1"]}`
  expect error_of(with_many_marks(), request) == :too_complex
}

test "readings that are narrowed away don't count toward the limits" {
  meanings = json.encode(List.filled_by(19, n => "m{n + 1}"))
  expect found(with_many_marks(), costly_word, `,"stem":"hum"`) == []
  request = `{"find":"` + costly_word + `","meanings":` + meanings + "}"
  expect page_of(with_many_marks(), request).total == 21
}

test "nor do readings that the rules forbid, at the first joins or the last" {
  var tables = with_many_marks()
  tables.slots += "last,no"
  tables.affixes += "last,past,ef,past"
  tables.rules += each("á drops,á,á,á", "á and e merge,á,e,o")
  expect found(tables, costly_word + "ef") == []
}

// If each slot could put back any vowel, there'd be 6^10 words that this might have come from.
test "nor do sounds that a dropped letter might have swallowed" {
  tables = Tables {
    ..alike_slots(10, "ʔ"),
    stems: "stem,form,gloss\nwalk,pira,walk",
    rules: "rule,left,right,becomes,before\na vowel drops before a stop,a e i o u,,,ʔ",
    letters: "letter,plain\nʔ,",
  }

  expect found(tables, "pira") == ["pira walk exact"]
  expect page_of(tables, `{"find":"pir"}`).total == 1023
}

// A consonant drops before a consonant, and each new slot can add a k, or a ʔ that's forgiven.
fn with_stops(slot_count: Int) -> Tables {
  var tables = Tables { ..example(), letters: "letter,plain\nʔ," }
  for n in 0..slot_count {
    tables.slots += "s{n},no,\n"
    tables.affixes += "s{n},m{n}ʔ,ʔ,gloss,\ns{n},m{n}k,k,gloss,\n"
  }

  consonants = "b f h k m n p r s t w z ʔ"
  tables.rules += "a consonant drops,{consonants},,,,{consonants},,\n"
  tables
}

test "an ordinary word is found where a forgiven letter can make a consonant drop" {
  tables = with_stops(each(9, 14))
  expect found(tables, "zopiref", each("", `,"stem":"walk"`)) == ["zopiréf walk loose"]
  expect found(tables, "zopiréf") == ["zopiréf walk exact"]
  expect found(tables, "qqq") == []
  expect found(tables, "zumo") == ["zumo Speaker A exact"]
}

test "such a word's many readings are all found" {
  tables = with_stops(8)
  expect page_of(tables, each(`{"find":"zopirek"}`, `{"analyze":"zopirék"}`)).total == 3280
  lexicon = lexicon_of(tables)
  forms = lexicon.find("zopirek", lexicon.grammar.narrowing(none, []))
  expect forms.all(form => summary(form) == "zopirék walk loose")
}

const short_sounds = ["a", "e", "i", "o", "b", "f", "k", "m", "n", "p", "h", "ʔ", ":"]

// Each of many slots has affixes of one sound, and each rule takes a sound away before some of
// them. The last three sounds are forgiven. Every word has the stem's z.
fn eroding_language(seed: u64) -> Tables {
  var rng = random.new(seed)
  var tables = Tables {
    slots: "slot,required\nstem,yes\n",
    stems: "stem,form,gloss\nsleep,zub,sleep",
    affixes: "slot,meaning,form,gloss\n",
    rules: "rule,left,right,becomes,before\n",
    forms: "word,stem,meanings,speaker",
    letters: "letter,plain\nh,\nʔ,\n:,",
  }

  for n in 0..20 {
    tables.slots += "s{n},no\n"
    for m in 0..3 {
      tables.affixes += "s{n},m{n}.{m},{short_sounds[rng.below(short_sounds.size)]},gloss\n"
    }
  }

  for n in 0..1 + rng.below(3) {
    left = short_sounds.filter(_ => rng.below(4) > 0).join(" ")
    before = short_sounds.filter(_ => rng.below(4) > 0).join(" ")
    tables.rules += "{n},{left},,{["", "", "ʔ"][rng.below(3)]},{before}\n"
  }

  tables
}

test "whatever sounds the rules take away, a word with no readings isn't refused" (seed: u64) {
  set_time_limit(120s)
  expect found(eroding_language(seed), each("qqq", "fubakeni")) == []
}
