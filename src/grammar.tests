import ./example { example, grammar_of }

fn generated(stem: Str, meanings: Str) -> Breakdown {
  grammar = grammar_of(example())
  grammar.generate(grammar.recipe(stem, meanings.words().map(meaning => copy meaning)))
}

test "pieces go in the order of the slots, whatever order the meanings came in" {
  built = generated("sing", each("not you again future", "future again you not you"))
  expect built.word == "birombereppu"
  expect built.pieces.map(piece => piece.name) == ["not", "you", "sing", "again", "future"]
}

test "a silent affix is still a piece" {
  built = generated("walk", "i present")
  expect built.word == "zopira"
  expect built.pieces[2] == Piece { slot: "tense", name: "present", gloss: "now", sounds: "" }
}

test "meanings that make no word are refused" {
  expect generated("fly", "i past") fails BuildError.unknown_stem("fly")
  expect generated("past", "i") fails BuildError.unknown_stem("past")
  expect generated("walk", "we past") fails BuildError.unknown_meaning("we")
  expect generated("walk", "i sing past") fails BuildError.unknown_meaning("sing")
  expect generated("walk", "i you past") fails BuildError.conflicting_meanings("i", "you")
  expect generated("walk", "i") fails BuildError.missing_meaning("tense")
}

test "an affix's form can depend on the stem's class, and a stem's on the meaning" {
  expect generated("sleep", "i present").word == "arzub"
  expect generated("eat", "i future").word == "zofepu"
  expect generated("eat", "i past").word == "zofarnef"
}

test "an entry keeps the classes of its first row" {
  var tables = example()
  tables.stems += "rest,fub,rest,state,past\nrest,fob\n"
  grammar = grammar_of(tables)
  expect grammar.generate(grammar.recipe("rest", ["i", "present"])).word == "arfob"
}

test "a word isn't guessed when none of an entry's forms suits it" {
  expect generated("sleep", "i again past") fails BuildError.no_form("again")
}

test "each sound change is shown on the piece that was being joined" {
  built = generated("walk", "not they past")
  expect built.word == "bapiréf"
  expect built.pieces.map(piece => piece.sounds) == ["bi", "a", "pira", "ef"]
  expect built.pieces.map(piece => piece.change) == [
    none,
    Change { rule: "a vowel drops before a vowel", left: "i", right: "", becomes: "" },
    none,
    Change { rule: "a and e merge", left: "a", right: "e", becomes: "é" },
  ]
}

test "a rule's limits are read from the table" {
  expect generated("sing", "they present").word == "anombe"
  expect generated("sing", "i present").word == "zombe"
  expect generated("sleep", "you future").word == "ruzubbu"
}
