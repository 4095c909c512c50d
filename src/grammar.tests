import ./example { example }

fn generated(stem: Str, meanings: Str) -> Breakdown {
  grammar = example().grammar()
  grammar.generate(grammar.recipe(stem, meanings.words().map(meaning => copy meaning)))
}

test "pieces go in the order of the slots, whatever order the meanings came in" {
  built = generated("sing", each("not you again future", "future again you not you"))
  expect built.word == "biruombereppu"
  expect built.pieces.map(piece => piece.name) == ["not", "you", "sing", "again", "future"]
}

test "a silent affix is still a piece" {
  built = generated("walk", "i present")
  expect built.word == "zopira"
  expect built.pieces[2] == Piece { slot: "tense", name: "present", gloss: "now", form: "" }
}

test "meanings that make no word are refused" {
  expect generated("fly", "i past") fails BuildError.unknown_stem("fly")
  expect generated("past", "i") fails BuildError.unknown_stem("past")
  expect generated("walk", "we past") fails BuildError.unknown_meaning("we")
  expect generated("walk", "i sing past") fails BuildError.unknown_meaning("sing")
  expect generated("walk", "i you past") fails BuildError.conflicting_meanings("i", "you")
  expect generated("walk", "i") fails BuildError.missing_meaning("tense")
}
