import ./example { example }
import ./tables { Tables }

fn analyses(tables: Tables, word: Str) -> List<Text> {
  Lexicon(tables.grammar())
    .analyze(word)
    .map(form => form.pieces.map(piece => piece.name).join(" "))
}

test "a word is taken apart through its sound changes and silent pieces" {
  expect analyses(example(), "bapiréf") == ["not they walk past"]
  expect analyses(example(), "anombe") == ["they sing present"]
}

test "a word that breaks a rule or a condition has no analyses" {
  expect analyses(example(), each("zoombe", "zozub", "zofef", "pira", "zopirax", "")) == []
}

test "an ambiguous word has each analysis once, with the simplest first" {
  var tables = example()
  tables.stems += "hum,ombo,hum\nstroll,pirarep,stroll\n"
  expect analyses(tables, "zombef").sorted() == ["i hum past", "i sing past"]
  expect analyses(tables, "zopirarep") == ["i stroll present", "i walk again present"]
}

test "a piece is found even when a rule has swallowed all of it" {
  var tables = example()
  tables.affixes += "repetition,once,u,once\n"
  expect analyses(tables, "ruzubef") == ["you sleep past", "you sleep once past"]
}

test "every word of the example is analyzed into the pieces that built it" {
  lexicon = Lexicon(example().grammar())
  meanings: List<Text> = [each("i", "you", "they"), each("present", "past", "future")]
  extras: List<Text> = each([], ["not"], ["again"], ["not", "again"])
  form = lexicon.build(lexicon.grammar.recipe(each("walk", "sing", "eat"), meanings + extras))[0]
  expect lexicon.analyze(form.word) == [form]
}
