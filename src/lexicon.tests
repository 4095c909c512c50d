import ./example { example, lexicon_of }
import ./tables { Tables }

fn analyses(tables: Tables, word: Str) -> List<Text> {
  lexicon_of(tables).analyze(word).map(form => form.pieces.map(piece => piece.name).join(" "))
}

test "a word is taken apart through its sound changes and silent pieces" {
  expect analyses(example(), "bapiréf") == ["not they walk past"]
  expect analyses(example(), "anombe") == ["they sing present"]
}

test "a word that breaks a rule or a condition has no analyses" {
  expect analyses(example(), each("zoombe", "zozub", "zofef", "pira", "zopirax", "")) == []
}

test "an ambiguous word has each analysis once, with the simplest first" {
  var tables = example()
  tables.stems += "hum,ombo,hum\nstroll,pirarep,stroll\n"
  expect analyses(tables, "zombef").sorted() == ["i hum past", "i sing past"]
  expect analyses(tables, "zopirarep") == ["i stroll present", "i walk again present"]
}

test "a piece is found even when a rule has swallowed all of it" {
  var tables = example()
  tables.affixes += "repetition,once,u,once\n"
  expect analyses(tables, "ruzubef") == ["you sleep past", "you sleep once past"]
}

test "every word of the example is analyzed into the pieces that built it" {
  lexicon = lexicon_of(example())
  meanings: List<Text> = [each("i", "you", "they"), each("present", "past", "future")]
  extras: List<Text> = each([], ["not"], ["again"], ["not", "again"])
  form = lexicon.build(lexicon.grammar.recipe(each("walk", "sing", "eat"), meanings + extras))[0]
  expect lexicon.analyze(form.word) == [form]
}

fn labeled(forms: [Form]) -> List<Text> {
  forms.map(form => "{form.word} {form.source.name} {form.speaker else "-"}")
}

fn built(tables: Tables, stem: Str, meanings: List<Text>) -> List<Text> {
  lexicon = lexicon_of(tables)
  labeled(lexicon.build(lexicon.grammar.recipe(stem, meanings)))
}

test "every speaker's form is given, in place of the generated one" {
  expect built(example(), "eat", ["past", "i"])
    == ["zumo speaker Speaker A", "zomef speaker Speaker B"]
  expect built(example(), "eat", ["past", "i", "not"]) == ["bizofarnef generated -"]
}

test "the word that a speaker replaced is no longer analyzed" {
  expect analyses(example(), "zofarnef") == []
  expect analyses(Tables { ..example(), forms: "word,stem,meanings,speaker" }, "zofarnef")
    == ["i eat past"]
}

test "a regular word that a speaker gave is listed once, as theirs" {
  expect labeled(lexicon_of(example()).analyze("rupiréf")) == ["rupiréf speaker Speaker A"]
}

test "a speaker's analysis comes before a generated one, spelled as they wrote it" {
  var tables = example()
  tables.forms += "Zopira,sing,not you again past,C\n"
  expect labeled(lexicon_of(tables).analyze("zopira")) == ["Zopira speaker C", "zopira generated -"]
}

test "a speaker can give a form that the grammar can't generate" {
  var tables = example()
  tables.forms += "zuzub,sleep,i again past,C\npir,walk,you !tense,C\n"
  expect built(tables, "sleep", ["i", "again", "past"]) == ["zuzub speaker C"]
  expect built(tables, "walk", ["you"]) == ["pir speaker C"]
}
