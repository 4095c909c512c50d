// Compares the lookups with a slow model, on small random languages. The model follows README.md,
// calls none of the code, and analyzes a word by building every word of the language. With only two
// letters, pieces sound alike, and rules overlap and swallow whole pieces.
import random
import ./lexicon { Form }
import ./tables { Tables }

const slot_names: List<Text> = ["outer", "inner", "stem", "near", "far"]

// Each slot has two entries, such as near0 and near1. The class of stem0 is "odd".
const labels: List<Text> = ["odd", "stem1", "inner0", "near1", "far0", "outer", "near"]

data ModelShape { slot: Text, name: Text, form: Text, when: Text }

data ModelRule {
  left: Text,
  right: Text,
  becomes: Text,
  after: Text,
  before: Text,
  left_piece: Text,
  right_piece: Text,
}

// `steps` has a generated word's forms, and the number of each rule that applied.
data ModelForm { word: Text, names: List<Text>, speaker: Text?, steps: List<Text> = [] }

data Language {
  required: List<Text>,
  shapes: List<ModelShape> = [],
  rules: List<ModelRule> = [],
  given: List<ModelForm> = [],
}

fn sounds(edit rng: random.Rng, least: Int, most: Int) -> Text {
  var text = ""
  for _ in 0..least + rng.below(most - least + 1) { text += ["a", "é"][rng.below(2)] }
  text
}

fn label_or_blank(edit rng: random.Rng) -> Text {
  if rng.below(4) == 0 { labels[rng.below(labels.size)] } else { "" }
}

// Every choice of a stem and of at most one name for each other slot.
fn all_choices() -> List<List<Text>> {
  var choices: List<List<Text>> = [[]]
  for slot in slot_names {
    filled = choices.flat_map(names => [names + ["{slot}0"], names + ["{slot}1"]])
    choices = if slot == "stem" { filled } else { choices + filled }
  }

  choices
}

fn random_language(seed: u64) -> Language {
  var rng = random.new(seed)
  var language = Language { required: ["stem"] }
  for slot in slot_names {
    if rng.below(3) == 0 { language.required.push(slot) }
    for name in ["{slot}0", "{slot}1"] {
      condition = ["", "!"][rng.below(2)] + labels[rng.below(labels.size)]
      for when in [condition, ""].first_items(if rng.below(8) == 0 { 1 } else { 2 }) {
        form = sounds(edit rng, if slot == "stem" { 1 } else { 0 }, 3)
        language.shapes.push(ModelShape { slot, name, form, when })
      }
    }
  }

  for _ in 0..rng.below(7) {
    language.rules.push(ModelRule {
      left: sounds(edit rng, 0, 3),
      right: sounds(edit rng, 0, 2),
      becomes: sounds(edit rng, 0, 2),
      after: sounds(edit rng, 0, 1),
      before: sounds(edit rng, 0, 1),
      left_piece: label_or_blank(edit rng),
      right_piece: label_or_blank(edit rng),
    })
  }

  for names in all_choices() {
    for speaker in ["A", "B"] {
      if rng.below(12) > 0 { continue }
      var word = sounds(edit rng, 1, 5)
      if rng.below(2) == 0 and language.generate(names) is some(regular) and regular.word != "" {
        word = regular.word
      }

      language.given.push(ModelForm { word, names, speaker })
    }
  }

  language
}

fn stem_of(names: [Text]) -> Text { names.filter(name => name.starts_with("stem"))[0] }
fn meanings_of(names: [Text]) -> List<Text> { names.filter(name => not name.starts_with("stem")) }

fn Language.tables(self) -> Tables {
  var tables = Tables {
    slots: "slot,required\n",
    stems: "stem,form,when,gloss,classes\n",
    affixes: "slot,meaning,form,when,gloss\n",
    rules: "rule,left,right,becomes,after,before,left_piece,right_piece\n",
    forms: "word,stem,meanings,speaker\n",
  }

  for slot in slot_names {
    tables.slots += "{slot},{if @required.has(slot) { "yes" } else { "no" }}\n"
  }

  for shape in @shapes {
    cells = "{shape.name},{shape.form},{shape.when},gloss"
    match shape.name {
      "stem0" => tables.stems += "{cells},odd\n"
      "stem1" => tables.stems += "{cells}\n"
      else => tables.affixes += "{shape.slot},{cells}\n"
    }
  }

  for number, rule in @rules {
    tables.rules += "{number},{rule.left},{rule.right},{rule.becomes},"
    tables.rules += "{rule.after},{rule.before},{rule.left_piece},{rule.right_piece}\n"
  }

  for form in @given {
    meanings = meanings_of(form.names).join(" ")
    tables.forms += "{form.word},{stem_of(form.names)},{meanings},{form.speaker else ""}\n"
  }

  tables
}

// A blank label matches every name.
fn has_label(name: Str, label: Str) -> Bool {
  name.starts_with(label) or (name == "stem0" and label == "odd")
}

fn holds(when: Str, names: [Text]) -> Bool {
  names.any(name => has_label(name, when.trim_prefix("!"))) != when.starts_with("!")
}

fn Language.generate(self, names: [Text]) -> ModelForm? {
  if not @required.all(slot => holds(slot, names)) { return none }
  var word = "", previous = "", steps = List<Text>()
  for name in names {
    form = (try @shapes.first_where(shape => shape.name == name and holds(shape.when, names))).form
    steps.push(form)
    if form == "" { continue }
    matching = @rules.find_where(rule => {
      word != ""
        and word.ends_with(rule.after + rule.left)
        and form.starts_with(rule.right + rule.before)
        and has_label(previous, rule.left_piece)
        and has_label(name, rule.right_piece)
    })

    if matching is some(number) {
      rule = @rules[number]
      word = word[..word.size - rule.left.size] + rule.becomes + form[rule.right.size..]
      steps.push("{number}")
    } else {
      word += form
    }

    previous = name
  }

  ModelForm { word, names, speaker: none, steps }
}

fn Language.build(self, names: [Text]) -> List<ModelForm> {
  given = @given.filter(form => form.names == names)
  if given.is_empty() and @generate(names) is some(form) { [form] } else { given }
}

fn as_model(form: Form) -> ModelForm {
  expect (form.source is :speaker) == (form.speaker is not none)
  var steps = List<Text>()
  if form.source is :generated {
    for piece in form.pieces {
      steps.push(piece.form else "?")
      if piece.change is some(change) { steps.push(change.rule) }
    }
  }

  ModelForm {
    word: form.word,
    names: form.pieces.map(piece => piece.name),
    speaker: form.speaker,
    steps,
  }
}

fn compare_with_model(seed: u64) {
  language = random_language(seed)
  lexicon = language.tables().lexicon()
  var all_forms = List<ModelForm>(), words = Set<Text>()
  for names in all_choices() {
    expected = language.build(names)
    recipe = lexicon.grammar.recipe(stem_of(names), meanings_of(names))
    built = lexicon.build(recipe) catch :missing_meaning(_) | :no_form(_) { [] }
    expect built.map(as_model) == expected

    all_forms.extend(expected)
    for form in expected { words.add(form.word) }
    if language.generate(names) is some(regular) {
      words.extend([regular.word, regular.word + "a"])
    }
  }

  for word in words {
    expected = all_forms.filter(form => form.word == word)
    found = lexicon.analyze(word).map(as_model)
    expect found.size == expected.size and expected.all(form => found.has(form))
    expect found.map(form => form.speaker is none).is_sorted()
  }
}

test "both lookups agree with the model" (seed: u64) {
  set_time_limit(120s)
  compare_with_model(seed)
}
