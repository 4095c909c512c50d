// Compares the lookups with a slow model, on small random languages. The model follows README.md,
// calls none of the code, and analyzes a word by building every word of the language. With so few
// letters, pieces sound alike, and rules overlap and swallow whole pieces.
import random
import ./lexicon { Form }
import ./tables { Tables }

const slot_names: List<Text> = ["outer", "inner", "stem", "near", "far"]

// Each slot has two entries, such as near0 and near1. The class of stem0 is "odd".
const labels: List<Text> = ["odd", "stem1", "inner0", "near1", "far0", "outer", "near"]

// An accent is part of its letter. Unicode has one character for é, none for v̀, and for ẹ́ it has
// one that takes in just the dot.
const alphabets: List<List<Text>> = [
  ["a", "\u{e9}"],
  ["v", "v\u{300}"],
  ["a", "v", "v\u{300}"],
  ["e", "\u{1eb9}", "\u{1eb9}\u{301}"],
]

// The model works on whole letters, so it can't part one from its accent.
type Letters = List<Text>

data ModelShape { slot: Text, name: Text, form: Letters, when: List<Text> }

// A list with no choices is a blank cell.
data ModelRule {
  left: List<Letters>,
  right: List<Letters>,
  becomes: Letters,
  after: List<Letters>,
  before: List<Letters>,
  left_piece: List<Text>,
  right_piece: List<Text>,
}

// `steps` has a generated word's forms, and the number of each rule that applied.
data ModelForm { word: Text, names: List<Text>, speaker: Text?, steps: List<Text> = [] }

data Language {
  alphabet: Letters,
  required: List<Text>,
  shapes: List<ModelShape> = [],
  rules: List<ModelRule> = [],
  given: List<ModelForm> = [],
}

fn Language.sounds(self, edit rng: random.Rng, least: Int, most: Int) -> Letters {
  List.filled_by(least + rng.below(most - least + 1), _ => @alphabet[rng.below(@alphabet.size)])
}

// A cell is blank half of the time, and otherwise has up to three choices.
fn choice_count(edit rng: random.Rng) -> Int { max(rng.below(6) - 2, 0) }

fn Language.sound_choices(self, edit rng: random.Rng, most: Int) -> List<Letters> {
  List.filled_by(choice_count(edit rng), _ => @sounds(edit rng, 1, most))
}

fn label_choices(edit rng: random.Rng) -> List<Text> {
  if rng.below(2) == 0 { return [] }
  List.filled_by(choice_count(edit rng), _ => labels[rng.below(labels.size)])
}

// Returns the `when` of each of an entry's rows. Most entries end with one that always holds.
fn random_whens(edit rng: random.Rng) -> List<List<Text>> {
  var whens = List<List<Text>>()
  for _ in 0..1 + rng.below(2) {
    when = List.filled_by(1 + rng.below(3), _ => {
      ["", "!"][rng.below(2)] + labels[rng.below(labels.size)]
    })

    // The tables may not have a row that an earlier one always hides.
    if not whens.any(earlier => earlier.all(condition => when.has(condition))) { whens.push(when) }
  }

  if rng.below(8) > 0 { whens.push([]) }
  whens
}

// Every choice of a stem and of at most one name for each other slot.
fn all_choices() -> List<List<Text>> {
  var choices: List<List<Text>> = [[]]
  for slot in slot_names {
    filled = choices.flat_map(names => [names + ["{slot}0"], names + ["{slot}1"]])
    choices = if slot == "stem" { filled } else { choices + filled }
  }

  choices
}

fn random_language(seed: u64) -> Language {
  var rng = random.new(seed)
  var language = Language { alphabet: alphabets[rng.below(alphabets.size)], required: ["stem"] }
  for slot in slot_names {
    if rng.below(3) == 0 { language.required.push(slot) }
    for name in ["{slot}0", "{slot}1"] {
      for when in random_whens(edit rng) {
        form = language.sounds(edit rng, if slot == "stem" { 1 } else { 0 }, 3)
        language.shapes.push(ModelShape { slot, name, form, when })
      }
    }
  }

  for _ in 0..rng.below(7) {
    language.rules.push(ModelRule {
      left: language.sound_choices(edit rng, 3),
      right: language.sound_choices(edit rng, 2),
      becomes: language.sounds(edit rng, 0, 2),
      after: language.sound_choices(edit rng, 2),
      before: language.sound_choices(edit rng, 2),
      left_piece: label_choices(edit rng),
      right_piece: label_choices(edit rng),
    })
  }

  for names in all_choices() {
    for speaker in ["A", "B"] {
      if rng.below(12) > 0 { continue }
      var word = language.sounds(edit rng, 1, 5).join("")
      if rng.below(2) == 0 and language.generate(names) is some(regular) and regular.word != "" {
        word = regular.word
      }

      language.given.push(ModelForm { word, names, speaker })
    }
  }

  language
}

fn stem_of(names: [Text]) -> Text { names.filter(name => name.starts_with("stem"))[0] }
fn meanings_of(names: [Text]) -> List<Text> { names.filter(name => not name.starts_with("stem")) }

fn cell(choices: [Letters]) -> Text { choices.map(choice => choice.join("")).join(" ") }

fn Language.tables(self) -> Tables {
  var tables = Tables {
    slots: "slot,required\n",
    stems: "stem,form,when,gloss,classes\n",
    affixes: "slot,meaning,form,when,gloss\n",
    rules: "rule,left,right,becomes,after,before,left_piece,right_piece\n",
    forms: "word,stem,meanings,speaker\n",
  }

  for slot in slot_names {
    tables.slots += "{slot},{if @required.has(slot) { "yes" } else { "no" }}\n"
  }

  for shape in @shapes {
    cells = "{shape.name},{shape.form.join("")},{shape.when.join(" ")},gloss"
    match shape.name {
      "stem0" => tables.stems += "{cells},odd\n"
      "stem1" => tables.stems += "{cells}\n"
      else => tables.affixes += "{shape.slot},{cells}\n"
    }
  }

  for number, rule in @rules {
    tables.rules += "{number},{cell(rule.left)},{cell(rule.right)},{rule.becomes.join("")},"
    tables.rules += "{cell(rule.after)},{cell(rule.before)},"
    tables.rules += "{rule.left_piece.join(" ")},{rule.right_piece.join(" ")}\n"
  }

  for form in @given {
    meanings = meanings_of(form.names).join(" ")
    tables.forms += "{form.word},{stem_of(form.names)},{meanings},{form.speaker else ""}\n"
  }

  tables
}

fn has_label(name: Str, label: Str) -> Bool {
  name.starts_with(label) or (name == "stem0" and label == "odd")
}

fn holds(condition: Str, names: [Text]) -> Bool {
  names.any(name => has_label(name, condition.trim_prefix("!"))) != condition.starts_with("!")
}

fn passes(choices: [Text], name: Str) -> Bool {
  choices.is_empty() or choices.any(label => has_label(name, label))
}

fn or_blank(choices: [Letters]) -> List<Letters> {
  if choices.is_empty() { [[]] } else { choices }
}

// Returns the first choices for `left` and `right` that the word and the form have where they meet.
fn ModelRule.sides(self, word: Letters, form: Letters) -> (Letters, Letters)? {
  left = try or_blank(@left).first_where(left => {
    or_blank(@after).any(after => word.last_items(after.size + left.size) == after + left)
  })

  right = try or_blank(@right).first_where(right => {
    or_blank(@before).any(before => form.first_items(right.size + before.size) == right + before)
  })

  (copy left, copy right)
}

fn Language.generate(self, names: [Text]) -> ModelForm? {
  if not @required.all(slot => holds(slot, names)) { return none }
  var word: Letters = [], previous = "", steps = List<Text>()
  for name in names {
    form = (try @shapes.first_where(shape => {
      shape.name == name and shape.when.all(condition => holds(condition, names))
    })).form

    steps.push(form.join(""))
    if form.is_empty() { continue }
    matching = @rules.find_where(rule => {
      not word.is_empty()
        and rule.sides(word, form) is not none
        and passes(rule.left_piece, previous)
        and passes(rule.right_piece, name)
    })

    if matching is some(number) and @rules[number].sides(word, form) is some((left, right)) {
      word = word[..word.size - left.size] + @rules[number].becomes + form[right.size..]
      steps.push("{number}")
    } else {
      word += form
    }

    previous = name
  }

  ModelForm { word: word.join(""), names, speaker: none, steps }
}

fn Language.build(self, names: [Text]) -> List<ModelForm> {
  given = @given.filter(form => form.names == names)
  if given.is_empty() and @generate(names) is some(form) { [form] } else { given }
}

fn as_model(form: Form) -> ModelForm {
  expect (form.source is :speaker) == (form.speaker is not none)
  var steps = List<Text>()
  if form.source is :generated {
    for piece in form.pieces {
      steps.push(piece.form else "?")
      if piece.change is some(change) { steps.push(change.rule) }
    }
  }

  ModelForm {
    word: form.word,
    names: form.pieces.map(piece => piece.name),
    speaker: form.speaker,
    steps,
  }
}

fn compare_with_model(seed: u64) {
  language = random_language(seed)
  lexicon = language.tables().lexicon()
  var all_forms = List<ModelForm>(), words = Set<Text>()
  for names in all_choices() {
    expected = language.build(names)
    recipe = lexicon.grammar.recipe(stem_of(names), meanings_of(names))
    built = lexicon.build(recipe) catch :missing_meaning(_) | :no_form(_) { [] }
    expect built.map(as_model) == expected

    all_forms.extend(expected)
    for form in expected { words.add(form.word) }
    if language.generate(names) is some(regular) {
      words.extend([regular.word, regular.word + language.alphabet[0]])
    }
  }

  for word in words {
    expected = all_forms.filter(form => form.word == word)
    found = lexicon.analyze(word).map(as_model)
    expect found.size == expected.size and expected.all(form => found.has(form))

    // Speakers' forms come first, and then the generated ones with the fewest pieces.
    expect found.map(form => if form.speaker is none { form.names.size } else { 0 }).is_sorted()
  }
}

test "both lookups agree with the model" (seed: u64) {
  set_time_limit(120s)
  compare_with_model(seed)
}
