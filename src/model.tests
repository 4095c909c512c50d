// Compares the replies with a slow model, on small random languages. The model follows README.md,
// calls none of the code, and analyzes a word by building every word of the language. With so few
// letters, pieces sound alike, and rules overlap and swallow whole pieces.
import json
import random
import unicode
import ./example { grammar_of, lexicon_of }
import ./grammar { Breakdown, Piece, Recipe }
import ./joining { Change }
import ./lexicon { Form, Lexicon, Source }
import ./protocol
import ./reply { ErrorCode, Page, Refusal }
import ./search
import ./tables { Tables }

const slot_names: List<Text> = ["outer", "inner", "stem", "near", "far"]

// Each slot has two entries, such as near0 and near1. The classes of stem0 are "rare" and "odd".
const labels: List<Text> = ["odd", "rare", "stem1", "inner0", "near1", "far0", "outer", "near"]

// An accent is part of its letter. Unicode has one character for é, none for v̀, and for ẹ́ it has
// one that takes in just the dot.
const alphabets: List<List<Text>> = [
  ["a", "\u{e9}"],
  ["v", "v\u{300}"],
  ["a", "v", "v\u{300}"],
  ["e", "\u{1eb9}", "\u{1eb9}\u{301}"],
]

// The rows of letters.csv, of which the first choice stands for having no table.
const letter_tables: List<List<(Text, Text)>> = [
  [],
  [("a", "")],
  [("v", "")],
  [("e", "a"), ("v", "aa")],
  [("a", "vev")],
]

// The model works on whole letters, so it can't part one from its accent.
type Letters = List<Text>

data ModelUsage { slot: Text, name: Text, sounds: Letters, when: List<Text> }

// A list with no choices is a blank cell.
data ModelRule {
  left: List<Letters>,
  right: List<Letters>,
  becomes: Letters,
  after: List<Letters>,
  before: List<Letters>,
  left_piece: List<Text>,
  right_piece: List<Text>,
}

// A row of forms.csv. `written` is how the speaker typed the word, and `split` is the `pieces`
// cell.
data ModelSpeakerForm {
  word: Text,
  written: Text,
  names: List<Text>,
  speaker: Text,
  split: List<Letters>?,
}

data Language {
  alphabet: Letters,
  required: List<Text>,
  usages: List<ModelUsage> = [],
  rules: List<ModelRule> = [],
  speaker_forms: List<ModelSpeakerForm> = [],
  letter_rows: List<(Text, Text)> = [],
  defaults: List<Text> = [],
}

fn Language.sounds(self, edit rng: random.Rng, least: Int, most: Int) -> Letters {
  List.filled_by(least + rng.below(most - least + 1), _ => @alphabet[rng.below(@alphabet.size)])
}

// A cell is blank half of the time, and otherwise has up to three choices.
fn choice_count(edit rng: random.Rng) -> Int { max(rng.below(6) - 2, 0) }

fn Language.sound_choices(self, edit rng: random.Rng, most: Int) -> List<Letters> {
  List.filled_by(choice_count(edit rng), _ => @sounds(edit rng, 1, most))
}

fn label_choices(edit rng: random.Rng) -> List<Text> {
  if rng.below(2) == 0 { return [] }
  List.filled_by(choice_count(edit rng), _ => labels[rng.below(labels.size)])
}

// Returns the `when` of each of an entry's rows. Most entries end with one that always holds.
fn random_whens(edit rng: random.Rng) -> List<List<Text>> {
  var whens = List<List<Text>>()
  for _ in 0..1 + rng.below(2) {
    when = List.filled_by(1 + rng.below(3), _ => {
      ["", "!"][rng.below(2)] + labels[rng.below(labels.size)]
    })

    // The tables may not have a row that an earlier one always hides.
    if not whens.any(earlier => earlier.all(condition => when.has(condition))) { whens.push(when) }
  }

  if rng.below(8) > 0 { whens.push([]) }
  whens
}

// Every choice of a stem and of at most one name for each other slot.
fn all_choices() -> List<List<Text>> {
  var choices: List<List<Text>> = [[]]
  for slot in slot_names {
    filled = choices.flat_map(names => [names + ["{slot}0"], names + ["{slot}1"]])
    choices = if slot == "stem" { filled } else { choices + filled }
  }

  choices
}

// Spells a word as some keyboard might.
fn typed(edit rng: random.Rng, word: Str) -> Text {
  match rng.below(3) {
    0 => unicode.upper(word)
    1 => unicode.nfd(word)
    else => word
  }
}

// The word may be irregular or regular, or have pieces that spell it with or without the rules.
fn Language.random_speaker_form(
  self,
  edit rng: random.Rng,
  names: [Text],
  speaker: Str,
) -> ModelSpeakerForm {
  parts = names.map(_ => @sounds(edit rng, 0, 2))
  kind = rng.below(4)
  word = match kind {
    0 => @sounds(edit rng, 1, 5).join("")
    1 => @generate(names)?.word else ""
    2 => @join(names, parts).word
    else => parts.map(part => part.join("")).join("")
  }

  split = if kind < 2 { none } else { some(parts) }
  ModelSpeakerForm { word, written: typed(edit rng, word), names, speaker, split }
}

fn random_language(seed: u64) -> Language {
  var rng = random.new(seed)
  var language = Language { alphabet: alphabets[rng.below(alphabets.size)], required: ["stem"] }
  for slot in slot_names {
    if rng.below(3) == 0 { language.required.push(slot) }
    for name in ["{slot}0", "{slot}1"] {
      for when in random_whens(edit rng) {
        sounds = language.sounds(edit rng, if slot == "stem" { 1 } else { 0 }, 3)
        language.usages.push(ModelUsage { slot, name, sounds, when })
      }
    }
  }

  for _ in 0..rng.below(7) {
    language.rules.push(ModelRule {
      left: language.sound_choices(edit rng, 3),
      right: language.sound_choices(edit rng, 2),
      becomes: language.sounds(edit rng, 0, 2),
      after: language.sound_choices(edit rng, 2),
      before: language.sound_choices(edit rng, 2),
      left_piece: label_choices(edit rng),
      right_piece: label_choices(edit rng),
    })
  }

  for names in all_choices() {
    for speaker in ["A", "B"] {
      if rng.below(12) > 0 { continue }
      speaker_form = language.random_speaker_form(edit rng, names, speaker)
      if speaker_form.word != "" { language.speaker_forms.push(speaker_form) }
    }
  }

  language.letter_rows = letter_tables[rng.below(letter_tables.size)]
  for slot in language.required {
    if slot != "stem" and rng.below(3) > 0 { language.defaults.push("{slot}{rng.below(2)}") }
  }

  language
}

fn stem_of(names: [Text]) -> Text { names.filter(name => name.starts_with("stem"))[0] }
fn meanings_of(names: [Text]) -> List<Text> { names.filter(name => not name.starts_with("stem")) }

fn cell(choices: [Letters]) -> Text { choices.map(choice => choice.join("")).join(" ") }

fn Language.tables(self) -> Tables {
  var tables = Tables {
    slots: "slot,required,default\n",
    stems: "stem,form,when,gloss,classes\n",
    affixes: "slot,meaning,form,when,gloss\n",
    rules: "rule,left,right,becomes,after,before,left_piece,right_piece\n",
    forms: "word,stem,meanings,speaker,pieces\n",
  }

  for slot in slot_names {
    default = @defaults.first_where(name => has_label(name, slot)) else ""
    tables.slots += "{slot},{if @required.has(slot) { "yes" } else { "no" }},{default}\n"
  }

  for usage in @usages {
    cells = "{usage.name},{usage.sounds.join("")},{usage.when.join(" ")},gloss of {usage.name}"
    match usage.name {
      "stem0" => tables.stems += "{cells},rare odd\n"
      "stem1" => tables.stems += "{cells}\n"
      else => tables.affixes += "{usage.slot},{cells}\n"
    }
  }

  for number, rule in @rules {
    tables.rules += "{number},{cell(rule.left)},{cell(rule.right)},{rule.becomes.join("")},"
    tables.rules += "{cell(rule.after)},{cell(rule.before)},"
    tables.rules += "{rule.left_piece.join(" ")},{rule.right_piece.join(" ")}\n"
  }

  for speaker_form in @speaker_forms {
    empty = slot_names.filter(slot => @required.has(slot) and not holds(slot, speaker_form.names))
    meanings = (empty.map(slot => "!{slot}") + meanings_of(speaker_form.names)).join(" ")
    pieces = (speaker_form.split else []).map(part => part.join("")).join("-")
    tables.forms += "{speaker_form.written},{stem_of(speaker_form.names)},{meanings},"
    tables.forms += "{speaker_form.speaker},{pieces}\n"
  }

  if not @letter_rows.is_empty() {
    tables.letters = "letter,plain\n" + @letter_rows.map(row => "{row.0},{row.1}\n").join("")
  }

  tables
}

fn has_label(name: Str, label: Str) -> Bool {
  name.starts_with(label) or (name == "stem0" and label is "odd" | "rare")
}

fn holds(condition: Str, names: [Text]) -> Bool {
  names.any(name => has_label(name, condition.trim_prefix("!"))) != condition.starts_with("!")
}

fn passes(choices: [Text], name: Str) -> Bool {
  choices.is_empty() or choices.any(label => has_label(name, label))
}

fn or_blank(choices: [Letters]) -> List<Letters> {
  if choices.is_empty() { [[]] } else { choices }
}

// Returns the first choices for `left` and `right` that the word and the piece have where they
// meet.
fn ModelRule.sides(self, word: Letters, sounds: Letters) -> (Letters, Letters)? {
  left = try or_blank(@left).first_where(left => {
    or_blank(@after).any(after => word.last_items(after.size + left.size) == after + left)
  })

  right = try or_blank(@right).first_where(right => {
    or_blank(@before).any(before => sounds.first_items(right.size + before.size) == right + before)
  })

  (copy left, copy right)
}

fn piece(name: Str, sounds: Text?, change: Change? = none) -> Piece {
  Piece { slot: name[..name.size - 1], name, gloss: "gloss of {name}", sounds, change }
}

fn Language.join(self, names: [Text], parts: [Letters]) -> Breakdown {
  var word: Letters = [], previous = "", pieces = List<Piece>()
  for at, name in names {
    sounds = parts[at]
    matching = @rules.find_where(rule => {
      not word.is_empty()
        and not sounds.is_empty()
        and rule.sides(word, sounds) is not none
        and passes(rule.left_piece, previous)
        and passes(rule.right_piece, name)
    })

    if matching is some(number) and @rules[number].sides(word, sounds) is some((left, right)) {
      becomes = @rules[number].becomes
      word = word[..word.size - left.size] + becomes + sounds[right.size..]
      pieces.push(piece(name, sounds.join(""), Change {
        rule: "{number}",
        left: left.join(""),
        right: right.join(""),
        becomes: becomes.join(""),
      }))
    } else {
      word += sounds
      pieces.push(piece(name, sounds.join("")))
    }

    if not sounds.is_empty() { previous = name }
  }

  Breakdown { word: word.join(""), pieces }
}

fn Language.generate(self, names: [Text]) -> Breakdown? {
  if not @required.all(slot => holds(slot, names)) { return none }
  var parts = List<Letters>()
  for name in names {
    usage = try @usages.first_where(usage => {
      usage.name == name and usage.when.all(condition => holds(condition, names))
    })

    parts.push(usage.sounds)
  }

  @join(names, parts)
}

fn Language.pieces_of(self, speaker_form: ModelSpeakerForm) -> List<Piece> {
  made = if speaker_form.split is some(parts) {
    @join(speaker_form.names, parts)
  } else {
    @generate(speaker_form.names)
  }

  if made is some(breakdown) and breakdown.word == speaker_form.word { return breakdown.pieces }
  List.filled_by(speaker_form.names.size, at => {
    piece(speaker_form.names[at], speaker_form.split.map(parts => parts[at].join("")))
  })
}

fn Language.who_split(self, speaker_form: ModelSpeakerForm) -> Source? {
  if speaker_form.split is not none { return :speaker }
  if @generate(speaker_form.names)?.word == speaker_form.word { :generated } else { none }
}

fn Language.form_of(self, speaker_form: ModelSpeakerForm) -> Form {
  Form {
    word: speaker_form.written,
    source: :speaker,
    speaker: speaker_form.speaker,
    pieces_source: @who_split(speaker_form),
    pieces: @pieces_of(speaker_form),
  }
}

fn Language.build(self, names: [Text]) -> List<Form> {
  speaker_forms = @speaker_forms.filter(each => each.names == names)
  if speaker_forms.is_empty() and @generate(names) is some(made) {
    return [Form { word: made.word, source: :generated, speaker: none, pieces: made.pieces }]
  }

  speaker_forms.map(each => @form_of(each))
}

// What a request to build these names stands for.
fn Language.meant(self, names: [Text]) -> List<Text> {
  if @speaker_forms.any(each => each.names == names) { return names }
  slot_names.flat_map(slot => {
    (if holds(slot, names) { names } else { @defaults[..] }).filter(name => has_label(name, slot))
  })
}

fn Language.plain(self, word: Str) -> Text {
  var plain = word.replace("\u{e1}", "a").replace("\u{e9}", "e").replace("\u{1eb9}", "e")
  for mark in ["\u{300}", "\u{301}"] { plain = plain.replace(mark, "") }
  for (letter, replacement) in @letter_rows { plain = plain.replace(letter, replacement) }
  plain
}

// Why there's no word for these names.
fn Language.refusal(self, names: [Text]) -> (ErrorCode, Text) {
  empty = slot_names.first_where(slot => @required.has(slot) and not holds(slot, names))
  if empty is some(slot) { return (:missing_meaning, slot) }
  formless = names.filter(name => {
    not @usages.any(usage => usage.name == name and usage.when.all(each => holds(each, names)))
  })

  (:no_form, formless[0])
}

// Asks for page after page, as a device would.
fn results(lexicon: Lexicon, question: Str) -> List<Form> {
  var forms = List<Form>()
  loop {
    request = "\{{question},\"skip\":{forms.size},\"max_bytes\":4000}"
    sent = protocol.answer(lexicon, request) else "no reply"
    expect sent.size <= 4000
    page = json.decode<Page>(sent)
    forms.extend(page.results)
    expect forms.size + page.omitted == page.total and page.incomplete is none
    if page.omitted == 0 { return forms }
    expect not page.results.is_empty()
  }
}

fn compare_with_model(seed: u64) {
  language = random_language(seed)
  lexicon = lexicon_of(language.tables())
  var rng = random.new(seed), generated = List<Form>()
  var words = Set.of(language.speaker_forms.map(each => each.word))
  for names in all_choices() {
    var meanings = meanings_of(names)
    rng.shuffle(edit meanings)
    question = `"build":"` + stem_of(names) + `","meanings":` + json.encode(meanings)
    built = language.build(language.meant(names))
    if built.is_empty() {
      (error, name) = language.refusal(language.meant(names))
      refusal = json.decode<Refusal>(protocol.answer(lexicon, "\{{question}}") else "no reply")
      expect refusal.error == error
      expect refusal.message is some(message) and message.contains("\"{name}\"")
    } else {
      expect results(lexicon, question) == built
    }

    generated.extend(language.build(names).filter(form => form.source is :generated))
    if language.generate(names) is some(regular) {
      words.extend([regular.word, regular.word + language.alphabet[0]])
    }
  }

  for word in words {
    found = results(lexicon, `"analyze":` + json.encode(typed(edit rng, word)))
    speaker_forms =
      language.speaker_forms.filter(each => each.word == word).map(each => language.form_of(each))
    expect found.first_items(speaker_forms.size) == speaker_forms

    expected = generated.filter(form => form.word == word)
    others = found[speaker_forms.size..]
    expect others.size == expected.size and expected.all(form => others.has(form))
    expect others.map(form => form.pieces.size).is_sorted()
  }
}

test "both lookups agree with the model" (seed: u64) {
  set_time_limit(120s)
  compare_with_model(seed)
}

// Spells a word as a learner might, who doesn't know all its marks.
fn Language.misspelled(self, edit rng: random.Rng, word: Str) -> Text {
  match rng.below(4) {
    0 => word
    1 => @plain(word)
    2 => word.replace("v\u{300}", "v").replace("a", "\u{e1}")
    else => @sounds(edit rng, 0, 1).join("") + word
  }
}

// Half of the time, a learner knows a few of these names.
fn known_names(edit rng: random.Rng, names: [Text]) -> List<Text> {
  if rng.below(2) == 0 { [] } else { names.filter(_ => rng.below(3) == 0) }
}

fn narrowing_fields(known: [Text]) -> Text {
  stem = if holds("stem", known) { `,"stem":` + json.encode(stem_of(known)) } else { "" }
  stem + `,"meanings":` + json.encode(meanings_of(known))
}

fn rank(form: Form) -> (Bool, Bool, Int) {
  is_generated = form.source is :generated
  (is_generated, form.spelling != :exact, if is_generated { form.pieces.size } else { 0 })
}

fn compare_finding_with_model(seed: u64) {
  language = random_language(seed)
  lexicon = lexicon_of(language.tables())
  var rng = random.new(seed), words = Set<Text>()
  var built = language.speaker_forms.map(each => (each.word, language.form_of(each)))
  choices = all_choices()
  for names in choices {
    regular = language.generate(names) else continue
    words.add(regular.word)
    generated = language.build(names).filter(form => form.source is :generated)
    built.append(generated.map(form => (form.word, form)))
  }

  words.extend(language.speaker_forms.map(each => each.word))
  by_plain = built.group_by(((word, _)) => language.plain(word))
  for word in words {
    sent = language.misspelled(edit rng, word)
    known = known_names(edit rng, choices[rng.below(choices.size)])
    found =
      results(lexicon, `"find":` + json.encode(typed(edit rng, sent)) + narrowing_fields(known))
    expected = (by_plain.get(language.plain(sent)) else [])
      .filter(((_, form)) => known.all(name => form.pieces.any(each => each.name == name)))
      .map(((spelled, form)) => Form {
        ..form,
        spelling: if spelled == sent { :exact } else { :loose },
      })
      .sorted_by(rank)

    // Generated forms of the same rank may be in any order.
    expect found.map(rank) == expected.map(rank)
    expect expected.all(form => found.has(form))
    expect found.filter(form => form.source is :speaker)
      == expected.filter(form => form.source is :speaker)
  }
}

test "finding agrees with the model" (seed: u64) {
  set_time_limit(120s)
  compare_finding_with_model(seed)
}

// Each wrong guess multiplies with those in the other slots, until a plain word is too complex.
test "the search offers no recipe that a `when` rules out" (seed: u64) {
  set_time_limit(120s)
  var language = random_language(seed)
  language.speaker_forms = []
  for edit rule in language.rules { rule.left_piece = [] }  // The search doesn't check these.

  grammar = grammar_of(language.tables())
  index = search.Index(grammar)
  var recipes = Map<Text, Set<Recipe>>()
  for names in all_choices() {
    made = language.generate(names) else continue
    recipes.get_or_insert(made.word, Set()).add(grammar.recipe(stem_of(names), meanings_of(names)))
  }

  for word, expected in recipes { expect index.candidates(grammar, word) == expected }
}

test "the loose search offers just the recipes that have a plain spelling" (seed: u64) {
  set_time_limit(120s)
  var language = random_language(seed)

  // Not every wrong guess at these is caught.
  for edit rule in language.rules { rule.left_piece = [] }

  tables = language.tables()
  grammar = grammar_of(tables)
  letters = tables.forgiven_letters()
  index = search.LooseIndex(search.Index(grammar), letters)
  var recipes = Map<Text, Set<Recipe>>()
  for names in all_choices() {
    made = language.generate(names) else continue
    recipes.get_or_insert(language.plain(made.word), Set())
      .add(grammar.recipe(stem_of(names), meanings_of(names)))
  }

  for plain, expected in recipes {
    expect index.candidates(grammar, letters, grammar.narrowing(none, []), plain) == expected
  }
}
