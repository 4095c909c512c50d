// Reads the tables that a language program keeps as CSV files, and refuses any with a mistake.
import io
import ./speaker_forms
import ./grammar { Condition, Entry, Grammar, Usage, Slot, stem_slot }
import ./joining { Change, Rule }
import ./letters { Letters }
import ./lexicon { Lexicon }
import ./sheet { Layout, Mistake, Row }

const slots_layout: Layout = Layout {
  file: "slots.csv",
  columns: ["slot", "required"],
  optional_columns: ["default"],
}

const stems_layout: Layout = Layout {
  file: "stems.csv",
  columns: ["stem", "form", "gloss"],
  optional_columns: ["classes", "when"],
}

const affixes_layout: Layout = Layout {
  file: "affixes.csv",
  columns: ["slot", "meaning", "form", "gloss"],
  optional_columns: ["classes", "when"],
}

const rules_layout: Layout = Layout {
  file: "rules.csv",
  columns: ["rule", "left", "right", "becomes"],
  optional_columns: ["after", "before", "left_piece", "right_piece"],
}

const forms_layout: Layout = Layout {
  file: "forms.csv",
  columns: ["word", "stem", "meanings", "speaker"],
  optional_columns: ["pieces"],
}

const letters_layout: Layout = Layout { file: "letters.csv", columns: ["letter", "plain"] }

// The text of each table.
pub data Tables {
  slots: Text,
  stems: Text,
  affixes: Text,
  rules: Text,
  forms: Text,
  letters: Text? = none,
}

fn read_table(folder: Path, layout: Layout) -> Text {
  io.read_text("{folder}/{layout.file}") catch e {
    fail Mistake { place: layout.file, problem: "{e}" }
  }
}

fn read_optional_table(folder: Path, layout: Layout) -> Text? {
  some(io.read_text("{folder}/{layout.file}")) catch e {
    if e.reason is :missing { return none }
    fail Mistake { place: layout.file, problem: "{e}" }
  }
}

pub fn read_folder(folder: Path) -> Tables {
  Tables {
    slots: read_table(folder, slots_layout),
    stems: read_table(folder, stems_layout),
    affixes: read_table(folder, affixes_layout),
    rules: read_table(folder, rules_layout),
    forms: read_table(folder, forms_layout),
    letters: read_optional_table(folder, letters_layout),
  }
}

// A row of slots.csv. Its default can only be read once the slot's entries are known.
data SlotRow { name: Text, is_required: Bool, row: Row }

// Returns the rows by name and in order.
fn parse_slot_rows(text: Str) -> Map<Text, SlotRow> {
  var slots = Map<Text, SlotRow>()
  for row in slots_layout.rows(text) {
    name = row.name("slot")
    if slots.has(name) { fail row.mistake("the slot \"{name}\" is there twice") }
    is_required = match row.name("required") {
      "yes" => true
      "no" => false
      else => fail row.mistake("\"required\" has to be yes or no")
    }

    if name == stem_slot and not is_required { fail row.mistake("the stem is always required") }
    slots[name] = SlotRow { name, is_required, row }
  }

  if not slots.has(stem_slot) {
    fail Mistake { place: slots_layout.file, problem: "one slot has to be named \"{stem_slot}\"" }
  }

  slots
}

// A row of stems.csv or of affixes.csv.
data EntryRow { slot: Text, name: Text, row: Row }

fn Tables.entry_rows(self) -> List<EntryRow> {
  var rows = List<EntryRow>()
  for row in stems_layout.rows(@stems) {
    _ = row.required_text("form")  // Only an affix may be silent.
    rows.push(EntryRow { slot: stem_slot, name: row.name("stem"), row })
  }

  for row in affixes_layout.rows(@affixes) {
    slot = row.name("slot")
    if slot == stem_slot { fail row.mistake("stems go in {stems_layout.file}") }
    rows.push(EntryRow { slot, name: row.name("meaning"), row })
  }

  rows
}

fn EntryRow.labels(self) -> List<Text> { [@name, @slot] + @row.classes() }

// A label must mean one thing, or a stem named "state" would take the affixes of the class "state".
// An affix may have its slot's name only if it's alone there.
fn check_labels_differ(rows: [EntryRow], slot_names: [Text]) {
  names = Set.of(rows.map(each => each.name) + slot_names)
  for each in rows {
    if each.row.classes().first_where(class => names.has(class)) is some(class) {
      fail each.row.mistake("the class \"{class}\" has the name of a stem, a meaning or a slot")
    }

    if slot_names.has(each.name)
        and rows.any(other => (other.slot == each.name) != (other.name == each.name)) {
      fail each.row.mistake("\"{each.name}\" is also the name of a slot")
    }
  }
}

// A misspelled label would silently never match.
fn check_label(row: Row, label: Str, known_labels: Set<Text>) {
  if not known_labels.has(label) {
    fail row.mistake("\"{label}\" isn't a stem, a meaning, a class or a slot")
  }
}

fn parse_conditions(row: Row, known_labels: Set<Text>) -> List<Condition> {
  row.list("when").map(word => {
    label = word.trim_prefix("!")
    check_label(row, label, known_labels)
    Condition { label, is_present: not word.starts_with("!") }
  })
}

// An entry's later rows only add usages. They may repeat its gloss and classes, or leave them
// blank.
fn EntryRow.check_continues(self, first: EntryRow) {
  if @slot != first.slot {
    fail @row.mistake("the name \"{@name}\" is already used in the slot \"{first.slot}\"")
  }

  if @row.text("gloss") != "" and @row.text("gloss") != first.row.text("gloss") {
    fail @row.mistake("\"gloss\" differs from the first row of \"{@name}\"")
  }

  classes = @row.classes()
  if not classes.is_empty() and Set.of(classes) != Set.of(first.row.classes()) {
    fail @row.mistake("\"classes\" differs from the first row of \"{@name}\"")
  }
}

fn parse_entry(rows: [EntryRow], known_labels: Set<Text>) -> Entry {
  first = rows[0]
  var positions = Map<Text, Size>(), usages = List<Usage>()
  for entry_row in rows {
    entry_row.check_continues(first)
    conditions = parse_conditions(entry_row.row, known_labels)
    sounds = entry_row.row.sounds("form")
    usage = Usage { allomorph_at: positions.get_or_insert(sounds, positions.size), conditions }
    if usages.any(earlier => earlier.conditions.all(each => usage.conditions.has(each))) {
      fail entry_row.row.mistake("an earlier row of \"{first.name}\" is always used instead")
    }

    usages.push(usage)
  }

  gloss = first.row.required_text("gloss")
  Entry { name: first.name, gloss, labels: first.labels(), allomorphs: positions.keys(), usages }
}

// Returns the entries by their slot's name.
fn parse_entries(
  entry_rows: [EntryRow],
  slot_rows: Map<Text, SlotRow>,
  known_labels: Set<Text>,
) -> Map<Text, List<Entry>> {
  var entries = Map<Text, List<Entry>>()
  for _, rows in entry_rows.group_by(row => row.name) {
    first = rows[0]
    if not slot_rows.has(first.slot) {
      fail first.row.mistake("there's no slot named \"{first.slot}\"")
    }

    entries.get_or_insert(first.slot, []).push(parse_entry(rows, known_labels))
  }

  entries
}

fn SlotRow.parse_default(self, entries: [Entry]) -> Size? {
  if @row.text("default") == "" { return none }
  if @name == stem_slot { fail @row.mistake("the stem can't have a default") }
  if not @is_required { fail @row.mistake("only a required slot can have a default") }
  [meaning] = @row.names("default") else fail @row.mistake("\"default\" has to be just one meaning")
  at = entries.find_where(entry => entry.name == meaning)
    else fail @row.mistake("the default \"{meaning}\" isn't a meaning of the slot \"{@name}\"")
  at
}

fn SlotRow.parse_slot(self, take entries: List<Entry>) -> Slot {
  default = @parse_default(entries)
  Slot { name: @name, is_required: @is_required, entries, default }
}

fn parse_labels(row: Row, column: Str, known_labels: Set<Text>) -> List<Text> {
  labels = row.list(column)
  for label in labels { check_label(row, label, known_labels) }
  labels
}

// A blank side of a rule replaces no sounds.
fn parse_side(row: Row, column: Str) -> List<Text> {
  if row.text(column) == "" { [""] } else { row.sound_list(column) }
}

// A row that lists several sounds on a side stands for a rule for each.
fn parse_rules(text: Str, known_labels: Set<Text>) -> List<Rule> {
  var rules = List<Rule>()
  for row in rules_layout.rows(text) {
    name = row.required_text("rule")
    for left in parse_side(row, "left") {
      for right in parse_side(row, "right") {
        rules.push(Rule {
          change: Change { rule: name, left, right, becomes: row.sounds("becomes") },
          after: row.sound_list("after"),
          before: row.sound_list("before"),
          left_labels: parse_labels(row, "left_piece", known_labels),
          right_labels: parse_labels(row, "right_piece", known_labels),
        })
      }
    }
  }

  rules
}

// The labels that some `when`, `left_piece` or `right_piece` names.
fn named_labels(grammar: Grammar) -> Set<Text> {
  var labels = Set.of(grammar.rules.flat_map(rule => rule.left_labels + rule.right_labels))
  for slot in grammar.slots {
    for entry in slot.entries {
      for usage in entry.usages {
        for condition in usage.conditions { labels.add(condition.label) }
      }
    }
  }

  labels
}

// A class that nothing names may be misspelled, or may be kept for later, so it isn't refused. This
// reports each one's first row.
fn unused_classes(entry_rows: [EntryRow], named: Set<Text>) -> List<Mistake> {
  var unused = Map<Text, Mistake>()
  for each in entry_rows {
    for class in each.row.classes() {
      if named.has(class) or unused.has(class) { continue }
      unused[class] =
        each.row.mistake("no when, left_piece or right_piece names the class \"{class}\"")
    }
  }

  unused.values()
}

// What was read from the tables, with warnings of what may be mistakes in them.
pub data Parsed<T> { value: T, warnings: List<Mistake> }

pub fn Tables.parse_grammar(self) -> Parsed<Grammar> {
  slot_rows = parse_slot_rows(@slots)
  slot_names = slot_rows.keys()
  entry_rows = @entry_rows()
  check_labels_differ(entry_rows, slot_names)
  known_labels = Set.of(slot_names + entry_rows.flat_map(row => row.labels()))
  var entries = parse_entries(entry_rows, slot_rows, known_labels)
  slots = slot_rows.map((name, row) => row.parse_slot(entries.swap_remove(name) else []))
  grammar = Grammar(slots, parse_rules(@rules, known_labels))
  warnings = unused_classes(entry_rows, named_labels(grammar))
  Parsed { value: grammar, warnings }
}

pub fn Tables.forgiven_letters(self) -> Letters {
  letters.parse(letters_layout.rows(@letters else return Letters()))
}

pub fn Tables.parse(self) -> Parsed<Lexicon> {
  // The speakers' forms are just the rows of their table, in order.
  claim if succeeds and forms_layout.rows(@forms) returns rows {
    result.value.speaker_forms.size == rows.size and every at, row in rows {
      speaker_forms.is_from_row(result.value.speaker_forms[at], row, result.value.grammar)
    }
  }

  Parsed { value: grammar, warnings } = take @parse_grammar()
  forms = speaker_forms.parse(forms_layout.rows(@forms), grammar)
  Parsed { value: Lexicon(grammar, forms, @forgiven_letters()), warnings }
}
