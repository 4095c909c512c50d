import unicode
import ./example { example, grammar_of, with_defaults }

fn mistake_in(tables: Tables) -> Text {
  _ = grammar_of(tables) catch mistake { return "{mistake}" }
  "none"
}

fn slots_mistake(rows: Str) -> Text {
  mistake_in(Tables { ..example(), slots: "slot,required\n{rows}" })
}

fn stems_mistake(rows: Str) -> Text {
  mistake_in(Tables { ..example(), stems: "stem,form,gloss,classes,when\n{rows}" })
}

fn affixes_mistake(rows: Str) -> Text {
  mistake_in(Tables { ..example(), affixes: example().affixes + rows })
}

test "mistakes in the slots" {
  expect slots_mistake("person,yes") == `slots.csv: one slot has to be named "stem"`
  expect slots_mistake("stem,no") == "slots.csv, row 2: the stem is always required"
  expect slots_mistake("stem,maybe") == `slots.csv, row 2: "required" has to be yes or no`
  expect slots_mistake("stem,yes\nStem,yes") == `slots.csv, row 3: the slot "stem" is there twice`
}

fn default_mistake(slot: Str, cell: Str) -> Text { mistake_in(with_defaults([(slot, cell)])) }

test "mistakes in a default" {
  expect default_mistake("negation", "not")
    == "slots.csv, row 2: only a required slot can have a default"
  expect default_mistake("stem", "walk") == "slots.csv, row 4: the stem can't have a default"
  expect default_mistake("tense", each("present past", "past past", "past\u{a0}present"))
    == `slots.csv, row 6: "default" has to be just one meaning`
  expect default_mistake("tense", "!past").starts_with(`slots.csv, row 6: the name "!past" can't`)
}

test "a default has to be one of its own slot's meanings" {
  name = each("past", "soon", "walk", "person", "state", "i;you", "thèy")
  expect default_mistake("person", name)
    == "slots.csv, row 3: the default \"{name}\" isn't a meaning of the slot \"person\""
}

test "a default is matched like any other name" {
  cell = each("past", "PAST", " Past ", "pa\u{ad}st", "\u{200b} past")
  slots = grammar_of(with_defaults([("person", "i"), ("tense", cell)])).slots
  expect slots.map(slot => slot.default.map(at => slot.entries[at].name))
    == [none, "i", none, none, "past"]
}

test "a default that looks blank is no default, in any slot" {
  cell = (each("negation", "stem", "tense"), each("", " ", "\u{200b}"))
  expect grammar_of(with_defaults([cell])).slots == grammar_of(example()).slots
}

test "mistakes in the stems and affixes" {
  expect stems_mistake("walk,,walk") == `stems.csv, row 2: "form" is blank`
  expect stems_mistake("walk,pira,") == `stems.csv, row 2: "gloss" is blank`
  expect affixes_mistake("mood,may,po,may") == `affixes.csv, row 11: there's no slot named "mood"`
  expect affixes_mistake("stem,fly,po,fly") == "affixes.csv, row 11: stems go in stems.csv"
  expect affixes_mistake("tense,walk,po,walk")
    == `affixes.csv, row 11: the name "walk" is already used in the slot "stem"`
}

test "mistakes in an entry with several forms" {
  expect stems_mistake("eat,fe,eat,state,pst")
    == `stems.csv, row 2: "pst" isn't a stem, a meaning, a class or a slot`
  expect stems_mistake("eat,fe,eat,state,\neat,farn,,,past")
    == `stems.csv, row 3: an earlier row of "eat" is always used instead`
  expect stems_mistake("eat,fe,eat,state,past\neat,farn,,,!i past")
    == `stems.csv, row 3: an earlier row of "eat" is always used instead`
  expect stems_mistake("eat,farn,eat,state,past\neat,fe,dine")
    == `stems.csv, row 3: "gloss" differs from the first row of "eat"`
  expect stems_mistake("eat,farn,eat,,past\neat,fe,,state")
    == `stems.csv, row 3: "classes" differs from the first row of "eat"`
  expect stems_mistake("eat,farn,eat,state,past\neat,fe,eat,State") == "none"
  expect stems_mistake("eat,fe,eat,!state").contains("can't begin with !")
  expect stems_mistake("eat,farn,eat,state,past\neat,fe,eat,state") == "none"
}

fn rules_mistake(rows: Str) -> Text {
  mistake_in(Tables { ..example(), rules: "rule,left,right,becomes,right_piece\n{rows}" })
}

test "mistakes in the rules" {
  expect rules_mistake(",a,e,e") == `rules.csv, row 2: "rule" is blank`
  expect rules_mistake(`drop,"a, o",e,e`).starts_with(`rules.csv, row 2: write "a," without`)
  expect rules_mistake("drop,a,e,e i").starts_with(`rules.csv, row 2: write "e i" without`)
  expect rules_mistake("drop,a,e,e,pst").starts_with(`rules.csv, row 2: "pst" isn't a stem`)
}

test "a mistake is found in any of a rule's cells" {
  columns: List<Text> = ["left", "right", "after", "before", "left_piece", "right_piece"]
  column = each(columns)
  cells = columns.map(other => if other == column { "i a-" } else { "" })
  rules = "rule,becomes,{columns.join(",")}\ndrop,,{cells.join(",")}"
  problem = if column.ends_with("piece") { `"a-" isn't a stem` } else { `write "a-" without` }
  expect mistake_in(Tables { ..example(), rules }).starts_with("rules.csv, row 2: {problem}")
}

test "a label can't mean two things" {
  expect stems_mistake("sleep,zub,sleep,state\nstate,pof,declare")
    == `stems.csv, row 2: the class "state" has the name of a stem, a meaning or a slot`
  expect stems_mistake("tense,pof,tighten")
    == `stems.csv, row 2: "tense" is also the name of a slot`
  expect affixes_mistake("tense,tense,po,some time").ends_with("is also the name of a slot")

  affixes = example().affixes.replace("negation,not,", "negation,negation,")
  expect mistake_in(Tables { ..example(), affixes }) == "none"
}

test "a comma between classes is a mistake, and doesn't become part of a name" {
  expect stems_mistake("sleep,zub,sleep,state\nrest,fub,rest,\"state, slow\"")
    == `stems.csv, row 3: write "state," without commas or semicolons, and put spaces between classes`
}

table Separator | cell_text: Str {
  space         | " "
  tab           | "\t"
  line_break    | "\n"
  no_break      | "\u{a0}"
  comma         | ","
  semicolon     | ";"
}

type Separators = List<Separator> where it.size <= 3

// Each list in these tables has two items, with one of the gaps between them.
fn with_lists(gaps: [Text]) -> Tables {
  Tables {
    slots: example().slots,
    stems: "stem,form,gloss,classes,when\nrest,fub,rest,\"c{gaps[0]}d\",\"i{gaps[1]}past\"",
    affixes: "slot,meaning,form,gloss,classes\nperson,i,zo,I,\"e{gaps[2]}f\"\ntense,past,ef,past",
    rules: "rule,left,right,becomes,after,right_piece\nr,\"a{gaps[3]}o\",,,\"b{gaps[4]}z\","
      + "\"i{gaps[5]}past\"",
    forms: "",
  }
}

test "whatever is between a list's items, it's read as a space or else refused" (
  first: Separator,
  more: Separators,
) {
  var gaps = List<Text>.filled(6, " ")
  expected = grammar_of(with_lists(gaps))
  gap = ([first] + more).map(separator => copy separator.cell_text).join("")
  gaps[each(0..6)] = gap
  grammar = grammar_of(with_lists(gaps)) catch _ {
    expect gap.has(',') or gap.has(';') or gap.has('\n')
    return
  }

  expect not gap.has('\n')
  expect grammar.slots == expected.slots and grammar.rules == expected.rules
}

// Types a row's cells in some other way, apart from the gloss, which is shown as it is.
fn retyped(row: Str, ways: [u8]) -> Text {
  var cells = row.split(',').map(cell => copy cell)
  for at, way in ways.first_items(cells.size) {
    if cells[at] == "gloss" { continue }
    cells[at] = match way % 6 {
      0 => unicode.upper(cells[at])
      1 => unicode.nfd(cells[at])
      2 => cells[at].replace("'", "’")
      3 => cells[at].char_list().map(c => "{c}\u{ad}").join("")
      4 => "\u{200b} {cells[at]} \u{feff}"
      else => " " + cells[at].replace(" ", "  ")
    }
  }

  cells.join(",")
}

test "how a name or a sound was typed changes nothing, in any cell" (ways: [[u8; 6]; 5]) {
  rows: List<Text> = [
    "pérson,i',zó,gloss,sét' b,pást",
    "pérson,i',ár,gloss,sét' b,",
    "ténse,pást,'éf,gloss,,",
    "gloss,ó á,é,',sét' b,pást",
    "gloss,,,n,,",
  ]

  var grammars = List<Grammar>()
  for typed in [rows, List.filled_by(5, at => retyped(rows[at], ways[at]))] {
    grammars.push(grammar_of(Tables {
      slots: "slot,required\npérson,yes\nstem,yes\nténse,no",
      stems: "stem,form,gloss",
      affixes: "slot,meaning,form,gloss,classes,when\n" + typed[..3].join("\n"),
      rules: "rule,left,right,becomes,left_piece,right_piece\n" + typed[3..].join("\n"),
      forms: "",
    }))
  }

  expect grammars[0].slots == grammars[1].slots and grammars[0].rules == grammars[1].rules
}
