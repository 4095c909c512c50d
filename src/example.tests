// Invented vocabularies for other tests to use, starting with the one in example/.
import ./grammar { Grammar }
import ./lexicon { Lexicon }
import ./tables { Tables }

const slots: [u8] = embed "../example/slots.csv"
const stems: [u8] = embed "../example/stems.csv"
const affixes: [u8] = embed "../example/affixes.csv"
const rules: [u8] = embed "../example/rules.csv"
const forms: [u8] = embed "../example/forms.csv"

pub fn grammar_of(tables: Tables) -> Grammar { tables.parse_grammar().value }
pub fn lexicon_of(tables: Tables) -> Lexicon { tables.parse().value }

pub fn example() -> Tables {
  Tables {
    slots: slots.utf8_lossy(),
    stems: stems.utf8_lossy(),
    affixes: affixes.utf8_lossy(),
    rules: rules.utf8_lossy(),
    forms: forms.utf8_lossy(),
  }
}

// The example, with a `default` column that has these cells for these slots, and no others.
pub fn with_defaults(cells: [(Str, Str)]) -> Tables {
  var tables = Tables { ..example(), slots: "default,slot,required,notes\n" }
  for row in example().slots.lines()[1..] {
    tables.slots += "{cells.first_where(cell => row.starts_with("{cell.0},"))?.1 else ""},{row}\n"
  }

  tables
}

// The stem zub, and this many optional slots that can each add the same sounds.
pub fn alike_slots(count: Size, sounds: Str) -> Tables {
  Tables {
    slots: "slot,required\nstem,yes\n" + List.filled_by(count, n => "s{n},no\n").join(""),
    stems: "stem,form,gloss\nsleep,zub,sleep\n",
    affixes: "slot,meaning,form,gloss\n"
      + List.filled_by(count, n => "s{n},m{n},{sounds},g\n").join(""),
    rules: "rule,left,right,becomes\n",
    forms: "word,stem,meanings,speaker\n",
  }
}

// If any of 40 slots can add an a, this has 10^11 readings.
pub const costly_word: Text = "zub" + "a".repeat(20)
