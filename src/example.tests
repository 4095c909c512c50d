// The invented vocabulary in example/, for other tests to use.
import ./tables { Tables }

const slots: [u8] = embed "../example/slots.csv"
const stems: [u8] = embed "../example/stems.csv"
const affixes: [u8] = embed "../example/affixes.csv"
const rules: [u8] = embed "../example/rules.csv"
const forms: [u8] = embed "../example/forms.csv"

pub fn example() -> Tables {
  Tables {
    slots: slots.utf8_lossy(),
    stems: stems.utf8_lossy(),
    affixes: affixes.utf8_lossy(),
    rules: rules.utf8_lossy(),
    forms: forms.utf8_lossy(),
  }
}

// The example, with a `default` column that has these cells for these slots, and no others.
pub fn with_defaults(cells: [(Str, Str)]) -> Tables {
  var tables = Tables { ..example(), slots: "default,slot,required,notes\n" }
  for row in example().slots.lines()[1..] {
    tables.slots += "{cells.first_where(cell => row.starts_with("{cell.0},"))?.1 else ""},{row}\n"
  }

  tables
}
