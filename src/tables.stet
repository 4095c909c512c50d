// Reads the tables that a language program keeps as CSV files.
import io
import ./grammar { Grammar, Stem }
import ./sheet { Layout, Mistake }

const stems_layout: Layout = Layout { file: "stems.csv", columns: ["stem", "form", "gloss"] }

fn read_table(folder: Path, layout: Layout) -> Text {
  io.read_text("{folder}/{layout.file}") catch e {
    fail Mistake { place: layout.file, problem: "{e}" }
  }
}

pub fn load(folder: Path) -> Grammar {
  var stems = Map<Text, Stem>()
  for row in stems_layout.rows(read_table(folder, stems_layout)) {
    stems[row.name("stem")] = Stem { form: row.sounds("form"), gloss: row.required_text("gloss") }
  }

  Grammar { stems }
}
