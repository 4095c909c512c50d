// Reads the tables that a language program keeps as CSV files.
import csv
import io
import ./grammar { Grammar, Stem }

data StemRow is csv.Csv { stem: Text, form: Text, gloss: Text }

pub fn load(folder: Path) -> Grammar {
  rows = csv.decode<StemRow>(io.read_text("{folder}/stems.csv"), ',')
  Grammar { stems: Map.of(rows, row => (row.stem, Stem { form: row.form, gloss: row.gloss })) }
}
