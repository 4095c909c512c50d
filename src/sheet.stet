// Reads one CSV table, and words its mistakes for the person who keeps it in a spreadsheet.
import csv
import unicode
import ./spelling

// `place` is a file's name, and the row if there is one.
pub data Mistake { place: Text, problem: Text }

pub Mistake is Shown {
  fn text(self) -> Text { "{@place}: {@problem}" }
}

// A table's file, the columns that it must have, and the others that it may.
pub data Layout { file: Text, columns: List<Text>, optional_columns: List<Text> = [] }

pub type Row { place: Text, cells: Map<Text, Text> }

// Every table may have this column, which is only for its keepers.
const notes_column = "notes"

// An unknown column is refused, since a misspelled one would otherwise be silently ignored.
fn Layout.check_header(self, header: [Text]) {
  for column in @columns {
    if not header.has(column) {
      fail Mistake { place: @file, problem: "the column \"{column}\" is missing" }
    }
  }

  for column in header {
    if column == "" or column == notes_column { continue }
    if not @columns.has(column) and not @optional_columns.has(column) {
      fail Mistake { place: @file, problem: "the column \"{column}\" isn't known" }
    }

    if header.count(other => other == column) > 1 {
      fail Mistake { place: @file, problem: "the column \"{column}\" is there twice" }
    }
  }
}

fn Layout.place_of(self, reader: csv.Reader) -> Text { "{@file}, row {reader.row_number}" }

// Two stray quotes make one cell of all the lines between them, which looks just like a cell that's
// meant to have several. So none may.
const line_break_problem = "a cell has a line break in it, and a stray quote may be the cause"

// The reader gives no cells for a row that it can't read, so this goes by how far the row got. A
// quote that isn't closed is reported where it opens, but it runs to the end of the text.
fn failed_past_first_line(reader: csv.Reader, failure: csv.ParseError, text: Str) -> Bool {
  last_line = if failure.kind is :unclosed_quote { text.count("\n") + 1 } else { failure.line }
  last_line != reader.line
}

// Reads the text's next row, and returns false if there are no more.
fn Layout.read_row(self, edit reader: csv.Reader, text: Str) -> Bool {
  has_row = reader.next() catch e {
    // A row that ran on has a line break in it, and the failure may blame a later line that's fine.
    if failed_past_first_line(reader, e, text) {
      fail Mistake { place: @place_of(reader), problem: line_break_problem }
    }

    fail Mistake { place: @file, problem: "{e}" }
  }

  if has_row and reader.row.any(cell => cell.has('\n') or cell.has('\r')) {
    fail Mistake { place: @place_of(reader), problem: line_break_problem }
  }

  has_row
}

// Returns the rows below the header, without the blank ones.
pub fn Layout.rows(self, text: Str) -> List<Row> {
  var reader = csv.reader(text, ','), header = List<Text>(), rows = List<Row>()
  while @read_row(edit reader, text) {
    cells =
      reader.row.map(cell => if spelling.looks_blank(cell) { "" } else { copy unicode.trim(cell) })
    if cells.all(cell => cell == "") { continue }
    if header.is_empty() {
      header = cells.map(cell => cell.lower_ascii())
      continue
    }

    var row = Row { place: @place_of(reader), cells: Map() }
    for at, cell in cells {
      if header.get(at) is some(column) and column != "" {
        row.cells[column] = cell
      } else if cell != "" {
        fail row.mistake("\"{cell}\" isn't under a column's name")
      }
    }

    rows.push(row)
  }

  @check_header(header)
  rows
}

pub fn Row.mistake(self, problem: Str) -> Mistake { Mistake { place: @place, problem } }

// A column that the table leaves out counts as blank.
pub fn Row.text(self, column: Str) -> Text { @cells.get(column) else "" }

pub fn Row.required_text(self, column: Str) -> Text {
  text = @text(column)
  if text == "" { fail @mistake("\"{column}\" is blank") }
  text
}

// Returns the items of a cell that lists them with spaces between.
pub fn Row.list(self, column: Str) -> List<Text> {
  unicode.words(spelling.normalize(@text(column))).map(word => copy word)
}

pub fn Row.names(self, column: Str) -> List<Text> {
  names = @list(column)
  if names.first_where(name => name.starts_with("!")) is some(name) {
    fail @mistake("the name \"{name}\" can't begin with !, which means \"not\"")
  }

  names
}

pub fn Row.name(self, column: Str) -> Text {
  text = @required_text(column)
  names = @names(column)
  if names.size != 1 { fail @mistake("the name \"{text}\" can't have spaces") }
  names[0]
}

fn is_separator(c: Char) -> Bool { c is ',' | ';' }

// A class is named by its first use, so nothing else would notice one that's called "state,".
pub fn Row.classes(self) -> List<Text> {
  classes = @names("classes")
  if classes.first_where(class => class.char_list().any(is_separator)) is some(class) {
    fail @mistake("write \"{class}\" without commas or semicolons, and put spaces between classes")
  }

  classes
}

// Checks text that becomes part of a word. Such parts can be put side by side, and the word is
// still in its normal spelling, so a device can send it back as it is.
pub fn Row.check_sounds(self, sounds: Str) {
  if sounds.char_list().any(c => spelling.is_dash_or_space(c) or is_separator(c)) {
    fail @mistake("write \"{sounds}\" without hyphens, commas, semicolons or spaces")
  }

  if spelling.starts_with_accent(sounds) {
    fail @mistake("\"{sounds}\" begins with an accent that has no letter")
  }
}

pub fn Row.sound_list(self, column: Str) -> List<Text> {
  choices = @list(column)
  for sounds in choices { @check_sounds(sounds) }
  choices
}

pub fn Row.sounds(self, column: Str) -> Text {
  sounds = spelling.normalize(@text(column))
  @check_sounds(sounds)
  sounds
}
