const layout: Layout = Layout { file: "t.csv", columns: ["name"], optional_columns: ["form"] }

fn shown(text: Str) -> Text {
  layout.rows(text).map(row => "{row.name("name")}={row.sounds("form")}").join(" ") catch e {
    "{e}"
  }
}

test "a table is read as a spreadsheet saves it" {
  expect shown("\u{feff}Form, Name ,notes,\r\n Pira ,walk,\"a, b\",\r\n,,,\r\n,now\r\n")
    == "walk=pira now="
  expect shown("name\nwalk") == "walk="
}

test "a mistake in the header is named" {
  expect shown("") == `t.csv: the column "name" is missing`
  expect shown("name,from\n") == `t.csv: the column "from" isn't known`
  expect shown("name,form,form\n") == `t.csv: the column "form" is there twice`
}

test "a mistake in a row has the number that the spreadsheet shows" {
  expect shown("name,form\n\n,pira") == `t.csv, row 3: "name" is blank`
  expect shown("name,form\n\u{200b},pira") == `t.csv, row 2: "name" is blank`
  expect shown("name\nbe asleep") == `t.csv, row 2: the name "be asleep" can't have spaces`
  expect shown("name\nwalk,pira") == `t.csv, row 2: "pira" isn't under a column's name`
  expect shown("name,form\ni,zo-")
    == `t.csv, row 2: write "zo-" without hyphens, commas, semicolons or spaces`
  expect shown("name,form\ni,z\u{a0}o").contains("without hyphens, commas, semicolons or spaces")
  expect shown("name,form\ni,\u{301}a").contains("an accent that has no letter")
  expect shown("name\n\"walk").starts_with("t.csv: ")
}

test "a hyphen from a word processor is refused too" {
  expect shown("name,form\ni,zo\u{2011}").contains("without hyphens")
  expect shown("name,form\npast,\u{2013}ef").contains("without hyphens")
}

test "a line break is a mistake in any cell, even one that's blank or in the header" {
  line_break = each("\n", "\r\n", "\r")
  (text, row) = each(
    ("name,\"form|\"\nwalk,pira", 1),
    ("name,notes\n\nwalk,\"a|b\"", 3),
    ("name\n\"|walk\"", 2),
    ("name\nwalk\n\"|\"", 3),
    ("name,\nwalk,\"|\"", 2),
  )
  expect shown(text.replace("|", line_break)) == "t.csv, row {row}: {line_break_problem}"
}

test "a stray quote is reported in its own row, whatever comes after it" {
  later = each("", "sing,", "sing,\"a, b\"", "sing,\",\"")
  expect shown("name,notes\nwalk,\"\n{later}") == "t.csv, row 2: {line_break_problem}"
}

// What a keeper may type in a cell.
table Typed | cell_text: Str {
  blank     | ""
  word      | "pira"
  quoted    | `"a, ""b"""`
  ditto     | `"`
  opened    | `"a`
}

data Line { cells: [Typed; 3], ends_in_crlf: Bool }

fn Line.text(self) -> Text {
  @cells.map(cell => copy cell.cell_text).join(",") + if @ends_in_crlf { "\r\n" } else { "\n" }
}

test "each line is read as it would be alone, or refused in the same words" (lines: List<Line>) {
  header = each("name,form,notes\n", "notes,name,form\n")
  text = header + lines.map(line => line.text()).join("")
  var expected = List<Map<Text, Text>>()
  for at, line in lines {
    // Blank lines keep it at its own number.
    alone = layout.rows(header + "\n".repeat(at) + line.text()) catch mistake {
      expect layout.rows(text) fails mistake
      return
    }

    expected.append(alone.map(row => row.cells))
  }

  expect layout.rows(text).map(row => row.cells) == expected
}
