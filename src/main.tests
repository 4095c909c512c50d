// These tests run the real main on a simulated network and clock.
import server/scenarios {
  checkpoint, run_command, send_sigterm, start, udp_connect_to, write_bytes, write_file,
}
import ./example { example, with_defaults }
import ./tables { Tables }

with scenarios

const options: List<Text> = ["--listen", "127.0.0.1:8090", "--tables", "."]

// Runs the scenario with these tables on the disk, before any server has started.
fn with_tables(tables: Tables, scenario: fn()) {
  var files: List<(Str, [u8])> = [
    ("slots.csv", tables.slots.bytes),
    ("stems.csv", tables.stems.bytes),
    ("affixes.csv", tables.affixes.bytes),
    ("rules.csv", tables.rules.bytes),
    ("forms.csv", tables.forms.bytes),
  ]

  if tables.letters is some(letters) { files.push(("letters.csv", letters.bytes)) }
  scenarios.run(main, autostart: false, files: files, scenario)
}

// Starts the server, and returns the lines that it wrote on standard error.
fn start_up() -> List<Text> {
  since = checkpoint()
  start(options)
  since.log_lines()
}

// Expects the server to exit with 2 before it listens, and returns the mistake that it named.
fn mistake_at_start(folder: Str = ".") -> Text {
  ended = run_command("--listen 127.0.0.1:8090 --tables {folder}")
  expect ended.exit_code == 2 and ended.stdout == ""
  ended.stderr.strip_prefix("verb-pieces: ") else panic("the program names itself")
}

fn with_server(scenario: fn()) {
  with_tables(example(), () => {
    start(options)
    scenario()
  })
}

// Returns the reply, which is empty if none came.
fn send(device: Str, request: Str) -> Text {
  udp_connect_to(device, 8090)
  write_bytes(device, request, 1s).bytes().utf8_lossy()
}

// ## Serving

test "a device asks for a form" {
  with_server(() => {
    expect send("tablet", `{"build":"walk","meanings":["i","future"]}`).contains(`"zopirapu"`)
    expect send("tablet", `{"build":"fly"}`).starts_with(`{"error":"unknown_stem"`)
  })
}

test "devices that ask at once each get their own reply" {
  with_server(() => {
    words = ["zumo", "zopira", "anombe"]
    replies = simulate(only: [], () => tasks.map_index(3, n => {
      send("tablet-{n}", "\{\"id\":{n},\"analyze\":\"{words[n]}\"}")
    }))

    for n, reply in replies {
      expect reply.starts_with("\{\"id\":{n},\"total\":1,") and reply.contains(words[n])
    }
  })
}

test "a datagram that isn't a request gets no reply" {
  with_server(() => { expect send("tablet", "hello") == "" })
}

test "only the networks that are allowed get replies" {
  with_server(() => {
    start(options + ["--allow", "192.0.2.0/24"])
    expect send("tablet", `{"analyze":"zumo"}`) == ""

    start(options + ["--allow", "192.0.2.0/24", "--allow", "127.0.0.0/8"])
    expect send("tablet", `{"analyze":"zumo"}`).contains("Speaker A")
  })
}

test "it stops at once when it's told to" {
  with_server(() => {
    since = checkpoint()
    send_sigterm()
    expect since.exit_codes() == [0] and checkpoint().at - since.at < 1000
  })
}

// ## Mistakes in the tables

test "it doesn't start without its tables" {
  with_tables(example(), () => {
    expect mistake_at_start("tables").contains(`"tables/slots.csv": no such file or folder`)
  })
}

test "it doesn't start if a speaker's row leaves a required slot empty, or misplaces a !" {
  meanings = each("i", "i present !tense", "i present !negation", "i !past")
  var tables = example()
  tables.forms += "zufo,eat,{meanings},Speaker A,,\n"
  with_tables(tables, () => {
    mistake = mistake_at_start()
    expect mistake.starts_with("forms.csv, row 5: ")
    expect meanings != "i" or mistake.contains("!tense")
  })
}

test "it doesn't start if a cell has a line break, as between two ditto marks" {
  (file, rows, row) = each(
    ("forms.csv", "zimo,eat,you past,Speaker A,,\"\nzamo,eat,they past,Speaker A,,\"\n", 5),
    ("forms.csv", "zimo,eat,you past,\",,\nzamo,eat,they past,\",,\n", 5),
    ("forms.csv", "zimo,eat,you past,Speaker A,,\"Said\ntwice\"\n", 5),
    ("stems.csv", "hop,ket,\",,\nskip,mo,\",,\n", 7),
  )
  var tables = example()
  if file == "forms.csv" { tables.forms += rows } else { tables.stems += rows }
  with_tables(tables, () => {
    mistake = mistake_at_start()
    expect mistake.starts_with("{file}, row {row}: ") and mistake.contains("stray quote")
  })
}

test "a stray quote in the last row is only called a line break if one follows it" {
  (notes, mistake) = each(
    ("\"", "forms.csv: a quote isn't closed, on line 5\n"),
    (
      "\"\n",
      "forms.csv, row 5: a cell has a line break in it, and a stray quote may be the cause\n",
    ),
    (`said "zimo"`, "forms.csv: an unquoted cell contains a quote, on line 5"),
  )
  var tables = example()
  tables.forms += "zimo,eat,you past,Speaker A,,{notes}"
  with_tables(tables, () => { expect mistake_at_start().starts_with(mistake) })
}

test "Unicode's line separator counts as a space" {
  var tables = example()
  tables.forms += "zimo,eat,you\u{2028}past,Speaker A,,\n"
  with_tables(tables, () => {
    expect start_up() == []
    expect send("tablet", `{"build":"eat","meanings":["you","past"]}`)
      .contains(`"word":"zimo","source":"speaker","speaker":"Speaker A",`)
  })
}

test "a quoted cell on one line may have commas and quotes" {
  rows = [
    `zimo,eat,you past,"Speaker A, elder",,"Said ""zimo"", twice"`,
    `zamo,eat,they past,Speaker A,,""""`,
  ]
  line_end = each("\n", "\r\n")
  var tables = example()
  tables.forms += rows.join(line_end) + line_end
  with_tables(tables, () => {
    expect start_up() == []
    expect send("tablet", `{"build":"eat","meanings":["you","past"]}`)
      .contains(`"word":"zimo","source":"speaker","speaker":"Speaker A, elder",`)
    expect send("tablet", `{"build":"eat","meanings":["they","past"]}`)
      .contains(`"word":"zamo","source":"speaker","speaker":"Speaker A",`)
  })
}

test "it doesn't start if a default is a mistake" {
  (slot, cell, row) = each(
    ("negation", "not", 2),
    ("person", "past", 3),
    ("stem", "walk", 4),
    ("tense", "soon", 6),
    ("tense", "present past", 6),
  )
  with_tables(with_defaults([(slot, cell)]), () => {
    expect mistake_at_start().starts_with("slots.csv, row {row}: ")
  })
}

test "a mistake in a default is named after one in the affixes, and before one in the rules" {
  (affixes, rules, place) = each(
    ("", ",a,e,e,,,,\n", "slots.csv, row 6"),
    ("mood,may,po,may,\n", "", "affixes.csv, row 11"),
  )
  var tables = with_defaults([("tense", "soon")])
  tables.affixes += affixes
  tables.rules += rules
  with_tables(tables, () => { expect mistake_at_start().starts_with("{place}: ") })
}

test "it doesn't start if the letters table has a mistake" {
  row = each("P,f", "ts,j", "é,e", "j,é", "f,ph", "b,v")
  with_tables(Tables { ..example(), letters: "letter,plain\np,b\n{row}\n" }, () => {
    expect mistake_at_start().starts_with("letters.csv, row {if row == "b,v" { 2 } else { 3 }}: ")
  })
}

test "a letters table that can't be read isn't taken for a missing one" {
  table: List<u8> = each([], [0xff])
  with_tables(example(), () => {
    write_file("letters.csv", table)
    expect mistake_at_start().starts_with("letters.csv: ")
  })
}

// ## Warnings

fn unused_class(place: Str, class: Str) -> Text {
  "verb-pieces: warning: {place}: no when, left_piece or right_piece names the class \"{class}\""
}

const i_am_seated = `{"build":"sit","meanings":["i","present"]}`

test "a misspelled class gets one warning, and the server still answers" {
  var tables = example()
  tables.stems += "sit,rom,be seated,stat,\nlie,fum,be lying down,Stat,\n"
  with_tables(tables, () => {
    expect start_up() == [unused_class("stems.csv, row 7", "stat")]
    expect send("tablet", i_am_seated).contains(`"word":"zorom"`)
  })
}

test "there's no warning once the class is spelled right" {
  var tables = example()
  tables.stems += "sit,rom,be seated,state,\nlie,fum,be lying down,state,\n"
  with_tables(tables, () => {
    expect start_up() == []
    expect send("tablet", i_am_seated).contains(`"word":"arrom"`)
  })
}

type Class = calm | slow | round | wet

// Where a class is named. A `when` can be in either file, and can ask that the class be absent.
type Mention = stem_when | stem_unless | affix_when | affix_unless | left_piece | right_piece

type Classes = List<Class> where it.size <= 3
type Mentions = List<(Class, Mention)> where it.size <= 4

// Two stems and then two affixes have these classes. The stems type theirs in capitals, and the
// first repeats them in a later row.
fn with_classes(classes: [Classes; 4], mentions: [(Class, Mention)]) -> Tables {
  cells = classes.map(listed => listed.map(class => copy class.name).join(" "))
  var stems = "stem,form,gloss,classes,when\nsit,rom,sit,{cells[0].upper_ascii()},near\n"
  stems += "lie,fum,lie,{cells[1].upper_ascii()}\nsit,rum,,{cells[0]}\n"
  var affixes = "slot,meaning,form,gloss,classes,when\n"
  affixes += "place,near,a,near,{cells[2]}\nplace,far,o,far,{cells[3]}\n"
  var rules = "rule,left,right,becomes,left_piece,right_piece\n"
  for n, (class, mention) in mentions {
    match mention {
      :stem_when => stems += "stem{n},zub,gloss,,far {class.name}\n"
      :stem_unless => stems += "stem{n},zub,gloss,,!{class.name}\n"
      :affix_when => affixes += "place,affix{n},e,gloss,,{class.name.upper_ascii()}\n"
      :affix_unless => affixes += "place,affix{n},e,gloss,,sit !{class.name}\n"
      :left_piece => rules += "rule{n},m,,n,sit {class.name},\n"
      :right_piece => rules += "rule{n},m,,n,,{class.name} near\n"
    }
  }

  slots = "slot,required\nstem,yes\nplace,no"
  Tables { slots, stems, affixes, rules, forms: "word,stem,meanings,speaker" }
}

test "each class that nothing names gets one warning, where it first appears, and no other does" (
  classes: [Classes; 4],
  drawn: Mentions,
) {
  // To name a class that nothing has is a mistake, which tables.tests covers.
  mentions = drawn.filter(mention => classes.any(listed => listed.has(mention.0)))
  places = ["stems.csv, row 2", "stems.csv, row 3", "affixes.csv, row 2", "affixes.csv, row 3"]
  expected = Class.all.filter_map(class => {
    first = try classes.find_where(listed => listed.has(class))
    if mentions.any(mention => mention.0 == class) { return none }
    some(unused_class(places[first], class.name))
  })

  with_tables(with_classes(classes, mentions), () => {
    expect start_up().sorted() == expected.sorted()
    expect send("tablet", `{"build":"lie"}`).contains(`"word":"fum"`)
  })
}
