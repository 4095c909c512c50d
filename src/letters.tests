import unicode
import ./example { example }
import ./spelling { normalize }
import ./tables { Tables }

fn table_of(rows: Str) -> Letters {
  Tables { ..example(), letters: "letter,plain\n{rows}" }.forgiven_letters()
}

fn mistake_in(rows: Str) -> Text {
  _ = table_of(rows) catch mistake { return "{mistake}" }
  "none"
}

test "a plain spelling has no accents, dashes or spaces" {
  typed =
    each("zopiréf", "ZO-PI-REF", "zo pi\tref", "zo\u{2013}pi\u{a0}ref", "zo\u{323}\u{301}pirèf")
  expect Letters().plain(normalize(typed)) == "zopiref"
  expect Letters().plain("v\u{300}ʔo:ł'\u{13a0}\u{ac00}") == "vʔo:ł'\u{13a0}\u{ac00}"
}

test "a letter with a row is replaced or dropped, once its accents are off" {
  table = table_of("ʔ,\n:,\nX,KS\np,b\nv,u\n’,")
  expect table.plain("zoʔo:x") == "zooks"
  expect table.plain(normalize("\u{1e55}v\u{300}ʼf")) == "buf"
}

test "mistakes in the letters" {
  expect mistake_in("p,b\nP,f") == `letters.csv, row 3: the letter "p" is there twice`
  expect mistake_in(each("ts,j", ",j", "\u{200b},j"))
    == `letters.csv, row 2: "letter" has to be exactly one letter`
  expect mistake_in(each("é,e", "j,é", "j,e\u{301}"))
    == `letters.csv, row 2: write "é" without accents, which are always forgiven`
  expect mistake_in(each("v\u{300},v", "j,v\u{300}")).ends_with("which are always forgiven")
  expect mistake_in(each("\u{301},", "j,\u{301}")).ends_with("an accent that has no letter")
  expect mistake_in(each("-,", "x,k s", `";",`)).ends_with("commas, semicolons or spaces")
  expect mistake_in("p,b\nf,ph")
    == `letters.csv, row 3: "ph" contains "p", which has a row of its own`
  expect mistake_in("p,b\nb,v")
    == `letters.csv, row 2: "b" contains "b", which has a row of its own`
  expect mistake_in("p,p").ends_with("which has a row of its own")
  expect mistake_in(each("", "p,b\nf,b")) == "none"
}

test "every character's plain spelling is that of its parts, and finds itself" {
  set_time_limit(120s)
  table = table_of("ʔ,\nx,ks\np,b")
  for code in 0..=0x10ffff {
    c = Char.of(u32(code)) else continue
    if unicode.category(c) is :unassigned | :private_use { continue }
    letter = normalize("{c}")
    plain = table.plain(letter)
    expect unicode.nfd(plain) == table.plain(unicode.nfd(letter))
    expect not spelling.has_accent(plain) and table.plain(normalize(plain)) == plain
  }
}
