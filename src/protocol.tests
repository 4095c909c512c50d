import sim
import ./device { ask, build, error_of, outcome, page_of }
import ./example { alike_slots, costly_word, example, lexicon_of, with_defaults }
import ./grammar { Entry, Grammar, Slot, Usage }
import ./reply { Page, Refusal }
import ./sheet { Mistake }
import ./tables { Tables }

// ## Which datagrams are requests

test "a reply or a stray datagram gets no reply" {
  expect ask(example(), each("", "hello", "[]", `{}`)) == "no reply"
  sent = ask(example(), each(`{"build":"fly"}`, `{"build":"walk","meanings":["i","past"]}`))
  expect ask(example(), sent) == "no reply"
}

test "a malformed request is refused, and keeps its id" {
  expect ask(example(), `{"id":7,"build":5}`).starts_with(`{"id":7,"error":"bad_request"`)
  expect error_of(example(), `{"build":"walk","meaning":["i"]}`) == :bad_request
  expect error_of(example(), `{"build":"walk","analyze":"zopira"}`) == :bad_request
  expect error_of(example(), `{"analyze":"zopira","meanings":["i"]}`) == :bad_request
  expect error_of(example(), `{"analyze":"zopira","skip":-1}`) == :bad_request
  expect error_of(example(), `{"analyze":"zopira","max_bytes":511}`) == :bad_request
  expect error_of(example(), `{"analyze":"zopira","max_bytes":65508}`) == :bad_request
  expect error_of(example(), `{"id":"x","build":"walk"}`) == :bad_request
}

test "a request's fields are checked before its names, and an empty list of meanings is none" {
  expect outcome(ask(example(), `{"analyze":"zumo","meanings":[]}`)) == "zumo Speaker A"
  request = each(
    `{"analyze":"zumo","meanings":["soon"]}`,
    `{"build":"fly","stem":"eat"}`,
    `{"find":"zumo","build":"eat","stem":"fly"}`,
  )
  expect error_of(example(), request) == :bad_request
  expect error_of(example(), `{"find":"zumo","stem":"fly"}`) == :unknown_stem
}

test "a null field counts as left out" {
  expect ask(example(), `{"id":1,"analyze":"zumo","meanings":null,"skip":null,"max_bytes":null}`)
    == ask(example(), `{"id":1,"analyze":"zumo"}`)
  expect ask(example(), `{"find":"zumo","stem":null,"meanings":null}`)
    .contains(`"word":"zumo","source":"speaker","speaker":"Speaker A","match":"exact"`)
  expect error_of(example(), `{"build":"walk","meanings":null}`) == :missing_meaning
  expect outcome(ask(they_present(), `{"build":"walk","meanings":null}`)) == "apira -"
  expect ask(example(), `{"id":1,"analyze":null}`) == "no reply"
}

test "a null doesn't excuse a meaning, or a field that no request has" {
  request = each(`{"build":"walk","meanings":[null]}`, `{"analyze":"zumo","meaning":null}`)
  expect error_of(example(), request) == :bad_request
}

// The fields are read off the type, so one that's added later is tried too.
test "any request gets the same reply with a null field as without it" (drawn: Request) {
  no_question = Request { ..drawn, analyze: none, build: none, find: none, stem: none }
  request = each(
    drawn,
    Request { ..no_question, analyze: "zumo", meanings: [] },
    Request { ..no_question, build: "eat", meanings: ["i", "past"] },
    Request { ..no_question, find: "zumo", stem: "eat", meanings: ["i"] },
  )
  lexicon = lexicon_of(example())
  message = json.parse(json.encode(request))
  for field in message.root().entries() {
    var with_null = message.tree(), without = message.tree()
    _ = with_null.put(field.name, :null)
    _ = without.remove(field.name)
    expect answer(lexicon, with_null.json()) == answer(lexicon, without.json())
  }
}

// ## Results

test "a built form is sent piece by piece" {
  expect ask(example(), `{"id":7,"build":"Walk","meanings":["future"," I"]}`)
    == `{"id":7,"total":1,"omitted":0,"results":[{"word":"zopirapu","source":"generated","pieces":[`
      + `{"slot":"person","name":"i","gloss":"I","form":"zo"},`
      + `{"slot":"stem","name":"walk","gloss":"walk","form":"pira"},`
      + `{"slot":"tense","name":"future","gloss":"will","form":"pu"}]}]}`
}

test "a word with no analyses isn't an error" {
  expect ask(example(), `{"analyze":"zzz"}`) == `{"total":0,"omitted":0,"results":[]}`
}

test "a speaker's form is labeled, and names the speaker" {
  expect ask(example(), `{"analyze":"zumo"}`).contains(
    `{"word":"zumo","source":"speaker","speaker":"Speaker A","pieces":[`
      + `{"slot":"person","name":"i","gloss":"I"},`
  )
}

test "a split that the tables supplied isn't shown as the speaker's" {
  expect ask(example(), `{"analyze":"rupiréf"}`)
    .contains(`"source":"speaker","speaker":"Speaker A","pieces_source":"generated","pieces":[`)
  expect ask(example(), `{"analyze":"zomef"}`)
    .contains(`"source":"speaker","speaker":"Speaker B","pieces_source":"speaker","pieces":[`)
}

fn splitters(page: Page) -> List<Text> {
  page.results.map(form => "{form.word} {form.pieces_source?.name else "-"}")
}

test "only a speaker's form that shows sounds says who split it" {
  expect splitters(page_of(example(), `{"build":"eat","meanings":["i","past"]}`))
    == ["zumo -", "zomef speaker"]
  expect not ask(example(), each(`{"analyze":"zumo"}`, `{"analyze":"zopiréf"}`))
    .contains("pieces_source")
  expect page_of(example(), `{"analyze":"zofarnef"}`).total == 0
}

test "a speaker's split is theirs even where the tables agree" {
  var tables = example()
  tables.forms += "rupiréf,walk,you past,Speaker B,ru-pira-ef,\n"
  request = each(`{"build":"walk","meanings":["you","past"]}`, `{"analyze":"rupiréf"}`)
  page = page_of(tables, request)
  expect splitters(page) == ["rupiréf generated", "rupiréf speaker"]
  expect page.results.map(form => form.speaker) == ["Speaker A", "Speaker B"]
  expect page.results[0].pieces == page.results[1].pieces
  expect page.results[1].pieces[2].change?.rule == "a and e merge"
}

test "a form with no tense is built and analyzed without one, and requests don't take !" {
  var tables = example()
  tables.forms += "zufo,eat,i !tense,Speaker A,zu-fo,\n"
  page = page_of(tables, `{"build":"eat","meanings":["i"]}`)
  [speaker_form] = page.results else panic("there's one")
  expect speaker_form.word == "zufo" and speaker_form.speaker == "Speaker A"
  expect speaker_form.pieces_source is some(:speaker)
  expect speaker_form.pieces.map(piece => piece.sounds) == ["zu", "fo"]
  expect page_of(tables, `{"analyze":"zufo"}`).results == [speaker_form]

  regular = page_of(tables, `{"build":"eat","meanings":["i","present"]}`).results
  expect regular.map(form => "{form.word} {form.source.name}") == ["zofe generated"]

  expect error_of(tables, `{"build":"eat","meanings":["i","!tense"]}`) == :unknown_meaning
}

// Gives the stem and meanings of each result of an "analyze" or a "find", with its source.
fn readings(tables: Tables, field: Str, word: Str) -> List<Text> {
  page = page_of(tables, json.object().put(field, word).finish())
  expect page.total == page.results.size
  page.results.map(form => "{form.pieces.map(piece => piece.name).join(" ")} {form.source.name}")
}

test "a stem's rows are tried in order, even where two apart have the same sounds" {
  var tables = example()
  tables.stems += "go,ket,go,,past\ngo,mo,,,future\ngo,ket,,,\n"
  expect outcome(build(tables, "go i past")) == "zoketef -"
  expect outcome(build(tables, "go i future")) == "zomopu -"
  expect outcome(build(tables, "go i present")) == "zoket -"

  field = each("analyze", "find")
  expect readings(tables, field, "zoket") == ["i go present generated"]
  expect readings(tables, field, each("zoketpu", "zomo")) == []
}

test "of a rule's choices that match, the one that's listed first is used" {
  (left, word, other) = each(("ra a", "zopiupu", "zopirupu"), ("a ra", "zopirupu", "zopiupu"))
  var tables = example()
  tables.rules += "u before p,{left},,u,,p,,\n"
  expect outcome(build(tables, "walk i future")) == "{word} -"
  expect readings(tables, "analyze", word) == ["i walk future generated"]
  expect readings(tables, "analyze", other) == []
}

test "a speaker's form replaces the word for just its meanings, and not with a silent one more" {
  var tables = example()
  tables.affixes += "repetition,once,,once,\n"
  expect readings(tables, each("analyze", "find"), "zofarnef") == ["i eat once past generated"]
  expect outcome(build(tables, "eat i past")) == "zumo Speaker A, zomef Speaker B"
}

// ## How a word was typed

test "a word is analyzed however it was typed" {
  word = each("bapiréf", " BAPIRE\u{301}F")
  expect ask(example(), json.object().put("analyze", word).finish())
    == ask(example(), `{"build":"walk","meanings":["not","they","past"]}`)
}

test "a speaker's word is found even if it was pasted with an invisible character" {
  var tables = example()
  tables.forms += "zopira\u{200b},sing,you past,C\n"
  expect page_of(tables, `{"analyze":"zopira"}`).results.map(form => form.speaker) == ["C", none]
  expect ask(example(), `{"analyze":"\ufeffzu\u00admo"}`) == ask(example(), `{"analyze":"zumo"}`)
}

// That a generated word is in its normal spelling is only checked, so this shows that it passes.
test "a generated word is found when it's sent back, in any script that the tables accept" {
  prefix = each("Fo", "v\u{300}", "e\u{301}", "a’", "\u{13a0}", "\u{1100}", "\u{16d63}")
  stem = each("\u{c9}b", "ʔa", "\u{ab70}", "\u{301}b", "\u{1161}", "\u{16d67}")
  var tables = example()
  tables.affixes += "person,we,{prefix},we\n"
  tables.stems += "fly,{stem},fly\n"
  lexicon = lexicon_of(tables) catch mistake {
    expect stem is "\u{301}b" | "\u{1161}" | "\u{16d67}"
    expect mistake.problem.ends_with("an accent that has no letter")
    return
  }

  built = answer(lexicon, `{"build":"fly","meanings":["we","past"]}`) else "no reply"
  word = json.decode<Page>(built).results[0].word
  expect answer(lexicon, json.object().put("analyze", word).finish()) == built
}

// These change when they're normalized, by themselves or beside each other.
table Awkward  | sounds: Str {
  capital      | "J"
  dotted       | "\u{130}"
  alpha        | "\u{1fb3}"
  iota_below   | "\u{345}"
  caron        | "\u{30c}"
  dot_below    | "\u{323}"
  apostrophe   | "\u{2bc}"
  syllable     | "\u{ab70}"
  hangul_start | "\u{1100}"
  hangul_vowel | "\u{1161}"
}

type AwkwardText = List<Awkward> where it.size <= 4

fn spelled(text: AwkwardText) -> Text { text.map(each => copy each.sounds).join("") }

test "awkward names and sounds are refused in the tables, or else survive both round trips" (
  name: AwkwardText,
  sounds: AwkwardText,
  becomes: AwkwardText,
) {
  var tables = example()
  tables.stems += "x{spelled(name)},{spelled(sounds)}b,fly\n"
  tables.rules += "odd,o,,{spelled(becomes)}\n"
  lexicon = lexicon_of(tables) catch mistake {
    expect mistake.problem.ends_with("an accent that has no letter")
    return
  }

  var request = Request { build: "x{spelled(name)}", meanings: ["i", "past"] }
  built = respond(lexicon, request)
  [found] = json.decode<Page>(built).results else panic("one word is built")
  expect respond(lexicon, Request { analyze: found.word }) == built

  request.build = found.pieces[1].name
  expect respond(lexicon, request) == built
}

test "a word that couldn't be sent back is reported as a bug, and never sent" {
  sim.allow_panics(1)
  allomorphs: List<Text> = ["Pira"]  // No table could give this capital.
  usages: List<Usage> = [Usage { allomorph_at: 0, conditions: [] }]
  entries = [Entry { name: "walk", gloss: "walk", labels: [], allomorphs, usages }]
  lexicon = Lexicon(Grammar([Slot { name: "stem", is_required: true, entries }], []), [])
  expect answer(lexicon, `{"id":7,"build":"walk"}`)
    == `{"id":7,"error":"internal_error","message":"the server has a bug"}`
}

// ## Defaults

fn they_present() -> Tables { with_defaults([("person", "they"), ("tense", "present")]) }

test "a stem alone is built with every default, and shows their pieces" {
  expect ask(they_present(), `{"build":"walk"}`)
    == `{"total":1,"omitted":0,"results":[{"word":"apira","source":"generated","pieces":[`
      + `{"slot":"person","name":"they","gloss":"they","form":"a"},`
      + `{"slot":"stem","name":"walk","gloss":"walk","form":"pira"},`
      + `{"slot":"tense","name":"present","gloss":"now","form":""}]}]}`

  [sung] = json.decode<Page>(build(they_present(), "sing")).results else panic("there's one")
  expect sung.word == "anombe"
  expect sung.pieces[1].change?.rule == "n comes between they and a vowel"
}

test "defaults fill just the slots that I left empty, and the reply is as if I'd named them" {
  (names, defaults, expected) = each(
    ("walk i", "present", "zopira -"),
    ("walk past", "they", "apiréf -"),
    ("walk not", "they present", "bapira -"),
    ("walk you future", "", "rupirapu -"),
    ("walk past future", "they", "conflicting_meanings"),
    ("walk soon", "they present", "unknown_meaning"),
    ("fly", "they present", "unknown_stem"),
    ("sleep again", "they present", "no_form"),
  )
  sent = build(they_present(), names)
  expect outcome(sent) == expected and sent == build(example(), "{names} {defaults}")
}

test "defaults don't narrow a find, or change an analysis" {
  tables = they_present()
  request = each(`{"find":"zopiref"}`, `{"find":"zopiref","meanings":["i"]}`)
  page = page_of(tables, request)
  expect page.total == 1
    and page.results[0].pieces.map(piece => piece.name) == ["i", "walk", "past"]
  expect ask(tables, request) == ask(example(), request)
  expect ask(tables, `{"analyze":"apira"}`) == build(tables, "walk")
  expect page_of(tables, `{"analyze":"pira"}`).total == 0
}

test "a default leads to the speakers' forms, and a slot without one still needs a meaning" {
  tables = with_defaults([("tense", "PAST")])
  expect outcome(build(tables, "eat i")) == "zumo Speaker A, zomef Speaker B"
  rest = build(tables, "eat i", `,"skip":1`)
  expect outcome(rest) == "zomef Speaker B" and json.decode<Page>(rest).total == 2
  expect outcome(build(tables, "eat you")) == "rufarnef -"
  expect build(tables, each("walk", "walk future"))
    == `{"error":"missing_meaning","message":"the slot \"person\" needs a meaning"}`
}

test "a default that has no form for the word is refused, and no other is tried" {
  var tables = with_defaults([("tense", "habit")])
  tables.affixes += "tense,habit,ox,usually,!state\n"
  expect outcome(build(tables, "walk i")) == "zopirox -"
  expect outcome(build(tables, "sleep i")) == "no_form"
  expect outcome(build(tables, "sleep i present")) == "arzub -"
}

test "a column of blank defaults fills nothing in" {
  expect outcome(build(with_defaults([]), "walk i")) == "missing_meaning"
}

test "defaults aren't added to a speaker's row" {
  var tables = they_present()
  tables.forms += "zufo,eat,i,C,,\n"
  expect lexicon_of(tables) fails Mistake { place: "forms.csv, row 5", .. }
}

test "a default doesn't hide a speaker's form for just what I named" {
  var tables = with_defaults([("person", "they"), ("tense", each("present", "past"))])
  tables.forms += "zufo,eat,i !tense,C,,\npir,walk,!person !tense,C,,\n"
  expect outcome(build(tables, "eat i")) == "zufo C"
  expect build(tables, "eat i") == ask(tables, `{"analyze":"zufo"}`)
  expect outcome(build(tables, "walk")) == "pir C"
  expect outcome(build(tables, "eat i present")) == "zofe -"
  expect outcome(build(tables, "eat i past")) == "zumo Speaker A, zomef Speaker B"
}

test "a speaker's form with an empty slot is reached through defaults only if that slot has none" {
  (tense, expected) = each(("", "afo C"), ("present", "afe -"))
  var tables = with_defaults([("person", "they"), ("tense", tense)])
  tables.forms += "afo,eat,they !tense,C,,\n"
  expect outcome(build(tables, "eat")) == expected
}

// ## Refusals

test "a refusal has a code for the device and a message for the learner" {
  expect ask(example(), `{"id":7,"build":"fly"}`)
    == `{"id":7,"error":"unknown_stem","message":"there's no stem named \"fly\""}`
  expect error_of(example(), `{"build":"walk","meanings":["we"]}`) == :unknown_meaning
  expect error_of(example(), `{"build":"walk","meanings":["i","you"]}`) == :conflicting_meanings
  expect error_of(example(), `{"build":"walk"}`) == :missing_meaning
  expect error_of(example(), `{"build":"sleep","meanings":["i","again","past"]}`) == :no_form
}

// Each of eat's forms names its tense.
fn with_tensed_eat(take tables: Tables) -> Tables {
  tables.stems = tables.stems.replace("eat,fe,,,", "eat,fe,,,present")
  tables
}

fn missing(slot: Str) -> Text {
  json.encode(Refusal {
    id: none,
    error: :missing_meaning,
    message: "the slot \"{slot}\" needs a meaning",
  })
}

test "I'm told of the first empty slot, even if a piece has no form without it" {
  tables = with_tensed_eat(example())
  expect build(tables, each("eat i", "sleep i again")) == missing("tense")
  expect build(tables, "eat") == missing("person")
  expect build(with_tensed_eat(with_defaults([("person", "they")])), "eat") == missing("tense")

  expect outcome(build(tables, "eat i present")) == "zofe -"
  expect outcome(build(tables, each("eat i future", "sleep i again past"))) == "no_form"
}

test "speakers' forms, unknown names and conflicts go ahead of an empty slot" {
  var tables = with_tensed_eat(example())
  tables.forms += "zufo,eat,i !tense,Speaker A,,\n"
  expect outcome(build(tables, "eat i")) == "zufo Speaker A"
  expect outcome(build(tables, "eat i soon")) == "unknown_meaning"
  expect outcome(build(tables, "eat i you")) == "conflicting_meanings"
  expect build(tables, "eat you") == missing("tense")
}

// ## The limit on a reply's size

// Returns the counts in the reply, from tables in which 30 stems sound alike.
fn counts(request: Str) -> (Int, Int, Int) {
  var tables = example()
  for n in 1..30 { tables.stems += "walk{n},pira,walk\n" }
  page = page_of(tables, request)
  (page.total, page.results.size, page.omitted)
}

test "a device can skip the analyses that it has, or ask for a larger reply" {
  expect counts(`{"analyze":"zopira"}`) == (30, 6, 24)  // Each takes about 225 bytes.
  expect counts(`{"analyze":"zopira","skip":27}`) == (30, 3, 0)
  expect counts(`{"analyze":"zopira","max_bytes":9000}`) == (30, 30, 0)
}

test "a reply is limited to 1400 bytes unless the device says otherwise" {
  expect json.decode<Request>(`{"analyze":"zopira"}`).size_limit() == 1400
}

test "any text gets a reply that fits" (text: Text, meanings: List<Text>) {
  request = each(
    Request { analyze: text },
    Request { build: text },
    Request { find: text },
    Request { find: "zopiref", stem: text, meanings },
    Request { build: "walk", meanings },
  )
  expect answer(lexicon_of(example()), json.encode(request)) is some(sent) and sent.size <= 1400
}

// ## The limits on a lookup's time and memory

fn with_costly_speakers() -> Tables {
  var tables = alike_slots(40, "a")
  tables.forms += "{costly_word},sleep,m0,A\n{costly_word},sleep,m1,B\nzubaa,sleep,m2,A\n"
  tables
}

test "a speaker's word with too many analyses gets their forms alone, however it was typed" {
  set_time_limit(120s)
  sim.allow_panics(1)
  tables = with_costly_speakers()
  speaker_forms = ["m0", "m1"].flat_map(meaning => {
    page_of(tables, `{"build":"sleep","meanings":["` + meaning + `"]}`).results
  })

  expect speaker_forms.map(form => form.speaker) == ["A", "B"]
  expect page_of(tables, `{"id":7,"analyze":" ZUB` + "a".repeat(20) + `"}`)
    == Page { id: 7, total: 2, omitted: 0, incomplete: true, results: speaker_forms }
}

test "a speaker's word whose analyses can be counted isn't marked as incomplete" {
  page = page_of(with_costly_speakers(), `{"analyze":"zubaa"}`)
  expect page.total == 781 and page.incomplete is none and page.results[0].speaker == "A"
}

test "a lookup that's over its limits is refused, unless it would list a speaker's word" {
  request = each(
    Request { id: 7, analyze: "zopira" },
    Request { id: 7, build: "eat", meanings: ["i", "past"] },
    Request { id: 7, analyze: "zumo", build: "eat" },
    Request { id: 7, analyze: "zumo", meanings: ["i"] },
    Request { id: 7, analyze: "zumo", stem: "eat" },
    Request { id: 7, analyze: "zumo", find: "zumo" },
    Request { id: 7, find: "zopiref" },
    Request { id: 7, find: "zumo", stem: "walk" },
    Request { id: 7, find: "zumo", meanings: ["you"] },
  )
  expect respond_over_limit(lexicon_of(example()), request)
    .starts_with(`{"id":7,"error":"too_complex"`)
}

test "a find that's over its limits is a page of the speakers' forms that it keeps, exact ones first" {
  var tables = example()
  tables.forms += "zúmo,sing,i past,C\nzùmo,sing,you past,D\n"
  request = Request { id: 7, find: "ZÚMO", meanings: ["i"], skip: each(0, 1) }

  page = json.decode<Page>(respond_over_limit(lexicon_of(tables), request))
  expected: List<Text> = ["zúmo exact", "zumo loose"]
  expect page.results.map(form => "{form.word} {form.spelling?.name else "-"}")
    == expected[request.skip_count()..]
  expect page.id == 7 and page.total == 2 and page.omitted == 0 and page.incomplete == true
}
