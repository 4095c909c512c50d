import ./example { example }
import ./reply { Page, Refusal }

fn ask(request: Str) -> Text { answer(example().lexicon(), request) else "no reply" }

fn error_of(request: Str) -> ErrorCode { json.decode<Refusal>(ask(request)).error }

test "a built form is sent piece by piece" {
  expect ask(`{"id":7,"build":"Walk","meanings":["future"," I"]}`)
    == `{"id":7,"total":1,"omitted":0,"results":[{"word":"zopirapu","source":"generated","pieces":[`
      + `{"slot":"person","name":"i","gloss":"I","form":"zo"},`
      + `{"slot":"stem","name":"walk","gloss":"walk","form":"pira"},`
      + `{"slot":"tense","name":"future","gloss":"will","form":"pu"}]}]}`
}

test "a speaker's form is labeled, and names the speaker" {
  expect ask(`{"analyze":"zumo"}`).contains(
    `{"word":"zumo","source":"speaker","speaker":"Speaker A","pieces":[`
      + `{"slot":"person","name":"i","gloss":"I"},`
  )
}

test "a word is analyzed however it was typed" {
  word = each("bapiréf", " BAPIRE\u{301}F")
  expect ask(json.object().put("analyze", word).finish())
    == ask(`{"build":"walk","meanings":["not","they","past"]}`)
}

test "a word with no analyses isn't an error" {
  expect ask(`{"analyze":"zzz"}`) == `{"total":0,"omitted":0,"results":[]}`
}

// Returns the counts in the reply, from tables in which 30 stems sound alike.
fn counts(request: Str) -> (Int, Int, Int) {
  var tables = example()
  for n in 1..30 { tables.stems += "walk{n},pira,walk\n" }
  page = json.decode<Page>(answer(tables.lexicon(), request) else "no reply")
  (page.total, page.results.size, page.omitted)
}

test "a device can skip the analyses that it has, or ask for a larger reply" {
  expect counts(`{"analyze":"zopira"}`) == (30, 6, 24)  // Each takes about 225 bytes.
  expect counts(`{"analyze":"zopira","skip":27}`) == (30, 3, 0)
  expect counts(`{"analyze":"zopira","max_bytes":9000}`) == (30, 30, 0)
}

test "a refusal has a code for the device and a message for the learner" {
  expect ask(`{"id":7,"build":"fly"}`)
    == `{"id":7,"error":"unknown_stem","message":"there's no stem named \"fly\""}`
  expect error_of(`{"build":"walk","meanings":["we"]}`) == :unknown_meaning
  expect error_of(`{"build":"walk","meanings":["i","you"]}`) == :conflicting_meanings
  expect error_of(`{"build":"walk"}`) == :missing_meaning
  expect error_of(`{"build":"sleep","meanings":["i","again","past"]}`) == :no_form
}

test "a malformed request is refused, and keeps its id" {
  expect ask(`{"id":7,"build":5}`).starts_with(`{"id":7,"error":"bad_request"`)
  expect error_of(`{"build":"walk","meaning":["i"]}`) == :bad_request
  expect error_of(`{"build":"walk","analyze":"zopira"}`) == :bad_request
  expect error_of(`{"analyze":"zopira","meanings":["i"]}`) == :bad_request
  expect error_of(`{"analyze":"zopira","skip":-1}`) == :bad_request
  expect error_of(`{"analyze":"zopira","max_bytes":511}`) == :bad_request
  expect error_of(`{"analyze":"zopira","max_bytes":65508}`) == :bad_request
  expect error_of(`{"id":"x","build":"walk"}`) == :bad_request
}

test "a reply or a stray datagram gets no reply" {
  expect ask(each("", "hello", "[]", `{}`)) == "no reply"
  expect ask(ask(each(`{"build":"fly"}`, `{"build":"walk","meanings":["i","past"]}`))) == "no reply"
}
