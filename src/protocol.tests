import ./example { example }

fn ask(request: Str) -> Text { answer(example().lexicon(), request) else "no reply" }

fn error_of(request: Str) -> ErrorCode { json.decode<Refusal>(ask(request)).error }

test "a built form is sent piece by piece" {
  expect ask(`{"id":7,"build":"Walk","meanings":["future"," I"]}`)
    == `{"id":7,"results":[{"word":"zopirapu","source":"generated","pieces":[`
      + `{"slot":"person","name":"i","gloss":"I","form":"zo"},`
      + `{"slot":"stem","name":"walk","gloss":"walk","form":"pira"},`
      + `{"slot":"tense","name":"future","gloss":"will","form":"pu"}]}]}`
}

test "a speaker's form is labeled, and names the speaker" {
  expect ask(`{"analyze":"zumo"}`).contains(
    `{"word":"zumo","source":"speaker","speaker":"Speaker A","pieces":[`
      + `{"slot":"person","name":"i","gloss":"I"},`
  )
}

test "a word is analyzed however it was typed" {
  word = each("bapiréf", " BAPIRE\u{301}F")
  expect ask(json.object().put("analyze", word).finish())
    == ask(`{"build":"walk","meanings":["not","they","past"]}`)
}

test "a refusal has a code for the device and a message for the learner" {
  expect ask(`{"id":7,"build":"fly"}`)
    == `{"id":7,"error":"unknown_stem","message":"there's no stem named \"fly\""}`
  expect error_of(`{"build":"walk","meanings":["we"]}`) == :unknown_meaning
  expect error_of(`{"build":"walk","meanings":["i","you"]}`) == :conflicting_meanings
  expect error_of(`{"build":"walk"}`) == :missing_meaning
  expect error_of(`{"build":"sleep","meanings":["i","again","past"]}`) == :no_form
}

test "a malformed request is refused, and keeps its id" {
  expect ask(`{"id":7,"build":5}`).starts_with(`{"id":7,"error":"bad_request"`)
  expect error_of(`{"build":"walk","meaning":["i"]}`) == :bad_request
  expect error_of(`{"build":"walk","analyze":"zopira"}`) == :bad_request
  expect error_of(`{"analyze":"zopira","meanings":["i"]}`) == :bad_request
  expect error_of(`{"id":"x","build":"walk"}`) == :bad_request
}

test "a reply or a stray datagram gets no reply" {
  expect ask(each("", "hello", "[]", `{}`)) == "no reply"
  expect ask(ask(each(`{"build":"fly"}`, `{"build":"walk","meanings":["i","past"]}`))) == "no reply"
}
