// Helpers that ask as a device does, of a server that has these tables.
import json
import ./example { lexicon_of }
import ./protocol
import ./reply { ErrorCode, Page, Refusal }
import ./tables { Tables }

pub fn ask(tables: Tables, request: Str) -> Text {
  protocol.answer(lexicon_of(tables), request) else "no reply"
}

pub fn page_of(tables: Tables, request: Str) -> Page { json.decode<Page>(ask(tables, request)) }

pub fn error_of(tables: Tables, request: Str) -> ErrorCode {
  json.decode<Refusal>(ask(tables, request)).error
}

// `names` is a stem and its meanings. `more` is more fields.
pub fn build(tables: Tables, names: Str, more: Str = "") -> Text {
  words = names.words().map(word => copy word)
  ask(tables, `{"build":"` + words[0] + `","meanings":` + json.encode(words[1..]) + more + "}")
}

// Gives a reply's error, or else each result's word with its speaker.
pub fn outcome(sent: Str) -> Text {
  if json.try_decode<Refusal>(sent) is some(refusal) { return refusal.error.name }
  json.decode<Page>(sent).results.map(form => "{form.word} {form.speaker else "-"}").join(", ")
}
