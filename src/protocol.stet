// A request is one datagram of JSON, and so is its reply.
import json { Json }
import ./grammar { BuildError }
import ./lexicon { Form, Lexicon }
import ./spelling { normalize }

// The reply repeats `id`, so that a device can tell a late reply from the one it's waiting for.
data Request is Json { id: Int?, analyze: Text?, build: Text?, meanings: List<Text> = [] }

data Page is Json { id: Int?, results: List<Form> }

type ErrorCode =
  | bad_request
  | unknown_stem
  | unknown_meaning
  | conflicting_meanings
  | missing_meaning
  | no_form

data Refusal is Json { id: Int?, error: ErrorCode, message: Text }

table code_of(reason: BuildError) -> ErrorCode {
  :unknown_stem(_)            => :unknown_stem
  :unknown_meaning(_)         => :unknown_meaning
  :conflicting_meanings(_, _) => :conflicting_meanings
  :missing_meaning(_)         => :missing_meaning
  :no_form(_)                 => :no_form
}

fn refuse(id: Int?, error: ErrorCode, message: Str) -> Text {
  json.encode(Refusal { id, error, message })
}

// Returns none unless the request asks for exactly one thing.
fn look_up(lexicon: Lexicon, request: Request) -> List<Form>? {
  match (request.analyze, request.build) {
    (some(word), none) if request.meanings.is_empty() => lexicon.analyze(normalize(word))
    (none, some(stem)) => {
      meanings = request.meanings.map(name => normalize(name))
      lexicon.build(lexicon.grammar.recipe(normalize(stem), meanings))
    }
    else => none
  }
}

// Returns none for a datagram that doesn't ask for anything. That covers every reply, so a forged
// datagram can't set two servers answering each other forever.
pub fn answer(lexicon: Lexicon, datagram: [u8]) -> Text? {
  message = json.parse(datagram) catch _ { return none }
  if not message.at("analyze").has_value() and not message.at("build").has_value() { return none }

  request = json.decode_strict<Request>(datagram) catch e {
    return refuse(message.at("id").as_int(), :bad_request, e.public_message())
  }

  found = look_up(lexicon, request) catch reason {
    return refuse(request.id, code_of(reason), reason.text())
  }

  results =
    found else return refuse(request.id, :bad_request, "send a word, or a stem with meanings")
  json.encode(Page { id: request.id, results })
}
