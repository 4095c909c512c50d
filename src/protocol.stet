// A request is one datagram of JSON, and so is its reply.
import json { Json }
import ./grammar { Breakdown, BuildError, Grammar }
import ./spelling { normalize }

// The reply repeats `id`, so that a device can tell a late reply from the one it's waiting for.
data Request is Json { id: Int?, build: Text, meanings: List<Text> = [] }

data Page is Json { id: Int?, results: List<Breakdown> }

type ErrorCode =
  | bad_request
  | unknown_stem
  | unknown_meaning
  | conflicting_meanings
  | missing_meaning
  | no_form

data Refusal is Json { id: Int?, error: ErrorCode, message: Text }

table code_of(reason: BuildError) -> ErrorCode {
  :unknown_stem(_)            => :unknown_stem
  :unknown_meaning(_)         => :unknown_meaning
  :conflicting_meanings(_, _) => :conflicting_meanings
  :missing_meaning(_)         => :missing_meaning
  :no_form(_)                 => :no_form
}

fn refuse(id: Int?, error: ErrorCode, message: Str) -> Text {
  json.encode(Refusal { id, error, message })
}

fn look_up(grammar: Grammar, request: Request) -> Text {
  recipe = grammar.recipe(normalize(request.build), request.meanings.map(name => normalize(name)))
  json.encode(Page { id: request.id, results: [grammar.generate(recipe)] })
}

// Returns none for a datagram that doesn't ask for anything. That covers every reply, so a forged
// datagram can't set two servers answering each other forever.
pub fn answer(grammar: Grammar, datagram: [u8]) -> Text? {
  message = json.parse(datagram) catch _ { return none }
  if not message.at("build").has_value() { return none }

  request = json.decode_strict<Request>(datagram) catch e {
    return refuse(message.at("id").as_int(), :bad_request, e.public_message())
  }

  look_up(grammar, request) catch reason { refuse(request.id, code_of(reason), reason.text()) }
}
