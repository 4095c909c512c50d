// A request is one datagram of JSON, and so is its reply.
import json { Json }
import ./grammar { Grammar }

data Request is Json { build: Text }
data Reply is Json { word: Text?, error: Text? }

// Returns none for a datagram that isn't a request.
pub fn answer(grammar: Grammar, datagram: [u8]) -> Text? {
  request = try json.try_decode<Request>(try datagram.utf8())
  stem = grammar.stems.get(request.build)
    else return json.encode(Reply { word: none, error: "unknown_stem" })
  json.encode(Reply { word: stem.form, error: none })
}
