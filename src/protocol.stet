// A request is one datagram of JSON, and so is its reply.
part promises

import cores
import json { Json }
import tasks
import ./grammar { BuildError, Narrowing }
import ./lexicon { Form, Lexicon }
import ./reply { Coverage, ErrorCode, ReplySize }
import ./spelling { normalize }

// Where many pieces sound alike, a word can have too many analyses to count.
const lookup_limits: tasks.Limits = tasks.Limits { cpu: :total(2s), memory: 256 << 20 }

// Every field is optional, since only an optional can be null, which counts as left out.
data Request is Json {
  id: Int? = none,  // repeated, so that a device can tell a late reply from the one it awaits
  analyze: Text? = none,
  build: Text? = none,
  find: Text? = none,
  stem: Text? = none,  // narrows a `find`
  meanings: List<Text>? = none,
  skip: Size? = none,
  max_bytes: ReplySize? = none,
}

// What a request asks for. The word or the stem's name is in its normal spelling.
type Question = analyze(word: Text) | build(stem: Text) | find(word: Text)

// Returns none unless the request asks for exactly one thing, with just the fields that it takes.
fn Request.question(self) -> Question? {
  match (@analyze, @build, @find, @stem) {
    (some(word), none, none, none) if @named_meanings().is_empty() => :analyze(normalize(word))
    (none, some(stem), none, none) => :build(normalize(stem))
    (none, none, some(word), _) => :find(normalize(word))
    else => none
  }
}

fn Request.named_meanings(self) -> [Text] { @meanings else [] }
fn Request.skip_count(self) -> Size { @skip else 0 }

// The default is one Ethernet or Wi-Fi frame, with room for the headers.
fn Request.size_limit(self) -> ReplySize { @max_bytes else 1400 }

fn Request.normal_meanings(self) -> List<Text> {
  claim result.size == @named_meanings().size
    and every at, name in @named_meanings() { result[at] == normalize(name) }

  @named_meanings().map(name => normalize(name))
}

fn Request.normal_stem(self) -> Text? {
  claim if @stem is some(name) { result == normalize(name) } else { result is none }

  normalize(try @stem)
}

fn Request.narrowing(self, lexicon: Lexicon) -> Narrowing {
  stem = @normal_stem()
  lexicon.grammar.narrowing(stem, @normal_meanings())
}

// A generated word is only found under its own spelling. The reason that this always holds is in
// Unicode's tables, which spelling.tests goes through and a proof can't.
fn can_be_sent_back(form: Form) -> Bool {
  form.source is :speaker or normalize(form.word) == form.word
}

table code_of(reason: BuildError) -> ErrorCode {
  :unknown_stem(_)            => :unknown_stem
  :unknown_meaning(_)         => :unknown_meaning
  :conflicting_meanings(_, _) => :conflicting_meanings
  :missing_meaning(_)         => :missing_meaning
  :no_form(_)                 => :no_form
}

// Returns none if the request has no question.
fn look_up(lexicon: Lexicon, request: Request) -> List<Form>? {
  claim if request.analyze is some(word) and request.analyzes(word) {
    succeeds and result == lexicon.analyze(normalize(word))
  }

  claim if request.find is some(word) and request.finds(word) {
    succeeds == (request.narrowing(lexicon) succeeds)
      and if succeeds {
        result == lexicon.find(normalize(word), request.narrowing(lexicon))
      }
  }

  match try request.question() {
    :analyze(word) => lexicon.analyze(word)
    :find(word) => lexicon.find(word, request.narrowing(lexicon))
    :build(stem) => {
      named = lexicon.grammar.recipe(stem, request.normal_meanings())
      forms = lexicon.build(lexicon.intended(named))
      if not forms.all(can_be_sent_back) {
        panic("parts in their normal spelling make such a word")
      }

      forms
    }
  }
}

// The reply has the request's id, and is a page of the forms, as full as `page` makes it for this
// device.
spec fn is_page_for(text: Str, request: Request, forms: [Form], coverage: Coverage) -> Bool {
  reply.is_page(text, request.id, forms, coverage, request.skip_count())
    and text == reply.page(request.id, forms, coverage, request.skip_count(), request.size_limit())
}

// The reply is a page of all that was looked up, or else says why there's none.
spec fn is_response(text: Str, lexicon: Lexicon, request: Request) -> Bool {
  found = look_up(lexicon, request) catch reason {
    return reply.is_refusal(text, request.id, code_of(reason))
  }

  forms = found else return reply.is_refusal(text, request.id, :bad_request)
  is_page_for(text, request, forms, :complete)
}

fn respond(lexicon: Lexicon, request: Request) -> Text {
  claim is_response(result, lexicon, request) and result.size <= request.size_limit()

  found = look_up(lexicon, request) catch reason {
    return reply.refusal(request.id, code_of(reason), reason.text())
  }

  forms = found
    else return reply.refusal(request.id, :bad_request, "send a word, or a stem with meanings")
  reply.page(request.id, forms, :complete, request.skip_count(), request.size_limit())
}

// A word that speakers gave gets a page of their forms, as does a `find` that keeps any of theirs.
// Only other requests are refused.
spec fn is_response_over_limit(text: Str, lexicon: Lexicon, request: Request) -> Bool {
  opaque

  if request.analyze is some(word) and request.analyzes_speaker_word(lexicon) {
    is_page_for(text, request, lexicon.speaker_analyses(normalize(word)), :speakers_only)
  } else if request.find is some(word)
      and request.finds(word)
      and request.narrowing(lexicon) returns wanted
      and lexicon.speaker_matches(normalize(word), wanted).size > 0 {
    is_page_for(text, request, lexicon.speaker_matches(normalize(word), wanted), :speakers_only)
  } else {
    reply.is_refusal(text, request.id, :too_complex)
  }
}

// Returns the speakers' forms that a search's results would have begun with.
fn look_up_speaker_forms(lexicon: Lexicon, request: Request) -> List<Form> {
  question = request.question() else return []
  match question {
    :analyze(word) => lexicon.speaker_analyses(word)
    :find(word) => {
      wanted = request.narrowing(lexicon) catch _ { return [] }
      lexicon.speaker_matches(word, wanted)
    }
    :build(_) => []
  }
}

// Answers a request whose lookup ran out of time or memory. This is little work, so it's done at
// once, and doesn't wait for a core behind other costly words.
fn respond_over_limit(lexicon: Lexicon, request: Request) -> Text {
  claim is_response_over_limit(result, lexicon, request) and result.size <= request.size_limit()

  forms = look_up_speaker_forms(lexicon, request)
  if forms.is_empty() {
    return reply.refusal(request.id, :too_complex, "there are too many ways to read this word")
  }

  reply.page(request.id, forms, :speakers_only, request.skip_count(), request.size_limit())
}

// Returns none for a datagram that doesn't ask for anything. That covers every reply, so a forged
// datagram can't set two servers answering each other forever.
pub fn answer(lexicon: Lexicon, datagram: [u8]) -> Text? {
  claim if result is some(text) {
    if json.decode_strict<Request>(datagram) returns request {
      text.size <= request.size_limit()
        and (is_response(text, lexicon, request)
          or is_response_over_limit(text, lexicon, request)
          or reply.is_refusal(text, request.id, :internal_error))
    } else {
      json.parse(datagram) returns message
        and reply.is_refusal(text, message.at("id").as_int(), :bad_request)
    }
  }

  message = json.parse(datagram) catch _ { return none }
  if not ["analyze", "build", "find"].any(field => message.at(field).has_value()) { return none }

  request = json.decode_strict<Request>(datagram) catch e {
    return reply.refusal(message.at("id").as_int(), :bad_request, e.public_message())
  }

  tasks.isolated(
    limits: lookup_limits,
    () => cores.compute(() => respond(lexicon, request)),
  ) catch stop {
    match stop.reason {
      :cpu | :memory => respond_over_limit(lexicon, request)
      :panic => reply.refusal(request.id, :internal_error, "the server has a bug")
      :canceled | :shutdown => none
    }
  }
}
