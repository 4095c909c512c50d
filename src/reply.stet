// Writes a reply that fits the size that a device can take.
import json { Json }
import ./lexicon { Form }

pub const min_size = 512  // This has room for any reply's id and counts.
const max_size = 65_507   // This is all that UDP carries over IPv4.

pub type ReplySize = Int where min_size <= it <= max_size

// `omitted` counts the results that come after these ones, and didn't fit. `incomplete` is either
// true or left out, and says that the generated analyses weren't counted.
pub data Page {
  id: Int?,
  total: Size,
  omitted: Size,
  incomplete: Bool? = none,
  results: List<Form>,
}

pub Page is Json

// A lookup's results are either all that there are, or just those that speakers gave.
pub type Coverage = complete | speakers_only

pub type ErrorCode =
  | bad_request
  | unknown_stem
  | unknown_meaning
  | conflicting_meanings
  | missing_meaning
  | no_form
  | too_complex
  | internal_error

pub data Refusal { id: Int?, error: ErrorCode, message: Text? }
pub Refusal is Json

// Every form was skipped, is in the page or is counted as omitted, in that order.
spec fn accounts_for(sent: Page, forms: [Form], skipped: Int) -> Bool {
  0 <= skipped
    and sent.total == forms.size
    and skipped + sent.results.size + sent.omitted == forms.size
    and sent.results == forms[skipped..skipped + sent.results.size]
}

pub spec fn is_page(text: Str, id: Int?, forms: [Form], coverage: Coverage, skip: Size) -> Bool {
  any sent: Page {
    json.spells(text, sent)
      and sent.id == id
      and accounts_for(sent, forms, min(skip, forms.size))
      and if coverage is :complete { sent.incomplete is none } else { sent.incomplete == true }
  }
}

pub spec fn is_refusal(text: Str, id: Int?, error: ErrorCode) -> Bool {
  text.size <= min_size and any sent: Refusal {
    json.spells(text, sent) and sent.id == id and sent.error == error
  }
}

// A proof can't tell how long a JSON text is, so this checks the replies that always ought to fit.
fn checked_short(take text: Text) -> Text {
  if text.size > min_size { panic("a reply with no results or message fits any device") }
  text
}

fn encode_page(id: Int?, forms: [Form], coverage: Coverage, start: Size, end: Size) -> Text {
  incomplete = if coverage is :speakers_only { some(true) } else { none }
  json.encode(Page {
    id,
    total: forms.size,
    omitted: forms.size - end,
    incomplete,
    results: forms[start..end],
  })
}

// Passes over the first `skip` forms, and sends as many of the next as fit. It stops at the first
// that doesn't, or a short generated form could be sent in place of a speaker's longer one.
pub fn page(id: Int?, forms: [Form], coverage: Coverage, skip: Size, max_bytes: ReplySize) -> Text {
  claim is_page(result, id, forms, coverage, skip)
  claim result.size <= max_bytes

  // A form is only left out if the page would be too large with it.
  claim json.try_decode<Page>(result) is some(sent)
    and (sent.omitted == 0
      or encode_page(id, forms, coverage, min(skip, forms.size), forms.size - sent.omitted + 1).size
        > max_bytes)

  start = min(skip, forms.size)
  var end = start
  while end < forms.size and encode_page(id, forms, coverage, start, end + 1).size <= max_bytes {
    end += 1
  }

  text = encode_page(id, forms, coverage, start, end)
  if end == start { checked_short(text) } else { text }
}

// A message can quote a long name from the request, so it's left out if it doesn't fit.
pub fn refusal(id: Int?, error: ErrorCode, message: Str) -> Text {
  claim is_refusal(result, id, error)

  text = json.encode(Refusal { id, error, message })
  if text.size <= min_size { return text }
  checked_short(json.encode(Refusal { id, error, message: none }))
}
