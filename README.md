# Verb Pieces Lookup

A UDP server that builds and takes apart Cherokee verb forms, from tables written by speakers. It
shows each piece of a word, and the sound changes between them. It comes with no Cherokee of its
own: the vocabulary in example/ and in the tests is invented.

    stet build
    tmp/main --listen 127.0.0.1:9000 --tables example

Then ask it something, from bash in another terminal:

    exec 3<>/dev/udp/127.0.0.1/9000
    echo '{"id":1,"build":"walk","meanings":["i","past"]}' >&3
    dd bs=64k count=1 status=none <&3

To serve a classroom, listen on `0.0.0.0:9000`. There's no sign-in or encryption, so the server only
answers loopback, private and link-local addresses. To choose the networks yourself, add
`--allow 192.0.2.0/24` for each.

## Requests and replies
Each is one datagram of JSON. The request above and `{"id":1,"analyze":"zopiréf"}` both get this:

```json
{"id":1,"total":1,"omitted":0,"results":[
  {"word":"zopiréf","source":"generated","pieces":[
    {"slot":"person","name":"i","gloss":"I","form":"zo"},
    {"slot":"stem","name":"walk","gloss":"walk","form":"pira"},
    {"slot":"tense","name":"past","gloss":"in the past","form":"ef",
     "change":{"rule":"a and e merge","left":"a","right":"e","becomes":"é"}}]}]}
```

| A request's field | What it is |
|-|-|
| `analyze` | A word to take apart |
| `build`, `meanings` | Or else a stem's name, and a list of meanings in any order |
| `id` | An optional whole number, which the reply repeats |
| `max_bytes` | The largest reply to send, from 512 to 65507. The default is 1400 |
| `skip` | How many results to pass over. The default is 0 |

- `source` is `"generated"` or `"speaker"`. A speaker's form also has `speaker`, with their name.
- A piece's `change` is what happened where it met the pieces before it.
- `omitted` is how many more results didn't fit. Ask again with `skip` to get them, or with a larger
  `max_bytes` if not even one fit.
- A refusal looks like `{"id":1,"error":"unknown_stem","message":"…"}`. The other errors are
  `unknown_meaning`, `conflicting_meanings`, `missing_meaning`, `no_form`, `bad_request`,
  `too_complex` and `internal_error`.
- Datagrams can be lost, so ask again if no reply comes.

## The tables
They're five CSV files in UTF-8, which a spreadsheet can save. Start from a copy of example/. The
server reads them as it starts, and if it finds a mistake it names the file and row, and exits
with 2. Columns in *italics* can be left out, and any table can have a *notes* column. A cell lists
several things with spaces between them.

| File | Columns |
|-|-|
| slots.csv | slot, required |
| stems.csv | stem, form, gloss, *classes*, *when* |
| affixes.csv | slot, meaning, form, gloss, *classes*, *when* |
| rules.csv | rule, left, right, becomes, *after*, *before*, *left_piece*, *right_piece* |
| forms.csv | word, stem, meanings, speaker, *pieces* |

**Slots** are listed in the order of the word, and one is named `stem`. Each holds at most one piece.
`required` is yes or no.

**Stems and affixes** are written without hyphens, and an affix with a blank form is silent. A
piece's *labels* are its name, its slot and its classes. If it has several forms, give it a row for
each, and the first whose `when` holds is used. `state !past` holds if some piece of the word has
the label `state`, and none has `past`.

**Rules** apply as the pieces are joined from left to right. Where the word so far ends with `left`
and the next piece begins with `right`, the two are replaced by `becomes`. Any of those can be blank.
Each join uses only the first rule that matches, and silent pieces are passed over. `after` asks for
a sound just before `left`, and `before` for one just after `right`, in the same piece. `left_piece`
and `right_piece` ask for a label of the piece on that side. All but `becomes` can list choices.

**Forms** are whole words that speakers gave. If the tables make the same word, it's shown with
their pieces. Otherwise its pieces have meanings but no `form`, unless `pieces` splits it, as in
`zo-m-ef`. That has a part for the stem and for each meaning, in the order of the slots.

## What's proved, and what's tested
These are proved for any tables once they're read, and for any lookup that finishes:
- If speakers gave forms for a stem and meanings, building it returns exactly those. Analyzing a
  word lists all that speakers gave for it first.
- Those forms are labeled as a speaker's, with the right name. All others are labeled as generated.
- Analyzing a generated word recovers the same pieces and sound changes.
- A generated analysis has the word that was asked about, and is just what some stem and meanings
  build.
- A generated word's pieces and sound changes add up to the word.
- A reply has its results in order, and its `total` and `omitted` are exact. If it has any results,
  it's within `max_bytes`.

The rest is only tested. That includes reading the tables and requests, normalizing a word's
spelling, choosing the right forms and rules, the pieces of a speaker's form, listing no analysis
twice, sending as many results as fit, and the size of a reply that has none. Both lookups are
compared with a slow model on random languages. test/run.py runs the built server with 10,000 stems
and 100 devices, and floods it with costly words. Each lookup's time and memory are limited as it
runs.
