# Verb Pieces Lookup

A UDP server that builds and takes apart Cherokee verb forms, from tables written by speakers. It
shows each piece of a word, and the sound changes between them. It comes with no Cherokee of its
own: the vocabulary in example/ and in the tests is invented.

    stet build
    tmp/main --listen 127.0.0.1:9000 --tables example

Then ask it something, from bash in another terminal:

    exec 3<>/dev/udp/127.0.0.1/9000
    echo '{"id":1,"build":"walk","meanings":["i","past"]}' >&3
    dd bs=64k count=1 status=none <&3

To serve a classroom, listen on `0.0.0.0:9000`. There's no sign-in or encryption, so the server only
answers loopback, private and link-local addresses. To choose the networks yourself, add
`--allow 192.0.2.0/24` for each.

## Requests and replies
Each is one datagram of JSON. The request above and `{"id":1,"analyze":"zopiréf"}` both get this:

```json
{"id":1,"total":1,"omitted":0,"results":[
  {"word":"zopiréf","source":"generated","pieces":[
    {"slot":"person","name":"i","gloss":"I","form":"zo"},
    {"slot":"stem","name":"walk","gloss":"walk","form":"pira"},
    {"slot":"tense","name":"past","gloss":"in the past","form":"ef",
     "change":{"rule":"a and e merge","left":"a","right":"e","becomes":"é"}}]}]}
```

| A request's field | What it is |
|-|-|
| `analyze` | A word to take apart |
| `build`, `meanings` | Or else a stem's name, and a list of meanings in any order. A slot that's left out gets its default |
| `find`, `stem`, `meanings` | Or else a word in everyday spelling, with an optional stem's name and meanings to narrow it |
| `id` | An optional whole number, which the reply repeats |
| `max_bytes` | The largest reply to send, from 512 to 65507. The default is 1400 |
| `skip` | How many results to pass over. The default is 0 |

- Any of those fields may be null, which counts as left out.
- `source` is `"generated"` or `"speaker"`. A speaker's form also has `speaker`, with their name.
- If a speaker's form shows its pieces' sounds, `pieces_source` says who split it. That's `"speaker"`
  if their row has `pieces`, even where the tables agree, and `"generated"` if the tables did. An
  unsplit form and a generated one have no such field.
- A piece's `change` is what happened where it met the pieces before it.
- `omitted` is how many more results didn't fit. Ask again with `skip` to get them, or with a larger
  `max_bytes` if not even one fit.
- `"incomplete":true` says that analyzing or finding ran out of time or memory, so the generated
  results weren't counted. The results are just the speakers' forms, and `total`, `omitted`, `skip`
  and `max_bytes` cover those alone. No other reply has this field.
- A refusal looks like `{"id":1,"error":"unknown_stem","message":"…"}`. The other errors are
  `unknown_meaning`, `conflicting_meanings`, `missing_meaning`, `no_form`, `bad_request`,
  `too_complex` and `internal_error`.
- Datagrams can be lost, so ask again if no reply comes.

### Finding a word from its everyday spelling
`{"find":"zopiref"}` gets the reply above too, with `"match":"loose"` in its result. It gives every
form that the server builds whose word has the same *plain spelling*. That's the word without its
accents, dashes and spaces, and with each letter replaced that has a row in letters.csv. The joining
rules still work on the true sounds, so forgiving a spelling never makes a new word.

- Each result is just as building gives it, plus `match`. That's `"exact"` if analyzing the word as
  sent would list the result, and otherwise `"loose"`. No other request's results have this field.
- Speakers' exact forms come first, then their loose ones, then generated exact ones and generated
  loose ones. In each group, speakers' forms keep their table's order, and generated ones have the
  fewest pieces first.
- `{"find":"zopiref","stem":"walk","meanings":["past"]}` keeps only results with that stem and all
  those meanings, and `total` counts those. Either field can be left out, as can required slots.
  The names are matched as in building, so their accents count.
- `find` with `analyze` or `build` is a `bad_request`, and so is `stem` with either of those.

## The tables
They're five CSV files in UTF-8, which a spreadsheet can save, and an optional sixth. Start from a
copy of example/. The server reads them as it starts, and if it finds a mistake it names the file
and row, and exits with 2. Columns in *italics* can be left out, and any table can have a *notes*
column. A cell lists several things with spaces between them.

A cell with a line break anywhere in it is a mistake, even under *notes*, since two stray quotes
would make one such cell of all the rows between them. A quoted cell on one line is fine.

| File | Columns |
|-|-|
| slots.csv | slot, required, *default* |
| stems.csv | stem, form, gloss, *classes*, *when* |
| affixes.csv | slot, meaning, form, gloss, *classes*, *when* |
| rules.csv | rule, left, right, becomes, *after*, *before*, *left_piece*, *right_piece* |
| forms.csv | word, stem, meanings, speaker, *pieces* |
| letters.csv, which is optional | letter, plain |

**Slots** are listed in the order of the word, and one is named `stem`. Each holds at most one piece.
`required` is yes or no.

A required slot, other than the stem's, can have one of its own meanings as its `default`. If a
`build` request has no meaning for that slot, the reply is the one that naming the default would
get, and shows its piece like any other. So with `they` for person and `present` for tense,
`{"build":"walk"}` gives `apira`. The first required slot that's still empty gets
`missing_meaning`, which goes ahead of `no_form`. Defaults change nothing for `analyze` or `find`,
and aren't added to the rows of forms.csv.

**Stems and affixes** are written without hyphens, and an affix with a blank form is silent. A
piece's *labels* are its name, its slot and its classes. If it has several forms, give it a row for
each, and the first whose `when` holds is used. `state !past` holds if some piece of the word has
the label `state`, and none has `past`.

A class that no `when`, `left_piece` or `right_piece` names, with or without `!`, may be misspelled.
As the server starts, it warns of each in one line on standard error, and goes on. The line has the
file and row where the class first appears, taking stems.csv before affixes.csv.

**Rules** apply as the pieces are joined from left to right. Where the word so far ends with `left`
and the next piece begins with `right`, the two are replaced by `becomes`. Any of those can be blank.
Each join uses only the first rule that matches, and silent pieces are passed over. `after` asks for
a sound just before `left`, and `before` for one just after `right`, in the same piece. `left_piece`
and `right_piece` ask for a label of the piece on that side. All but `becomes` can list choices.

**Forms** are whole words that speakers gave. If the tables make the same word, it's shown with
their pieces. Otherwise its pieces have meanings but no `form`, unless `pieces` splits it, as in
`zo-m-ef`. That has a part for the stem and for each meaning, in the order of the slots.

A form's `meanings` have to fill every required slot, even with a silent affix. If the form really
has no tense, say so by `!` and the slot's name, as in `i !tense`. Then `pieces` has no part for that
slot, and a device gets the form by asking for just `i`, since requests don't take `!`. That request
gets the speaker's form even if tense has a default. It's a mistake to put `!` before anything but a
required slot that the row leaves empty.

**Letters** say what else `find` forgives, and change nothing for the other requests. The row `p,b`
makes p count as b, `x,ks` makes x count as ks, and a blank `plain` drops the letter. A `letter` is
exactly one letter or a sign such as `:`, and has just one row. Neither cell may have an accent, and
no `plain` may contain a letter that has a row.

## Limits
- A lookup gets 2 s of processor time and 256 MiB, which is enough for about 100,000 analyses of a
  short word. It's fewer for a long one, or where an affix has thousands of rows. Past that, a word
  that speakers gave gets their forms, marked `incomplete`. Any other is refused as `too_complex`,
  even if the server built it. A `find` has the same limits, and past them gets the speakers' forms
  that it would have kept, if there are any. Narrowing it makes less to search.
- Once a speaker gives a form for a stem and meanings, the regular word that it replaces is never
  offered for them, by analyzing or finding. A learner who sends that word may get no results.
- A speaker's form replaces the word for exactly its meanings. One more meaning, even a silent one,
  gets a generated word.
- A short row's missing cells are blank.
- letters.csv needs exactly that name, and a broken link counts as no table.
- A `word` cell is one word, and signs such as `Ø` or `/` in a form are sounds. Each variant needs
  its own row.
- Nothing warns of a `when` that can't hold, or of a rule that an earlier one hides.
- The syllabary isn't converted, so a word in it doesn't find its pieces in romanized tables.
  Speakers can add a syllabary spelling as one more form.
- Cheap lookups don't go ahead of other devices' costly ones. If 30 addresses send a word that's over
  the limits at once, the next device waits about 4 s on four cores, and with hundreds it gets no
  reply.
- Requests from one address are answered one at a time, and one that isn't answered in 10 s is
  dropped. So is one that arrives while its address already has 256 under way, or has any while the
  server has 1,024. With 2,048 under way, the server reads no more until one is done.

## What's proved, and what's tested
**Proved,** for any tables once they're read. The proofs don't say that a reply comes, or that a
lookup finishes. Any request may get `internal_error`, or go over its limits and get `too_complex`
or an `incomplete` page. So the rules on which results you get are for lookups that finish.

Building:
- If speakers gave forms for a stem and meanings, you get exactly those. Otherwise, if the tables
  can make a word for them, you get a generated one.
- The word has the stem and every meaning that you named, once each. A default never replaces one.
- If a speaker gave a form for exactly what you named, no default is added. Otherwise you get the
  same results or refusal as if you'd named the default of each slot that you left empty. That's
  proved where your names are known and don't conflict.
- You never get `missing_meaning` for an optional slot, or for one that has a default.
- If a required slot is still empty after the defaults, you get `missing_meaning` for the first such
  slot, and never `no_form`. Only a speaker's form, an unknown name or a conflict comes before that.

Analyzing:
- All the forms that speakers gave for the word come first. Generated ones follow, each once, with
  the fewest pieces first.
- Analyzing a word that was built recovers the same pieces and sound changes.
- Every analysis is of the word that you sent, and building its stem and meanings gives it again.

Finding:
- A word that was built is found by any spelling with the same plain spelling, unless you narrow by
  a name that it doesn't have.
- Every result has your word's plain spelling, and the names that you narrowed by. Apart from
  `match`, it's a form that building its stem and meanings gives.
- A result is `"exact"` if analyzing your word would list it, and otherwise `"loose"`. Other
  requests give no `match`.
- The results are in the order given above, and no row of forms.csv or generated form comes twice.

Every result:
- A form labeled as a speaker's has the word, speaker, stem and meanings of its own row of
  forms.csv. It leaves a required slot empty only where the row says so with `!`. All other forms
  are labeled as generated.
- A speaker's form has `pieces_source` `"speaker"` if its row has `pieces`. If not, and the tables
  make the same word, it has `"generated"` and the tables' pieces. Otherwise it's unsplit, with no
  `pieces_source` and no sounds. A generated form never has that field.
- The pieces are in the order of the slots, and each has its own slot and gloss.
- The pieces and sound changes add up to the word, unless it's unsplit. A speaker's word may differ
  from them in how it was typed, such as its capitals.

Every reply:
- It's a refusal, or a page of the results in order, and it's within `max_bytes`. A page ends early
  only if the next result wouldn't fit.
- It repeats your `id`, if that's written in plain digits and fits a signed 64-bit integer.
- `total` and `omitted` count all the results exactly, unless the page is marked `incomplete`.
- If an `analyze` or a `find` goes over its limits, and speakers' forms are among its results, it
  never gets `too_complex`. It gets an `incomplete` page that lists and counts just those forms.
- A datagram gets at most one reply, which goes to its sender, and only after the check of networks
  has passed. The check itself is only tested.

src/promises.stet states these rules for requests, and `answer` in src/protocol.stet ties them to
the reply.

**Checked as it runs.** The proofs rely on these checks, and only tests show that they pass:
- As the server starts, that one required slot holds the stems, that the names of stems and meanings
  all differ and are in their normal spelling, and that only a required slot has a default, which is
  one of its own meanings.
- On every build, that a generated word is in its normal spelling. If it weren't, the reply would
  be `internal_error`.
- On every reply with no results or message, that it fits in 512 bytes.

Each lookup's time and memory are also limited as it runs. The limit on memory is loose, and costly
words from many devices can take about 600 MB for each core.

**Only tested:**
- Reading the CSV files, turning their rows into slots, defaults, pieces, rules and letters, and
  reporting mistakes and unused classes. That includes that no row swallows another's line.
- Which JSON counts as a request, which gets `bad_request`, and what a field stands for if it's null
  or left out. The rules on results start from a request that was accepted.
- Which spellings count as the same word, and each character's plain spelling. The proofs take both
  from the code. They're tried on every assigned character of Unicode.
- Choosing the right form of a piece and the right rule, and splitting a speaker's word where they
  did. Whole replies are compared with a slow model, on random languages.
- That an ordinary word stays within the limits, on several large invented languages. In some, each
  of 10,000 stems has its own affix rows. In others, consonants drop and some affixes are just a
  letter that letters.csv drops.
- That a reply is only `incomplete` or `too_complex` when its lookup went over a limit.
- Which error a refusal gives, apart from the above, and which datagrams and networks get no reply.
- Taking turns, and dropping a request that's late or that comes in a flood. test/run.py also runs
  the built server with 10,000 stems and 100 devices, and floods it with costly words and with a
  stranger's datagrams.
