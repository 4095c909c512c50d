# Verb Pieces Lookup

A Cherokee verb carries much of its meaning in prefixes and suffixes, so learners often can't find
it in a dictionary. This is a UDP server that helps them, from tables that speakers write. A
classroom device sends it a word to take apart, or asks it to build one. The reply shows each piece
of the word, and the sound changes between them.

The server comes with no Cherokee of its own. The vocabulary in example/ and in the tests is
invented, and in it `zo` + `pira` + `ef` makes `zopiréf`, "I walked". That word shows the terms that
this page uses:
- A *stem* is the core of a verb. The stem named `walk` sounds like `pira`.
- An *affix* is a prefix or a suffix, and its name is a *meaning*. The meaning `i` is the prefix
  `zo`, and `past` is the suffix `ef`. Stems and affixes are a word's *pieces*.
- A *slot* is a place in the word that holds at most one piece. Here the slots `person`, `stem` and
  `tense` are filled. Those are required, and others, such as `negation`, may stay empty.
- A *rule* changes sounds where two pieces meet. Here `a` and `e` merge into `é`.
- A *speaker's form* is a whole word that a speaker gave for a stem and its meanings. It always
  takes the place of the *generated* form, which the server makes from the pieces and rules.

## Running it
Build the server, and start it on the example's tables:

    stet build
    tmp/main --listen 127.0.0.1:9000 --tables example

Then, from bash in another terminal, ask it to build "I walked":

    exec 3<>/dev/udp/127.0.0.1/9000
    echo '{"id":1,"build":"walk","meanings":["i","past"]}' >&3
    dd bs=64k count=1 status=none <&3

It sends this reply, all on one line:

```json
{"id":1,"total":1,"omitted":0,"results":[
  {"word":"zopiréf","source":"generated","pieces":[
    {"slot":"person","name":"i","gloss":"I","form":"zo"},
    {"slot":"stem","name":"walk","gloss":"walk","form":"pira"},
    {"slot":"tense","name":"past","gloss":"in the past","form":"ef",
     "change":{"rule":"a and e merge","left":"a","right":"e","becomes":"é"}}]}]}
```

To take the word apart, send `{"id":1,"analyze":"zopiréf"}`, which gets the same reply.

To serve a classroom, listen on `0.0.0.0:9000`. There's no sign-in or encryption, so the server only
answers loopback, private and link-local addresses. To choose the networks yourself, add
`--allow 192.0.2.0/24` for each.

## Requests and replies
Each is one datagram of JSON. A request has exactly one of `analyze`, `build` and `find`.

| A request's field | What it is |
|-|-|
| `analyze` | A word to take apart |
| `build` | The name of the stem to build a word from |
| `find` | A word in everyday spelling, which may lack its accents |
| `meanings` | A list of meanings in any order, to build with or to narrow a `find` |
| `stem` | A stem's name, to narrow a `find` |
| `id` | An optional whole number, which the reply repeats |
| `max_bytes` | The largest reply to send, from 512 to 65507. The default is 1400 |
| `skip` | How many results to pass over. The default is 0 |

- Any of those fields may be null, which counts as left out.
- It's a `bad_request` to ask for two things, to send `stem` without `find`, or to send a meaning
  with `analyze`.
- An `analyze` lists speakers' forms first, and then generated ones, with the fewest pieces first.
- `source` is `"generated"` or `"speaker"`. A speaker's form also has `speaker`, with their name.
- If a speaker's form shows its pieces' sounds, `pieces_source` says who split it. That's `"speaker"`
  if their row has `pieces`, even where the tables agree, and `"generated"` if the tables did. An
  unsplit form and a generated one have no such field.
- A piece's `form` is its sounds, and its `change` is what happened where it met the pieces before
  it.
- `omitted` is how many more results didn't fit. Ask again with `skip` to get them, or with a larger
  `max_bytes` if not even one fit.
- `"incomplete":true` says that analyzing or finding ran out of time or memory, so the generated
  results weren't counted. The results are just the speakers' forms, and `total`, `omitted`, `skip`
  and `max_bytes` cover those alone. No other reply has this field.
- A refusal looks like `{"id":1,"error":"unknown_stem","message":"…"}`. The other errors are
  `unknown_meaning`, `conflicting_meanings`, `missing_meaning`, `no_form`, `bad_request`,
  `too_complex` and `internal_error`.
- Datagrams can be lost, so ask again if no reply comes.

### Finding a word from its everyday spelling
`{"find":"zopiref"}` gets the reply above too, with `"match":"loose"` in its result. It gives every
form that the server builds whose word has the same *plain spelling*. That's the word without its
accents, dashes and spaces, and with each letter replaced that has a row in letters.csv. The joining
rules still work on the true sounds, so forgiving a spelling never makes a new word.

- Each result is just as building gives it, plus `match`. That's `"exact"` if analyzing the word as
  sent would list the result, and otherwise `"loose"`. No other request's results have this field.
- Speakers' exact forms come first, then their loose ones, then generated exact ones and generated
  loose ones. In each group, speakers' forms keep their table's order, and generated ones have the
  fewest pieces first.
- `{"find":"zopiref","stem":"walk","meanings":["past"]}` keeps only results with that stem and all
  those meanings, and `total` counts those. Either field can be left out, as can required slots.
  The names are matched as in building, so their accents count.

## The tables
The tables are five CSV files in UTF-8, which a spreadsheet can save, and an optional sixth. Start
from a copy of example/. The server reads them as it starts, and if it finds a mistake it names the
file and row, and exits with 2. Columns in *italics* can be left out, and any table can have a
*notes* column. A cell lists several things with spaces between them.

A cell with a line break anywhere in it is a mistake, even under *notes*, since two stray quotes
would make one such cell of all the rows between them. A quoted cell on one line is fine.

| File | Columns |
|-|-|
| slots.csv | slot, required, *default* |
| stems.csv | stem, form, gloss, *classes*, *when* |
| affixes.csv | slot, meaning, form, gloss, *classes*, *when* |
| rules.csv | rule, left, right, becomes, *after*, *before*, *left_piece*, *right_piece* |
| forms.csv | word, stem, meanings, speaker, *pieces* |
| letters.csv, which is optional | letter, plain |

**Slots** are listed in the order of the word, and one is named `stem`. Each holds at most one piece.
`required` is yes or no.

A required slot, other than the stem's, can have one of its own meanings as its `default`. The
example has none, so there `{"build":"walk"}` gets `missing_meaning`. With this as slots.csv, it
gives `apira`:

    slot,required,default
    negation,no,
    person,yes,they
    stem,yes,
    repetition,no,
    tense,yes,present

A `build` uses no defaults if a speaker gave a form for exactly the stem and meanings that it names.
Otherwise it uses the default of every slot that it leaves empty, even if using just some would lead
to a speaker's form, and the reply is the one that naming them would get. The first required slot
that's still empty gets `missing_meaning`, which goes ahead of `no_form`. Defaults change nothing
for `analyze` or `find`, and aren't added to the rows of forms.csv.

**Stems and affixes** have their sounds under `form`, without hyphens, and an affix with a blank
`form` is silent. The `gloss` is the translation that a learner is shown. A *class* is a name of
your own for a group of pieces, and a piece's *labels* are its name, its slot and its classes. If a
piece sounds different in different words, give it a row for each way, and the first whose `when`
holds is used. `state !past` holds if some piece of the word has the label `state`, and none has
`past`.

A class that no `when`, `left_piece` or `right_piece` names, with or without `!`, may be misspelled.
As the server starts, it warns of each in one line on standard error, and goes on. The line has the
file and row where the class first appears, taking stems.csv before affixes.csv.

**Rules** apply as the pieces are joined from left to right. Where the word so far ends with `left`
and the next piece begins with `right`, the two are replaced by `becomes`. Any of those can be blank.
Each join uses only the first rule that matches, and silent pieces are passed over. `after` asks for
a sound just before `left`, and `before` for one just after `right`, in the same piece. `left_piece`
and `right_piece` ask for a label of the piece on that side. All but `becomes` can list choices.

**Forms** are whole words that speakers gave. If the tables make the same word, it's shown with
their pieces. Otherwise its pieces have meanings but no `form`, unless `pieces` splits it, as in
`zo-m-ef`. That has a part for the stem and for each meaning, in the order of the slots.

A form's `meanings` have to fill every required slot, even with a silent affix. If the form really
has no tense, say so by `!` and the slot's name, as in `i !tense`. Then `pieces` has no part for that
slot, and a device gets the form by asking for just `i`, since requests don't take `!`. That request
gets the speaker's form even if tense has a default. It's a mistake to put `!` before anything but a
required slot that the row leaves empty.

**Letters** say what else `find` forgives, and change nothing for the other requests. The row `p,b`
makes p count as b, `x,ks` makes x count as ks, and a blank `plain` drops the letter. A `letter` is
exactly one letter or a sign such as `:`, and has just one row. Neither cell may have an accent, and
no `plain` may contain a letter that has a row.

## Limits
- A lookup gets 2 s of processor time and 256 MiB, which is enough for about 100,000 analyses of a
  short word. It's fewer for a long one, or where an affix has thousands of rows. Past that, a word
  that speakers gave gets their forms, marked `incomplete`. Any other is refused as `too_complex`,
  even if the server built it. A `find` has the same limits, and past them gets the speakers' forms
  that it would have kept, if there are any. Narrowing it makes less to search.
- Once a speaker gives a form for a stem and meanings, the regular word that it replaces is never
  offered for them, by analyzing or finding. A learner who sends that word may get no results.
- A speaker's form replaces the word for exactly its meanings. One more meaning, even a silent one,
  gets a generated word.
- A short row's missing cells are blank.
- letters.csv needs exactly that name, and a broken link counts as no table.
- A `word` cell is one word, and signs such as `Ø` or `/` in a form are sounds. Each variant needs
  its own row.
- Nothing warns of a `when` that can't hold, or of a rule that an earlier one hides.
- The syllabary isn't converted, so a word in it doesn't find its pieces in romanized tables.
  Speakers can add a syllabary spelling as one more form.
- Cheap lookups don't go ahead of other devices' costly ones. If 30 addresses send a word that's over
  the limits at once, the next device waits about 4 s on four cores, and with hundreds it gets no
  reply.
- Requests from one address are answered one at a time, and one that isn't answered in 10 s is
  dropped. So is one that arrives while its address already has 256 under way, or has any while the
  server has 1,024. With 2,048 under way, the server reads no more until one is done.

## What's proved, and what's tested
In short, it's proved that a speaker's form always goes ahead of a generated one and is labeled as
theirs, that a built word can be analyzed and found again, that every result is a word that the
server builds, and that a reply fits the device and counts its results or says that it's incomplete.
It isn't proved that a lookup stays within its limits, or that a reply comes.

Reading the tables, choosing each piece's sounds and the right rule, and deciding which spellings
count as the same are only tested. `stet prove` checks the proofs, and `stet test --scripts` runs
the tests.

### In more detail
**Proved,** for any tables once they're read. Any request may get `internal_error`, or go over its
limits and get `too_complex` or an `incomplete` page. So the rules on which results you get are for
lookups that finish.
- Building gives exactly the speakers' forms if there are any, and otherwise a generated word if the
  tables can make one. The word has the stem and every meaning that you named, once each. Defaults
  and `missing_meaning` work as described above, where your names are known and don't conflict. You
  never get `missing_meaning` for a slot that's optional or has a default.
- Analyzing a word that was built recovers the same pieces and sound changes. Every analysis is of
  the word that you sent, and building its stem and meanings gives it again.
- Finding gets a built word by any spelling with the same plain spelling, unless you narrow it away.
  Every result has your word's plain spelling and the names that you narrowed by, is a form that
  building gives, and has the right `match`. Other requests give no `match`.
- Analyzing and finding list their results in the order given above, and none comes twice.
- A form labeled as a speaker's has the word, speaker, stem and meanings of its own row of
  forms.csv, and the right `pieces_source`. It leaves a required slot empty only where the row says
  so with `!`. All other forms are labeled as generated.
- The pieces are in the order of the slots, and each has its own slot and gloss. They and the sound
  changes add up to the word, unless it's unsplit. A speaker's word may differ from them in how it
  was typed, such as its capitals.
- A reply is a refusal or a page of the results, and is within `max_bytes`. A page ends early only
  if the next result wouldn't fit, and its counts are exact unless it's `incomplete`. A reply
  repeats your `id`, if that's written in plain digits and fits a signed 64-bit integer.
- An `analyze` or a `find` that goes over its limits gets an `incomplete` page of just the speakers'
  forms, if any are among its results, and never `too_complex`.
- A datagram gets at most one reply, which goes to its sender, and only after the check of networks
  has passed. The check itself is only tested.

**Checked as it runs.** The proofs rely on these checks, and only tests show that they pass:
- As the server starts, that one required slot holds the stems, that the names of stems and meanings
  all differ and are in their normal spelling, and that only a required slot has a default, which is
  one of its own meanings.
- On every build, that a generated word is in its normal spelling. If it weren't, the reply would
  be `internal_error`.
- On every reply with no results or message, that it fits in 512 bytes.

Each lookup's time and memory are also limited as it runs. The limit on memory is loose, and costly
words from many devices can take about 600 MB for each core.

**Only tested:**
- Reading the CSV files, turning their rows into slots, defaults, pieces, rules and letters, and
  reporting mistakes and unused classes. That includes that no row swallows another's line.
- Which JSON counts as a request, which gets `bad_request`, and what a field stands for if it's null
  or left out. The rules on results start from a request that was accepted.
- Which spellings count as the same word, and each character's plain spelling. The proofs take both
  from the code. They're tried on every assigned character of Unicode.
- Choosing the right sounds for a piece and the right rule, and splitting a speaker's word where
  they did. Whole replies are compared with a slow model, on random languages.
- That an ordinary word stays within the limits, on several large invented languages. In some, each
  of 10,000 stems has its own affix rows. In others, consonants drop and some affixes are just a
  letter that letters.csv drops.
- That a reply is only `incomplete` or `too_complex` when its lookup went over a limit.
- Which error a refusal gives, apart from the above, and which datagrams and networks get no reply.
- Taking turns, and dropping a request that's late or that comes in a flood. test/run.py also runs
  the built server with 10,000 stems and 100 devices, and floods it with costly words and with a
  stranger's datagrams.

## Reading the code
A request goes from src/server.stet to src/protocol.stet, which asks src/lexicon.stet for its
results. Words are built in src/grammar/generating.stet, analyzed in src/search.stet and found in
src/loose.stet, and src/tables.stet reads the tables. NOTES.md lists the rules that must always
hold. src/promises.stet states those on results as claims, and `answer` in src/protocol.stet ties
them to the reply.
