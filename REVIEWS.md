# Reviews

## 2027-01-08, at 15c5633
I ran the built server and tried:
- 3,000 random languages against a new model written from README.md, with defaults, stacked accents,
  letters tables, narrowing and paging. All 98,000 builds, analyses and finds agreed.
- Odd datagrams and the edges of each field, and tables that were doubled, cut short, wrongly
  encoded, linked, or replaced while serving.
- A stranger, a restart, 900 devices at once, floods of costly words, and up to 10,000 stems.

I saw no panic, no wrong word from whole tables, and no wrong credit. The three bugs are all wrong
refusals.

### Bugs
**1. A null `meanings`, `skip` or `max_bytes` is refused.**
- Input: on the example, `{"id":1,"analyze":"zumo","meanings":null}`. The same goes for
  `"skip":null` and `"max_bytes":null`, and for `"meanings":null` in a `find` or in a `build` of a
  stem alone with defaults.
- Right answer: Speaker A's `zumo`. NOTES.md says "A field that's null, such as `stem`, counts as
  left out", and many JSON libraries write an unset field as null.
- It did: `{"id":1,"error":"bad_request","message":"\"meanings\": is null"}`. A null `id`, `stem`,
  `build` or `find` is accepted.

**2. A build that leaves out a required meaning can get `no_form`, and not `missing_meaning`.**
- Input: in the example's stems.csv, change `eat,fe,,,` to `eat,fe,,,present`, so that each of eat's
  forms names its tense. Send `{"build":"eat","meanings":["i"]}`.
- Right answer: `missing_meaning` for tense, as walk with `i` gets from the same tables. README.md
  says "A required slot with no default gets `missing_meaning`", and so does the ticket on defaults.
- It did: `no_form`, with "the tables have no form of "eat" for this word". So the learner isn't
  told to add a tense, though eat with `i present` gives `zofe`.

**3. A built word with 10 analyses is refused as `too_complex`, if each verb has its own affix
rows.**
- Input: these tables, with no speakers' forms. Build v0 with `a0 past`, and analyze the `bababef`
  that it gives.
  - The slots are stem, aspect, repetition and tense, and only repetition is optional.
  - The stems v0 to v9999 are the first 10,000 forms of the shape CVCVC in alphabetical order, with
    C from `bfkmnprstz` and V from `aeiou`. So v0 is `babab`.
  - The aspects a0 to a4 each have a row for every stem. Aspect n's row with the `when` v*i* has
    form number (n + *i*) mod 5 of: silent, `a`, `e`, `i`, `o`, counting from 0.
  - The other affixes are `repetition,again,i` and `tense,past,ef`.
  - The one rule drops a vowel before a vowel. Its `left` and `before` each list 24: `a e i o u v`,
    bare and with an acute, a grave and a circumflex.
- Right answer: the 10 analyses, which `find` gives for the same word. SPEC.md says that analyzing a
  generated word recovers its pieces, and README.md that the limits are enough for about 100,000.
- It did: `too_complex`, three times out of three. With 5,000 stems it answers in 0.9 s, and with
  five classes in place of the stems' own rows, in under 0.01 s. On fuller random tables of this
  kind with 10,000 stems, 4 of 100 built words were refused.

### For the owner to decide
- **Defaults and `!tense`** (the open question in NOTES.md). With the defaults `they` and `present`,
  and a speaker's `zufo` for eat with `i !tense`, eat with `i` gives `zufo`. The ticket would give
  `zofe`. Yet eat alone gives the generated `afe`, even if a speaker gave `afo` for `they !tense`.
- **One more meaning brings back a replaced word.** On the example, speakers replaced `zofarnef`,
  but eat with `not i past` gives the generated `bizofarnef`. Nothing warns that the verb is
  irregular there.
- **A row with too few cells is read as if the rest were blank.** With the example's rules.csv cut
  off after `a and e merge,a,e`, the server starts with no warning, and walk with `i past` is
  `zopirf`.
- **A letters.csv that's a broken link counts as no table,** with no warning.
- **A form's `word` can be anything.** `zuma, zume` is taken as one word, so finding `zuma` gives
  nothing. If it's written `zo-zub`, `find` matches `zozub` but `analyze` doesn't.

Two limits that the owner has already settled are as README.md says. A replaced word such as
`zofarnef` gets no results, and 30 devices' costly words held up a speaker's form for 4 s.

## 2027-01-08, at 03c47a0
The code is the same as in the review above, so I looked elsewhere. I ran the built server and tried:
- Analyzing and finding built words in large languages with tone and length, under 11 sets of rules
  that drop, merge, insert or swap vowels and consonants, with letters tables that drop or merge.
  Also a pronoun with 1,200 forms that depend on silent meanings.
- Slips in hand-kept tables: stray quotes, line endings, row numbers after blank lines and cells of
  several lines, rows that can never apply, odd splits, the syllabary, and rules that erase a word.
- IPv6, forms of `--allow`, a second server on the same port, and the order of results across
  restarts. Memory stayed flat over 200,000 requests from 20,000 addresses, and 50,000 stems with
  200,000 speakers' forms loaded in 9 s.

I found one new bug, a wrong refusal. I saw no panic, and no wrong word from correct tables.

### Bug
**`find` refuses ordinary words as `too_complex`, even with only four stems, where a consonant
drops before a consonant and some affixes are just a letter that letters.csv drops.**
- Input: the example, with these additions. Send `{"find":"zopiref"}`.
  - slots.csv ends with nine optional slots, `s0,no,` to `s8,no,`.
  - Each has two affixes, as in `s0,m0ʔ,ʔ,gloss,` and `s0,m0k,k,gloss,`.
  - rules.csv ends with `a consonant drops,C,,,,C,,`, where each C is `b f h k m n p r s t w z ʔ`.
  - letters.csv has the one row `ʔ,`.
- Right answer: a `total` of 1, the loose `zopiréf`. I built walk with `i past` and all 19,683 ways
  to fill the new slots, and no other word has that plain spelling. The ticket on `find` says "An
  ordinary word has to stay well within the limits, however many marks it lacks".
- It did: `too_complex`, three times out of three, after about 0.5 s. So did finding the exact
  `zopiréf`, narrowing by the stem walk, and finding `qqq`, which matches nothing. Finding `zumo`
  gave an `incomplete` page. Analyzing `zopiréf` takes under 0.01 s, as does the same `find` without
  letters.csv. With eight new slots it's answered in about 0.2 s.
- Larger tables have it too. I made 12 random languages of 3,000 stems, with slots like those of
  `a_learner_leaves_out_every_mark` in test/run.py. Their two rules were that one and "a vowel drops
  before a vowel", and 2 to 13 of their 503 affix rows were a bare `ʔ`. Finding a built word was
  refused for 58 of 96 words, and for every word in 7 of the languages. Analyzing answered all 96.
  No stem had its own affix rows, so README.md's remark on bug 3 above doesn't cover this.

### For the owner to decide
Each is a change to the example. The server starts with no warning on all of them.
- **Two stray quotes swallow a speaker's row.** Add `zimo,eat,you past,Speaker A,,"` and then
  `zamo,eat,they past,Speaker A,,"` to forms.csv, as someone typing ditto marks in a text editor
  might. Eat with `they past` gives the generated `afarnef`. With the quotes under `speaker`, `zimo`
  is credited to a name that has a line break and the next row in it. Both files are valid CSV.
- **A `when` that can never hold is accepted.** With the stem rows `go,ket,go,,past future` and
  `go,mo,,,`, go with `i past` is `zomef`, and `ket` is never used. A list means "any of these" in
  `left_piece`, so a speaker could well mean that here.
- **So is a rule that an earlier one always hides,** such as `special,a,e,o,,,walk,` at the end of
  rules.csv. Walk with `i past` stays `zopiréf`.
- **A silent optional affix brings back the very word that speakers replaced.** With
  `repetition,once,,once,`, analyzing `zofarnef` gives it as generated, for eat with `i once past`.
  That follows NOTES.md, but README.md's limits may lead a speaker to think that the word is gone.
- **Signs in a form are taken as sounds.** `Ø` for a silent affix gives `zopiraøef`, and `ka/ko` gives
  `zopiraka/kef`. `#NAME?`, which a spreadsheet may save for `-ka`, gives `zopira#name?ef`.
- **`Letters.csv` with a capital counts as no table,** where file names are case-sensitive.
- **README.md's "about 100,000 analyses" is for short words.** 91,390 analyses of 5 pieces were
  counted, and 50,388 of 16 pieces, but 92,378 of 18 pieces got `too_complex`.
