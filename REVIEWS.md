# Reviews

## 2027-01-08, at 15c5633
I ran the built server and tried:
- 3,000 random languages against a new model written from README.md, with defaults, stacked accents,
  letters tables, narrowing and paging. All 98,000 builds, analyses and finds agreed.
- Odd datagrams and the edges of each field, and tables that were doubled, cut short, wrongly
  encoded, linked, or replaced while serving.
- A stranger, a restart, 900 devices at once, floods of costly words, and up to 10,000 stems.

I saw no panic, no wrong word from whole tables, and no wrong credit. The three bugs are all wrong
refusals.

### Bugs
**1. A null `meanings`, `skip` or `max_bytes` is refused.**
- Input: on the example, `{"id":1,"analyze":"zumo","meanings":null}`. The same goes for
  `"skip":null` and `"max_bytes":null`, and for `"meanings":null` in a `find` or in a `build` of a
  stem alone with defaults.
- Right answer: Speaker A's `zumo`. NOTES.md says "A field that's null, such as `stem`, counts as
  left out", and many JSON libraries write an unset field as null.
- It did: `{"id":1,"error":"bad_request","message":"\"meanings\": is null"}`. A null `id`, `stem`,
  `build` or `find` is accepted.

**2. A build that leaves out a required meaning can get `no_form`, and not `missing_meaning`.**
- Input: in the example's stems.csv, change `eat,fe,,,` to `eat,fe,,,present`, so that each of eat's
  forms names its tense. Send `{"build":"eat","meanings":["i"]}`.
- Right answer: `missing_meaning` for tense, as walk with `i` gets from the same tables. README.md
  says "A required slot with no default gets `missing_meaning`", and so does the ticket on defaults.
- It did: `no_form`, with "the tables have no form of "eat" for this word". So the learner isn't
  told to add a tense, though eat with `i present` gives `zofe`.

**3. A built word with 10 analyses is refused as `too_complex`, if each verb has its own affix
rows.**
- Input: these tables, with no speakers' forms. Build v0 with `a0 past`, and analyze the `bababef`
  that it gives.
  - The slots are stem, aspect, repetition and tense, and only repetition is optional.
  - The stems v0 to v9999 are the first 10,000 forms of the shape CVCVC in alphabetical order, with
    C from `bfkmnprstz` and V from `aeiou`. So v0 is `babab`.
  - The aspects a0 to a4 each have a row for every stem. Aspect n's row with the `when` v*i* has
    form number (n + *i*) mod 5 of: silent, `a`, `e`, `i`, `o`, counting from 0.
  - The other affixes are `repetition,again,i` and `tense,past,ef`.
  - The one rule drops a vowel before a vowel. Its `left` and `before` each list 24: `a e i o u v`,
    bare and with an acute, a grave and a circumflex.
- Right answer: the 10 analyses, which `find` gives for the same word. SPEC.md says that analyzing a
  generated word recovers its pieces, and README.md that the limits are enough for about 100,000.
- It did: `too_complex`, three times out of three. With 5,000 stems it answers in 0.9 s, and with
  five classes in place of the stems' own rows, in under 0.01 s. On fuller random tables of this
  kind with 10,000 stems, 4 of 100 built words were refused.

### For the owner to decide
- **Defaults and `!tense`** (the open question in NOTES.md). With the defaults `they` and `present`,
  and a speaker's `zufo` for eat with `i !tense`, eat with `i` gives `zufo`. The ticket would give
  `zofe`. Yet eat alone gives the generated `afe`, even if a speaker gave `afo` for `they !tense`.
- **One more meaning brings back a replaced word.** On the example, speakers replaced `zofarnef`,
  but eat with `not i past` gives the generated `bizofarnef`. Nothing warns that the verb is
  irregular there.
- **A row with too few cells is read as if the rest were blank.** With the example's rules.csv cut
  off after `a and e merge,a,e`, the server starts with no warning, and walk with `i past` is
  `zopirf`.
- **A letters.csv that's a broken link counts as no table,** with no warning.
- **A form's `word` can be anything.** `zuma, zume` is taken as one word, so finding `zuma` gives
  nothing. If it's written `zo-zub`, `find` matches `zozub` but `analyze` doesn't.

Two limits that the owner has already settled are as README.md says. A replaced word such as
`zofarnef` gets no results, and 30 devices' costly words held up a speaker's form for 4 s.
