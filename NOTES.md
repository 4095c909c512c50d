# Notes

## Open questions
None.

## Rules that must always hold
1. If a speaker gave a form for what I mean, I get that form, and never a generated one. When I
   look up a word, I get what speakers said of it first, however many other readings it has.
2. I can always tell a speaker's form from a generated one. Nothing is credited to a speaker who
   didn't give it, and that includes the split.
3. If the server built a word for me, analyzing that word gives me the same pieces back.
4. Every analysis is true: asking for its stem and meanings builds the word that I looked up.
5. A reply fits my device, and either counts every result exactly or tells me that it's incomplete.
6. The pieces and sound changes that I'm shown add up to the word.
7. If the server builds a word, I find it by any spelling with the same plain spelling, unless I
   narrowed it away or am told that the lookup went over its limits.
8. Every result of a `find` shows the word as it's truly spelled, and tells me if that differs from
   what I typed. Forgiving a spelling never makes a new word, or brings back a replaced one.
9. I never get `missing_meaning` for a slot that has a default.
10. A default never replaces a meaning that I named.
11. No line of a table is silently swallowed by another row's cell.
12. I never get `no_form` while a required slot is still empty.
13. A null field gets the same reply as leaving it out.

## Other rules
- Words and names match whatever their case, the spaces around them, the way an accent was typed and
  any invisible characters in them. `'`, `’`, `‘` and `ʼ` are one letter, and other marks such as `ʔ`
  are letters of their own. Accents themselves count, except in the word of a `find`, and a rule for
  `v` doesn't match `v̀`.
- For a plain spelling, an accent is any of Unicode's combining marks, and a dash is any of its dash
  punctuation. A letter such as `ł` has no accent to take off, so it needs a row in letters.csv.
- A word whose plain spelling is empty is found like any other.
- A letters.csv that's there has to be readable and have its header. A `plain` that contains a
  letter with a row is only reported once that table has no other mistake.
- A line break in a cell is an LF or a CR. Unicode's other separators, such as U+2028, can't end a
  row, and count as spaces.
- Sounds in the tables can't have a dash, a comma, a semicolon or a space. Nor can a class have a
  comma or a semicolon.
- If several choices in a rule's `left` or `right` match, the one that's listed first is used.
- A speaker's word is sent as they wrote it. A generated one is in lower case.
- A `build` uses no defaults if a speaker gave a form for exactly the stem and meanings that it
  names. Otherwise it uses the default of every slot that it leaves empty, even if using just some
  of them would lead to a speaker's form.
- A speaker's form may have meanings that the tables have no form for.
- If a row of forms.csv leaves several required slots empty without a `!`, the message names the
  first.
- Several speakers' forms for the same meanings are all given, in the order of forms.csv. Generated
  analyses are listed with the fewest pieces first, and those with as many in no set order.
- A speaker's `pieces` have to spell the word, either through the joining rules or as they stand.
- Stems, meanings, classes and slots all need different names, except that a slot's only affix may
  have the slot's name.
- A warning gives a class in its normal spelling. Tables with a mistake get no warnings.
- A word with no analyses gets a `total` of 0, and not an error.
- A refusal's `message` is left out if the reply would be over 512 bytes.
- A datagram gets no reply unless it's a JSON object with `analyze`, `build` or `find`.
- A field that no request can have is a `bad_request`, even if it's null.
