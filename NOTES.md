# Notes

## Rules that must always hold
src/promises.stet follows this list, in the same order.

Every result:

1. If a speaker gave a form for what I mean, I get that form, and never a generated one. When I
   look up a word, I get what speakers said of it first, however many other readings it has.
2. I can always tell a speaker's form from a generated one. Nothing is credited to a speaker who
   didn't give it, and that includes the split.
3. The pieces and sound changes that I'm shown add up to the word.

Building:

4. A default never replaces a meaning that I named.
5. I never get `missing_meaning` for a slot that has a default, or `no_form` while a required slot
   is still empty.

Analyzing:

6. If the server built a word for me, analyzing that word gives me the same pieces back.
7. Every analysis is true: asking for its stem and meanings builds the word that I looked up.

Finding:

8. If the server builds a word, I find it by any spelling with the same plain spelling, unless I
   narrowed it away or am told that the lookup went over its limits.
9. Every result of a `find` shows the word as it's truly spelled, and tells me if that differs from
   what I typed. Forgiving a spelling never makes a new word, or brings back a replaced one.

Datagrams and tables:

10. A reply fits my device, and either counts every result exactly or tells me that it's incomplete.
11. A null field gets the same reply as leaving it out. But a field that no request can have is a
    `bad_request`, even if it's null.
12. No line of a table is silently swallowed by another row's cell.

## Other rules
Spelling:
- Words and names match whatever their case, the spaces around them, the way an accent was typed and
  any invisible characters in them. `'`, `’`, `‘` and `ʼ` are one letter, and other marks such as `ʔ`
  are letters of their own. Accents themselves count, except in the word of a `find`, and a rule for
  `v` doesn't match `v̀`.
- For a plain spelling, an accent is any of Unicode's combining marks, and a dash is any of its dash
  punctuation. A letter such as `ł` has no accent to take off, so it needs a row in letters.csv. A
  word whose plain spelling is empty is found like any other.

Requests and replies:
- A datagram gets no reply unless it's a JSON object with `analyze`, `build` or `find`.
- A word with no analyses gets a `total` of 0, and not an error.
- A speaker's word is sent as they wrote it. A generated one is in lower case.
- Speakers' forms are given in the order of forms.csv. Generated results with the same number of
  pieces are in no set order.
- A refusal's `message` is left out if the reply would be over 512 bytes.

Tables:
- A line break in a cell is an LF or a CR. Unicode's other separators, such as U+2028, can't end a
  row, and count as spaces.
- Stems, meanings, classes and slots all need different names, except that a slot's only affix may
  have the slot's name.
- Sounds can't have a dash, a comma, a semicolon or a space. Nor can a class have a comma or a
  semicolon.
- If several choices in a rule's `left` or `right` match, the one that's listed first is used.
- A speaker's form may have meanings that the tables have no form for. Its `pieces` have to spell
  the word, either through the joining rules or as they stand.
- If a row of forms.csv leaves several required slots empty without a `!`, the message names the
  first.
- A letters.csv that's there has to be readable and have its header. A `plain` that contains a
  letter with a row is only reported once that table has no other mistake.
- A warning gives a class in its normal spelling. Tables with a mistake get no warnings.
