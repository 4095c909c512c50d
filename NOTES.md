# Notes

## Open questions
SPEC.md is a short brief, so the tables' columns and the protocol are this project's own.

- **Should a regular word that a speaker has replaced still be analyzed?** Today it isn't. Once a
  speaker gives a form for a stem and meanings, the word that the rules would have made is never
  offered for them, so a learner who sends it may get no analyses.
- **Should a word in the syllabary find its pieces in romanized tables?** Today it doesn't. The
  syllabary leaves out vowel length, tone and some consonants, so converting it would be a guess.
  Speakers can add a syllabary spelling as one more approved form.

## Rules that must always hold
1. If a speaker gave a form for what I mean, I get that form, and never a generated one. When I
   look up a word, what speakers said of it comes first.
2. I can always tell a speaker's form from a generated one. Nothing is credited to a speaker who
   didn't give it.
3. If the server built a word for me, analyzing that word gives me the same pieces back.
4. Every analysis is true: asking for its stem and meanings builds the word that I looked up.
5. A reply fits my device, and tells me exactly how many results it left out.
6. The pieces and sound changes that I'm shown add up to the word.
