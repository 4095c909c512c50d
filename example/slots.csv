slot,required,notes
negation,no,This vocabulary is invented. None of it is Cherokee.
person,yes,
stem,yes,
repetition,no,
tense,yes,
