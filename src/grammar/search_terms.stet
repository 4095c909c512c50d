// The terms that the two searches are proved by. Whatever is generated meets them, and each search
// finds all that meets its own.
//
// Each term is stated twice. The rough one doesn't know which piece is on the left of a join, so it
// also holds of some words that are never generated. It's for analyzing, which takes a word apart
// from its end. The exact one does know. It's for finding, which joins the true sounds again.
part of grammar

// Filling this slot with the choice, as the allomorph at this position, may turn `rest` into the
// word.
pub spec fn Slot.steps_roughly(
  self,
  rules: [Rule],
  rest: Str,
  choice: Size?,
  allomorph_at: Int,
  word: Str,
) -> Bool {
  chosen = choice else return not @is_required and allomorph_at == 0 and rest == word
  @entries.get(chosen) is some(entry)
    and entry.allomorphs.get(allomorph_at) is some(sounds)
    and joining.joins_roughly(rules, rest, Side { sounds, labels: entry.labels }, word)
}

// A word so far, with the labels of its last piece that wasn't silent.
pub data Start { word: Text, labels: List<Text> }

// The same step as in `steps_roughly`, where the piece on the left is known.
pub spec fn Slot.steps_exactly(
  self,
  rules: [Rule],
  earlier: Start,
  choice: Size?,
  allomorph_at: Int,
  start: Start,
) -> Bool {
  chosen = choice else return not @is_required and allomorph_at == 0 and earlier == start
  @entries.get(chosen) is some(entry)
    and entry.allomorphs.get(allomorph_at) is some(sounds)
    and joining.joins_exactly(
      rules,
      Side { sounds: earlier.word, labels: earlier.labels },
      Side { sounds, labels: entry.labels },
      start.word,
    )
    and if sounds == "" { start.labels == earlier.labels } else { start.labels == entry.labels }
}

// These choices for the first slots may make the word, where all the pieces have these labels.
pub spec fn Grammar.begins_roughly(self, choices: [Size?], labels: [Text], word: Str) -> Bool {
  if choices.size == 0 { return word == "" }
  last = choices.size - 1
  last < @slots.size and any rest: Text {
    @begins_roughly(choices[..last], labels, rest) and any allomorph_at: Size {
      @slots[last].steps_roughly(@rules, rest, choices[last], allomorph_at, word)
        and @slots[last].uses_allomorph(choices[last], allomorph_at, labels)
    }
  }
}

// Like `begins_roughly`, with exact steps.
pub spec fn Grammar.begins_exactly(self, choices: [Size?], labels: [Text], start: Start) -> Bool {
  if choices.size == 0 { return start.word == "" and start.labels.size == 0 }
  last = choices.size - 1
  last < @slots.size and any earlier: Start {
    @begins_exactly(choices[..last], labels, earlier) and any allomorph_at: Size {
      @slots[last].steps_exactly(@rules, earlier, choices[last], allomorph_at, start)
        and @slots[last].uses_allomorph(choices[last], allomorph_at, labels)
    }
  }
}

// This is true of whatever is generated, and the search finds all that it's true of, which is why a
// generated word can always be analyzed.
pub spec fn Grammar.spells_roughly(self, recipe: [Size?], word: Str) -> Bool {
  any labels: List<Text> {
    are_labels_of(@slots, recipe, labels) and @begins_roughly(recipe, labels, word)
  }
}

// Like `spells_roughly`, with exact steps. The loose search finds all that this is true of.
pub spec fn Grammar.spells_exactly(self, recipe: [Size?], word: Str) -> Bool {
  any labels: List<Text> {
    are_labels_of(@slots, recipe, labels) and any start: Start {
      start.word == word and @begins_exactly(recipe, labels, start)
    }
  }
}
