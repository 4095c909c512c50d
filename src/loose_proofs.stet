// The terms and lemmas for proving that the loose search misses no recipe. A word's true steps have
// a trail of plain ones, which the search finds, and sounding that out gives the true steps back.
part of search

import ./letters { plain_keeps_ending }
import ./trails { follows, holds, is_trail, is_waiting, leads }

// The allomorph is listed under the plain spelling of this ending.
spec fn SlotIndex.lists_under(self, letters: Letters, at: AllomorphAt, ending: Str) -> Bool {
  any plain, allomorphs in @by_ending {
    allomorphs.has(at) and plain.size <= @longest_ending and plain.bytes == letters.plain_of(ending)
  }
}

spec fn SlotIndex.covers_loosely(self, rules: [Rule], letters: Letters, entries: [Entry]) -> Bool {
  every at: AllomorphAt {
    if at.entry_at < entries.size and at.allomorph_at < entries[at.entry_at].allomorphs.size {
      any ending: Text {
        @lists_under(letters, at, ending)
          and joining.is_kept(rules, entries[at.entry_at].allomorphs[at.allomorph_at], ending)
      }
    }
  }
}

// The index lists each of the grammar's allomorphs.
pub spec fn LooseIndex.covers(self, grammar: Grammar, letters: Letters) -> Bool {
  @slots.size == grammar.slots.size and every at, slot in grammar.slots {
    @slots[at].covers_loosely(grammar.rules, letters, slot.entries)
  }
}

spec fn SlotIndex.respells(self, original: SlotIndex, letters: Letters) -> Bool {
  every ending, allomorphs in original.by_ending {
    every at in allomorphs { @lists_under(letters, at, ending) }
  }
}

pub spec fn LooseIndex.respells(self, original: Index, letters: Letters) -> Bool {
  @slots.size == original.slots.size
    and every at, slot in @slots { slot.respells(original.slots[at], letters) }
}

// A step in true sounds, between two starts, as `steps_exactly` takes it.
data ExactStep { earlier: Start, choice: Size?, allomorph_at: Size, start: Start }

spec fn ExactStep.is_taken(self, rules: [Rule], slot: Slot) -> Bool {
  slot.steps_exactly(rules, @earlier, @choice, @allomorph_at, @start)
}

spec fn Guess.fits(self, letters: Letters, exact: ExactStep) -> Bool {
  @choice == exact.choice
    and @allomorph_at == exact.allomorph_at
    and @rest.fits(letters, exact.earlier.word)
}

// The last piece's allomorph is listed under an ending of the word's plain spelling.
proof fn allomorph_is_listed(
  rules: [Rule],
  letters: Letters,
  slot: Slot,
  index: SlotIndex,
  exact: ExactStep,
) {
  require index.covers_loosely(rules, letters, slot.entries), exact.is_taken(rules, slot)
  claim if exact.choice is some(chosen) {
    any plain, allomorphs in index.by_ending {
      allomorphs.has(AllomorphAt { entry_at: chosen, allomorph_at: exact.allomorph_at })
        and plain.size <= index.longest_ending
        and letters.plain_of(exact.start.word).ends_with(plain)
    }
  }

  if exact.choice is some(chosen) {
    at = AllomorphAt { entry_at: chosen, allomorph_at: exact.allomorph_at }
    sounds = slot.entries[chosen].allomorphs[exact.allomorph_at]
    prove any ending: Text {
      index.lists_under(letters, at, ending) and joining.is_kept(rules, sounds, ending)
    }

    prove every ending: Text {
      if joining.is_kept(rules, sounds, ending) {
        letters.plain_of(exact.start.word).ends_with(letters.plain_of(ending))
      }
    } by {
      plain_keeps_ending(letters, exact.start.word, ending)
    }
  }
}

// True sounds can follow the trail of plain spellings, and make the start.
spec fn sounds_out(grammar: Grammar, letters: Letters, trail: [Step], start: Start) -> Bool {
  step = trail.last() else return start.word == "" and start.labels.size == 0
  last = trail.size - 1
  last < grammar.slots.size
    and step.word.bytes == letters.plain_of(start.word)
    and any earlier: Start {
      sounds_out(grammar, letters, trail[..last], earlier)
        and grammar.slots[last].steps_exactly(
          grammar.rules, earlier, step.choice, step.allomorph_at, start,
        )
    }
}

// Choices for the first slots, the labels of the whole word, and the start that they make.
data Reading { choices: Recipe, labels: List<Text>, start: Start }

// The trail of plain spellings makes the reading's choices, and its start.
spec fn Reading.has_trail(
  self,
  grammar: Grammar,
  letters: Letters,
  trail: [Step],
  plain: Str,
) -> Bool {
  is_trail(trail, plain)
    and follows(grammar.slots, trail, @choices, @labels)
    and sounds_out(grammar, letters, trail, @start)
}

spec fn Reading.is_in(
  self,
  grammar: Grammar,
  letters: Letters,
  layers: [List<Step>],
  plain: Str,
) -> Bool {
  any trail: List<Step> {
    holds(layers, trail) and @has_trail(grammar, letters, trail, plain)
  }
}

spec fn Reading.is_wanted(self, grammar: Grammar, wanted: Narrowing) -> Bool {
  grammar.begins_exactly(@choices, @labels, @start)
    and every at, choice in @choices { at < wanted.choices.size and wanted.allows(at, choice) }
}

// Adding a step to a reading's trail gives one for the reading with one more slot.
proof fn reading_goes_further(
  grammar: Grammar,
  letters: Letters,
  layers: [List<Step>],
  steps: List<Step>,
  step: Step,
  earlier: Reading,
  reading: Reading,
) {
  require layers.size < grammar.slots.size, earlier.is_in(grammar, letters, layers, step.rest)
  require reading.choices == earlier.choices + [step.choice], reading.labels == earlier.labels
  require steps.has(step), step.word.bytes == letters.plain_of(reading.start.word)
  require grammar.slots[layers.size].uses_allomorph(step.choice, step.allomorph_at, reading.labels)
  require grammar.slots[layers.size].steps_exactly(
    grammar.rules, earlier.start, step.choice, step.allomorph_at, reading.start,
  )
  claim reading.is_in(grammar, letters, layers + [steps], step.word)

  prove every trail: List<Step> {
    if holds(layers, trail) and earlier.has_trail(grammar, letters, trail, step.rest) {
      holds(layers + [steps], trail + [step])
        and reading.has_trail(grammar, letters, trail + [step], step.word)
    }
  }
}

spec fn is_reached(starts: Map<Text, Set<Start>>, plain: Str, start: Start) -> Bool {
  starts.get(plain) is some(alike) and alike.has(start)
}

spec fn ExactStep.is_along(
  self,
  rules: [Rule],
  letters: Letters,
  slot: Slot,
  plain_step: Step,
) -> Bool {
  @is_taken(rules, slot)
    and @choice == plain_step.choice
    and @allomorph_at == plain_step.allomorph_at
    and plain_step.word.bytes == letters.plain_of(@start.word)
}

spec fn ExactStep.step(self) -> Step {
  Step { rest: @earlier.word, choice: @choice, allomorph_at: @allomorph_at, word: @start.word }
}

// Each exact step along a plain step was taken, from each start that had been reached.
spec fn Sounded.adds_slot(
  self,
  before: Sounded,
  rules: [Rule],
  letters: Letters,
  slot: Slot,
  plain_steps: [Step],
) -> Bool {
  last = before.layers.size
  @layers.size == last + 1 and @layers[..last] == before.layers and every step in plain_steps {
    every exact: ExactStep {
      if is_reached(before.starts, step.rest, exact.earlier)
          and exact.is_along(rules, letters, slot, step) {
        is_reached(@starts, step.word, exact.start) and @layers[last].has(exact.step())
      }
    }
  }
}

// Whatever true sounds make of a trail through the plain layers has been reached.
spec fn Sounded.has_followed(
  self,
  grammar: Grammar,
  letters: Letters,
  plain_layers: [List<Step>],
) -> Bool {
  @layers.size == plain_layers.size and every reading: Reading {
    every plain: Text {
      if reading.is_in(grammar, letters, plain_layers, plain) {
        is_reached(@starts, plain, reading.start)
          and leads(grammar.slots, @layers, reading.choices, reading.labels, reading.start.word)
      }
    }
  }
}

proof fn sounding_goes_further(
  grammar: Grammar,
  letters: Letters,
  plain_layers: [List<Step>],
  at: Size,
  before: Sounded,
  after: Sounded,
) {
  require at < plain_layers.size, at < grammar.slots.size
  require before.has_followed(grammar, letters, plain_layers[..at])
  require after.adds_slot(before, grammar.rules, letters, grammar.slots[at], plain_layers[at])
  claim after.has_followed(grammar, letters, plain_layers[..at + 1])

  prove every reading: Reading {
    every plain: Text {
      every trail: List<Step> {
        every earlier: Start {
          if holds(plain_layers[..at + 1], trail)
              and reading.has_trail(grammar, letters, trail, plain)
              and sounds_out(grammar, letters, trail[..at], earlier)
              and grammar.slots[at].steps_exactly(
                grammar.rules,
                earlier,
                trail[at].choice,
                trail[at].allomorph_at,
                reading.start,
              ) {
            is_reached(after.starts, plain, reading.start)
              and leads(
                grammar.slots, after.layers, reading.choices, reading.labels, reading.start.word,
              )
          }
        }
      }
    }
  } by {
    step = trail[at]
    exact = ExactStep {
      earlier,
      choice: step.choice,
      allomorph_at: step.allomorph_at,
      start: reading.start,
    }

    shorter = Reading { choices: reading.choices[..at], labels: reading.labels, start: earlier }
    prove shorter.is_in(grammar, letters, plain_layers[..at], step.rest)
    trails.leads_further(
      grammar.slots,
      before.layers,
      after.layers[at],
      reading.choices,
      reading.labels,
      exact.step(),
    )
  }
}
