// Finds the recipes whose words might have a plain spelling. Trying each way to mark it wouldn't
// do, since there's no end to them once a letter can be dropped.
//
// So this takes pieces off the plain spelling, which finds too many steps, as it can't tell which
// rules the true sounds match. It then joins the true sounds along those steps, and drops each
// wrong guess where it's made, before it can multiply with those in later slots.
part of search

import ./letters { Letters }

// Each slot's allomorphs, by the plain spelling of the ending that each is sure to leave.
pub type LooseIndex { slots: List<SlotIndex> }

fn SlotIndex.in_plain_spelling(self, letters: Letters) -> SlotIndex {
  claim result.respells(self, letters)

  var index = SlotIndex {}
  for ending, allomorphs in @by_ending {
    invariant every done, listed in @by_ending {
      if not _rest.has(done) {
        every at in listed { index.lists_under(letters, at, done) }
      }
    }

    plain = letters.plain(ending)
    index.by_ending.get_or_insert(plain, []).extend(allomorphs)
    index.longest_ending = max(index.longest_ending, plain.size)
  }

  index
}

pub fn LooseIndex.new(index: Index, letters: Letters) -> LooseIndex {
  claim result.respells(index, letters)

  LooseIndex { slots: index.slots.map(slot => slot.in_plain_spelling(letters)) }
}

// A step between two clues.
data Guess { rest: Clue, choice: Size?, allomorph_at: Size, word: Clue }

fn Guess.plain_step(self) -> Step {
  Step { rest: @rest.plain, choice: @choice, allomorph_at: @allomorph_at, word: @word.plain }
}

// Like `peel`, with clues in place of words.
fn peel_loosely(
  rules: [Rule],
  letters: Letters,
  slot: Slot,
  index: SlotIndex,
  word: Clue,
) -> List<Guess> {
  proved require index.covers_loosely(rules, letters, slot.entries)
  claim every exact: ExactStep {
    if exact.is_taken(rules, slot) and word.fits(letters, exact.start.word) {
      any guess in result { guess.word == word and guess.fits(letters, exact) }
    }
  }

  allomorphs = index.allomorphs_at_end_of(word.plain)
  var guesses = List<Guess>()
  for done, at in allomorphs {
    invariant every exact: ExactStep {
      if exact.is_taken(rules, slot)
          and word.fits(letters, exact.start.word)
          and exact.choice is some(chosen)
          and allomorphs[..done].has(AllomorphAt {
            entry_at: chosen,
            allomorph_at: exact.allomorph_at,
          }) {
        any guess in guesses { guess.word == word and guess.fits(letters, exact) }
      }
    }

    entry = slot.entries[at.entry_at]
    piece = Side { sounds: entry.allomorphs[at.allomorph_at], labels: entry.labels }
    guesses.append(joining.unjoin_loosely(rules, letters, word, piece)
      .map(rest => Guess { rest, choice: at.entry_at, allomorph_at: at.allomorph_at, word }))
  }

  // The index left out no allomorph that could end the word.
  prove every exact: ExactStep {
    if exact.is_taken(rules, slot)
        and word.fits(letters, exact.start.word)
        and exact.choice is some(chosen) {
      allomorphs.has(AllomorphAt { entry_at: chosen, allomorph_at: exact.allomorph_at })
    }
  } by {
    allomorph_is_listed(rules, letters, slot, index, exact)
  }

  if not slot.is_required {
    guesses.push(Guess { rest: word, choice: none, allomorph_at: 0, word })
  }

  guesses
}

// Returns the steps, from one plain spelling to another, by which the first `count` slots may have
// made any of the words.
fn LooseIndex.search(
  self,
  grammar: Grammar,
  letters: Letters,
  wanted: Narrowing,
  count: Size,
  words: Set<Clue>,
) -> Layers {
  proved require @covers(grammar, letters), count <= grammar.slots.size
  claim terminates
  claim result.size == count
  claim every word in words {
    every reading: Reading {
      if reading.choices.size == count
          and reading.is_wanted(grammar, wanted)
          and word.fits(letters, reading.start.word) {
        reading.is_in(grammar, letters, result, word.plain)
      }
    }
  }

  if count == 0 {
    prove every reading: Reading {
      if reading.choices.size == 0 and reading.is_wanted(grammar, wanted) {
        holds([], []) and reading.has_trail(grammar, letters, [], "")
      }
    }

    return []
  }

  last = count - 1
  slot = grammar.slots[last]
  var guesses = List<Guess>()
  for word in words {
    invariant every done in words {
      every exact: ExactStep {
        if not _rest.has(done)
            and exact.is_taken(grammar.rules, slot)
            and done.fits(letters, exact.start.word) {
          any guess in guesses { guess.word == done and guess.fits(letters, exact) }
        }
      }
    }

    guesses.append(peel_loosely(grammar.rules, letters, slot, @slots[last], word))
  }

  guesses.retain(guess => wanted.allows(last, guess.choice))

  // allow(deep-input): It goes one level deep for each row of slots.csv, whatever the word.
  var layers = @search(grammar, letters, wanted, last, Set.of(guesses.map(guess => guess.rest)))
  steps = Set.of(guesses.map(guess => guess.plain_step())).keys()
  prove every word in words {
    every reading: Reading {
      every earlier: Start {
        every allomorph_at: Size {
          if reading.choices.size == count
              and reading.is_wanted(grammar, wanted)
              and word.fits(letters, reading.start.word)
              and grammar.begins_exactly(reading.choices[..last], reading.labels, earlier)
              and slot.steps_exactly(
                grammar.rules,
                earlier,
                reading.choices[last],
                allomorph_at,
                reading.start,
              )
              and slot.uses_allomorph(reading.choices[last], allomorph_at, reading.labels) {
            reading.is_in(grammar, letters, layers + [steps], word.plain)
          }
        }
      }
    }
  } by {
    exact = ExactStep { earlier, choice: reading.choices[last], allomorph_at, start: reading.start }
    shorter = Reading { choices: reading.choices[..last], labels: reading.labels, start: earlier }
    prove exact.is_taken(grammar.rules, slot) and shorter.is_wanted(grammar, wanted)
    prove any guess in guesses { guess.word == word and guess.fits(letters, exact) }
    prove every guess in guesses {
      if guess.word == word and guess.fits(letters, exact) {
        reading.is_in(grammar, letters, layers + [steps], word.plain)
      }
    } by {
      reading_goes_further(grammar, letters, layers, steps, guess.plain_step(), shorter, reading)
    }
  }

  layers.push(steps)
  layers
}

// Joins the step's piece to the true sounds so far.
fn start_after(rules: [Rule], slot: Slot, earlier: Start, step: Step) -> Start {
  claim every start: Start {
    if slot.steps_exactly(rules, earlier, step.choice, step.allomorph_at, start) { result == start }
  }

  entry = slot.entries[step.choice else return earlier]
  piece = Side { sounds: entry.allomorphs[step.allomorph_at], labels: entry.labels }
  Start {
    word: joining.join(rules, Side { sounds: earlier.word, labels: earlier.labels }, piece).word,
    labels: if piece.sounds == "" { earlier.labels } else { entry.labels },
  }
}

// The steps in true sounds that the first slots may have taken, and the starts that those make, by
// plain spelling.
data Sounded { layers: Layers, starts: Map<Text, Set<Start>> }

// Follows the plain steps of one more slot from each start.
fn Sounded.add_slot(edit self, rules: [Rule], letters: Letters, slot: Slot, plain_steps: [Step]) {
  claim @adds_slot(old self, rules, letters, slot, plain_steps)

  var steps = Set<Step>(), starts = Map<Text, Set<Start>>()
  for at, step in plain_steps {
    invariant every done in plain_steps[..at] {
      every exact: ExactStep {
        if is_reached(@starts, done.rest, exact.earlier)
            and exact.is_along(rules, letters, slot, done) {
          is_reached(starts, done.word, exact.start) and steps.has(exact.step())
        }
      }
    }

    earlier = @starts.get(step.rest) else continue
    for start in earlier {
      invariant every done in plain_steps[..at] {
        every exact: ExactStep {
          if is_reached(@starts, done.rest, exact.earlier)
              and exact.is_along(rules, letters, slot, done) {
            is_reached(starts, done.word, exact.start) and steps.has(exact.step())
          }
        }
      }

      invariant every exact: ExactStep {
        if earlier.has(exact.earlier)
            and not _rest.has(exact.earlier)
            and exact.is_along(rules, letters, slot, step) {
          is_reached(starts, step.word, exact.start) and steps.has(exact.step())
        }
      }

      next = start_after(rules, slot, start, step)
      if letters.plain(next.word) != step.word { continue }
      steps.add(Step {
        rest: start.word,
        choice: step.choice,
        allomorph_at: step.allomorph_at,
        word: next.word,
      })

      starts.get_or_insert(step.word, Set()).add(next)
    }
  }

  @layers.push(steps.keys())
  @starts = starts
}

// Returns the recipes of the plain trails whose true sounds have this plain spelling.
fn sounded_recipes(
  grammar: Grammar,
  letters: Letters,
  plain_layers: Layers,
  plain: Str,
) -> Set<Recipe> {
  claim every reading: Reading {
    if are_labels_of(grammar.slots, reading.choices, reading.labels)
        and reading.is_in(grammar, letters, plain_layers, plain) {
      result.has(reading.choices)
    }
  }

  var sounded = Sounded { layers: [], starts: Map() }
  sounded.starts.get_or_insert("", Set()).add(Start { word: "", labels: [] })
  for at, steps in plain_layers {
    invariant sounded.has_followed(grammar, letters, plain_layers[..at])

    spec before = sounded
    sounded.add_slot(grammar.rules, letters, grammar.slots[at], steps)
    proof sounding_goes_further(grammar, letters, plain_layers, at, before, sounded)
  }

  prove sounded.has_followed(grammar, letters, plain_layers)
  ends = sounded.starts.get(plain) else return Set()
  words = Set.of(ends.map(end => end.word))
  prove every end in ends { words.has(end.word) }
  trails.recipes(grammar.slots, sounded.layers, words)
}

// This may find too many, so its caller settles each recipe by generating it.
pub fn LooseIndex.candidates(
  self,
  grammar: Grammar,
  letters: Letters,
  wanted: Narrowing,
  plain: Str,
) -> Set<Recipe> {
  proved require @covers(grammar, letters)
  claim every recipe: Recipe {
    every word: Text {
      if grammar.spells_exactly(recipe, word)
          and wanted.keeps(recipe)
          and letters.plain_of(word) == plain.bytes {
        result.has(recipe)
      }
    }
  }

  plains = Set.of([copy plain])
  clues = Set.of([Clue { plain }])
  var found = Set<Recipe>()
  var groups: List<Layers> = [@search(grammar, letters, wanted, grammar.slots.size, clues)]
  spec all = groups[0]

  // Conditions are settled before the true sounds are joined, since the allomorphs of one entry
  // often differ only in their marks.
  while trails.next_settled(grammar.slots, edit groups, plains) is some(layers) {
    invariant every trail: List<Step> {
      every reading: Reading {
        if holds(all, trail)
            and reading.has_trail(grammar, letters, trail, plain)
            and are_labels_of(grammar.slots, reading.choices, reading.labels) {
          trails.is_true_trail(grammar.slots, trail, reading.choices, plains)
            and (found.has(reading.choices) or is_waiting(groups, trail))
        }
      }
    }

    found.add_all(sounded_recipes(grammar, letters, layers, plain))
  }

  prove every recipe: Recipe {
    every labels: List<Text> {
      every start: Start {
        if are_labels_of(grammar.slots, recipe, labels)
            and grammar.begins_exactly(recipe, labels, start)
            and wanted.keeps(recipe)
            and letters.plain_of(start.word) == plain.bytes {
          found.has(recipe)
        }
      }
    }
  } by {
    prove Reading { choices: recipe, labels, start }.is_in(grammar, letters, all, plain)
  }

  found
}
