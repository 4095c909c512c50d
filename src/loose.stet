// Finds the recipes whose words might have a plain spelling. Trying each way to mark it wouldn't
// do, since there's no end to them once a letter can be dropped.
//
// So this takes pieces off the plain spelling, which finds too many steps, as it can't tell which
// rules the true sounds match. It then joins the true sounds along those steps, and drops each
// wrong guess where it's made, before it can multiply with those in later slots.
part of search

import ./letters { Letters }

// Each slot's shapes, by the plain spelling of the ending that each is sure to leave.
pub type LooseIndex { slots: List<SlotIndex> }

fn SlotIndex.in_plain_spelling(self, letters: Letters) -> SlotIndex {
  var index = SlotIndex {}
  for ending, shapes in @by_ending {
    plain = letters.plain(ending)
    index.by_ending.get_or_insert(plain, []).extend(shapes)
    index.longest_ending = max(index.longest_ending, plain.size)
  }

  index
}

pub fn LooseIndex.new(exact: Index, letters: Letters) -> LooseIndex {
  LooseIndex { slots: exact.slots.map(slot => slot.in_plain_spelling(letters)) }
}

// A step between two clues.
data Guess { rest: Clue, choice: Size?, shape: Size, word: Clue }

fn Guess.plain_step(self) -> Step {
  Step { rest: @rest.plain, choice: @choice, shape: @shape, word: @word.plain }
}

fn peel_loosely(
  rules: [Rule],
  letters: Letters,
  slot: Slot,
  index: SlotIndex,
  word: Clue,
) -> List<Guess> {
  var guesses = List<Guess>()
  for at in index.shapes_at_end_of(word.plain) {
    entry = slot.entries[at.entry]
    piece = Side { sounds: entry.shapes[at.shape].form, labels: entry.labels }
    guesses.append(joining.unjoin_loosely(rules, letters, word, piece)
      .map(rest => Guess { rest, choice: at.entry, shape: at.shape, word }))
  }

  if not slot.is_required {
    guesses.push(Guess { rest: word, choice: none, shape: 0, word })
  }

  guesses
}

// Returns the steps, from one plain spelling to another, by which the first `count` slots may have
// made any of the words.
fn LooseIndex.search(
  self,
  grammar: Grammar,
  letters: Letters,
  wanted: Narrowing,
  count: Size,
  words: Set<Clue>,
) -> Layers {
  claim terminates

  if count == 0 { return [] }

  last = count - 1
  var guesses = List<Guess>()
  for word in words {
    guesses.append(peel_loosely(grammar.rules, letters, grammar.slots[last], @slots[last], word))
  }

  guesses.retain(guess => wanted.allows(last, guess.choice))

  // allow(deep-input): It goes one level deep for each row of slots.csv, whatever the word.
  var layers = @search(grammar, letters, wanted, last, Set.of(guesses.map(guess => guess.rest)))
  layers.push(Set.of(guesses.map(guess => guess.plain_step())).keys())
  layers
}

// A word so far, with the labels of its last piece that wasn't silent.
data Start { word: Text, labels: List<Text> }

fn Start.extended(self, rules: [Rule], slot: Slot, step: Step) -> Start {
  entry = slot.entries[step.choice else return self]
  piece = Side { sounds: entry.shapes[step.shape].form, labels: entry.labels }
  Start {
    word: joining.join(rules, Side { sounds: @word, labels: @labels }, piece).word,
    labels: if piece.sounds == "" { @labels } else { entry.labels },
  }
}

// The steps in true sounds that the first slots may have taken, and the starts that those make, by
// plain spelling.
data Sounded { layers: Layers, starts: Map<Text, Set<Start>> }

// Follows the plain steps of one more slot from each start.
fn Sounded.add_slot(edit self, rules: [Rule], letters: Letters, slot: Slot, plain_steps: [Step]) {
  var steps = Set<Step>(), starts = Map<Text, Set<Start>>()
  for step in plain_steps {
    earlier = @starts.get(step.rest) else continue
    for start in earlier {
      next = start.extended(rules, slot, step)
      if letters.plain(next.word) != step.word { continue }
      steps.add(Step { rest: start.word, choice: step.choice, shape: step.shape, word: next.word })
      starts.get_or_insert(step.word, Set()).add(next)
    }
  }

  @layers.push(steps.keys())
  @starts = starts
}

// Returns the recipes of the plain trails whose true sounds have this plain spelling.
fn sounded_recipes(
  grammar: Grammar,
  letters: Letters,
  plain_layers: Layers,
  plain: Str,
) -> Set<Recipe> {
  var sounded = Sounded { layers: [], starts: Map() }
  sounded.starts.get_or_insert("", Set()).add(Start { word: "", labels: [] })
  for at, steps in plain_layers {
    sounded.add_slot(grammar.rules, letters, grammar.slots[at], steps)
  }

  ends = sounded.starts.get(plain) else return Set()
  trails.recipes(grammar.slots, sounded.layers, Set.of(ends.map(end => end.word)))
}

pub fn LooseIndex.candidates(
  self,
  grammar: Grammar,
  letters: Letters,
  wanted: Narrowing,
  plain: Str,
) -> Set<Recipe> {
  plains = Set.of([copy plain])
  clues = Set.of([Clue { plain }])
  var found = Set<Recipe>()
  var groups: List<Layers> = [@search(grammar, letters, wanted, grammar.slots.size, clues)]

  // The shapes are settled first, since those of one entry often differ only in their marks.
  while trails.next_settled(grammar.slots, edit groups, plains) is some(layers) {
    found.add_all(sounded_recipes(grammar, letters, layers, plain))
  }

  found
}
