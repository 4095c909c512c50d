// Finds the recipes that might have made a word, by taking pieces off its end and undoing their
// sound changes. Listing every word ahead of time wouldn't do, since one stem can have millions.
//
// The search must never miss a recipe, but it may find too many, as it ignores a rule's left
// labels. Its caller settles each recipe by generating it.
part loose, loose_proofs

import ./grammar { Entry, Grammar, Narrowing, Recipe, Slot, Start, are_labels_of }
import ./joining { Clue, Rule, Side }
import ./trails { Layers, Step }

// Where one of a slot's allomorphs is.
data AllomorphAt { entry_at: Size, allomorph_at: Size }

// A slot's allomorphs, by the ending that each is sure to leave on a word when it's joined.
data SlotIndex { by_ending: Map<Text, List<AllomorphAt>> = Map(), longest_ending: Size = 0 }

pub type Index { slots: List<SlotIndex> }

spec fn SlotIndex.lists(self, rules: [Rule], at: AllomorphAt, sounds: Str) -> Bool {
  any ending, allomorphs in @by_ending {
    allomorphs.has(at) and ending.size <= @longest_ending and joining.is_kept(rules, sounds, ending)
  }
}

spec fn SlotIndex.covers(self, rules: [Rule], entries: [Entry]) -> Bool {
  every at: AllomorphAt {
    if at.entry_at < entries.size and at.allomorph_at < entries[at.entry_at].allomorphs.size {
      @lists(rules, at, entries[at.entry_at].allomorphs[at.allomorph_at])
    }
  }
}

spec fn SlotIndex.lists_only(self, entries: [Entry]) -> Bool {
  every _, allomorphs in @by_ending {
    every at in allomorphs {
      at.entry_at < entries.size and at.allomorph_at < entries[at.entry_at].allomorphs.size
    }
  }
}

// The index lists each of the grammar's allomorphs, and nothing else.
pub spec fn Index.covers(self, grammar: Grammar) -> Bool {
  @slots.size == grammar.slots.size and every at, slot in grammar.slots {
    @slots[at].covers(grammar.rules, slot.entries) and @slots[at].lists_only(slot.entries)
  }
}

fn SlotIndex.new(rules: [Rule], slot: Slot) -> SlotIndex {
  claim result.covers(rules, slot.entries) and result.lists_only(slot.entries)

  var index = SlotIndex {}
  for entry_at, entry in slot.entries {
    invariant index.covers(rules, slot.entries[..entry_at])

    for allomorph_at, sounds in entry.allomorphs {
      invariant index.covers(rules, slot.entries[..entry_at])
      invariant every at: AllomorphAt {
        if at.entry_at == entry_at and at.allomorph_at < allomorph_at {
          index.lists(rules, at, entry.allomorphs[at.allomorph_at])
        }
      }

      ending = joining.kept_ending(rules, sounds)
      index.by_ending.get_or_insert(ending, []).push(AllomorphAt { entry_at, allomorph_at })
      index.longest_ending = max(index.longest_ending, ending.size)
    }
  }

  index
}

pub fn Index.new(grammar: Grammar) -> Index {
  claim result.covers(grammar)

  Index { slots: grammar.slots.map(slot => SlotIndex(grammar.rules, slot)) }
}

fn SlotIndex.allomorphs_at_end_of(self, word: Str) -> List<AllomorphAt> {
  claim every ending, listed in @by_ending {
    if word.ends_with(ending) and ending.size <= @longest_ending {
      every at in listed { result.has(at) }
    }
  }

  var allomorphs = List<AllomorphAt>()
  for start in max(word.size - @longest_ending, 0)..word.size + 1 {
    invariant every ending, listed in @by_ending {
      if word.ends_with(ending) and word.size - start < ending.size <= @longest_ending {
        every at in listed { allomorphs.has(at) }
      }
    }

    if word.is_boundary(start) and @by_ending.get(word[start..]) is some(more) {
      allomorphs.extend(more)
    }
  }

  allomorphs
}

spec fn is_step(rules: [Rule], slot: Slot, step: Step) -> Bool {
  slot.steps_roughly(rules, step.rest, step.choice, step.allomorph_at, step.word)
}

fn peel(rules: [Rule], slot: Slot, index: SlotIndex, word: Str) -> List<Step> {
  proved require index.covers(rules, slot.entries)
  claim every step: Step {
    if step.word == word and is_step(rules, slot, step) { result.has(step) }
  }

  allomorphs = index.allomorphs_at_end_of(word)
  var steps = List<Step>()
  for done, at in allomorphs {
    invariant every earlier in allomorphs[..done] {
      every rest: Text {
        if slot.steps_roughly(rules, rest, earlier.entry_at, earlier.allomorph_at, word) {
          steps.has(Step {
            rest,
            choice: earlier.entry_at,
            allomorph_at: earlier.allomorph_at,
            word,
          })
        }
      }
    }

    entry = slot.entries[at.entry_at]
    piece = Side { sounds: entry.allomorphs[at.allomorph_at], labels: entry.labels }
    steps.append(joining.unjoin(rules, word, piece)
      .map(rest => Step { rest, choice: at.entry_at, allomorph_at: at.allomorph_at, word }))
  }

  // The index left out no allomorph that could end the word.
  prove every entry_at, entry in slot.entries {
    every allomorph_at, sounds in entry.allomorphs {
      every rest: Text {
        if joining.joins_roughly(rules, rest, Side { sounds, labels: entry.labels }, word) {
          slot.steps_roughly(rules, rest, entry_at, allomorph_at, word)
            and allomorphs.has(AllomorphAt { entry_at, allomorph_at })
        }
      }
    }
  }

  if not slot.is_required {
    steps.push(Step { rest: word, choice: none, allomorph_at: 0, word })
  }

  steps
}

// Returns the steps by which the first `count` slots may have made any of the words. It takes all
// the words at once, so one that's reached in many ways is still only searched once.
fn Index.search(self, grammar: Grammar, count: Size, words: Set<Text>) -> Layers {
  proved require @covers(grammar), count <= grammar.slots.size
  claim terminates
  claim result.size == count
  claim every word in words {
    every choices: Recipe {
      every labels: List<Text> {
        if choices.size == count and grammar.begins_roughly(choices, labels, word) {
          trails.leads(grammar.slots, result, choices, labels, word)
        }
      }
    }
  }

  if count == 0 {
    prove every choices: Recipe {
      every labels: List<Text> {
        if choices.size == 0 { trails.leads(grammar.slots, [], choices, labels, "") }
      }
    } by {
      trails.leads_from_nothing(grammar.slots, [], choices, labels)
    }

    return []
  }

  last = count - 1
  slot = grammar.slots[last]
  var steps = List<Step>()
  for word in words {
    invariant every step: Step {
      if words.has(step.word) and not _rest.has(step.word) and is_step(grammar.rules, slot, step) {
        steps.has(step)
      }
    }

    steps.append(peel(grammar.rules, slot, @slots[last], word))
  }

  // allow(deep-input): It goes one level deep for each row of slots.csv, whatever the word.
  var layers = @search(grammar, last, Set.of(steps.map(step => step.rest)))
  prove every choices: Recipe {
    every labels: List<Text> {
      every step in steps {
        if choices.size == count
            and step.choice == choices[last]
            and slot.uses_allomorph(step.choice, step.allomorph_at, labels)
            and trails.leads(grammar.slots, layers, choices[..last], labels, step.rest) {
          trails.leads(grammar.slots, layers + [steps], choices, labels, step.word)
        }
      }
    }
  } by {
    trails.leads_further(grammar.slots, layers, steps, choices, labels, step)
  }

  layers.push(steps)
  layers
}

pub fn Index.candidates(self, grammar: Grammar, word: Str) -> Set<Recipe> {
  proved require @covers(grammar)
  claim every recipe: Recipe {
    if grammar.spells_roughly(recipe, word) { result.has(recipe) }
  }

  words = Set.of([copy word])
  trails.recipes(grammar.slots, @search(grammar, grammar.slots.size, words), words)
}
