// Finds the recipes that might have made a word, by taking pieces off its end and undoing their
// sound changes. Listing every form ahead of time wouldn't do, since one stem can have millions.
//
// The search must never miss a recipe, but it may find too many: it ignores a shape's conditions,
// and a rule's left labels. Its caller settles each recipe by generating it.
import ./grammar { Entry, Grammar, Recipe, Slot }
import ./joining { Rule, Side }

data ShapeAt { entry: Size, shape: Size }

// A slot's shapes, by the ending that each is sure to leave on a word when it's joined.
data SlotIndex { by_ending: Map<Text, List<ShapeAt>> = Map(), longest_ending: Size = 0 }

pub type Index { slots: List<SlotIndex> }

spec fn SlotIndex.lists(self, rules: [Rule], at: ShapeAt, form: Str) -> Bool {
  any ending, shapes in @by_ending {
    shapes.has(at) and ending.size <= @longest_ending and joining.is_kept(rules, form, ending)
  }
}

spec fn SlotIndex.covers(self, rules: [Rule], entries: [Entry]) -> Bool {
  every at: ShapeAt {
    if at.entry < entries.size and at.shape < entries[at.entry].shapes.size {
      @lists(rules, at, entries[at.entry].shapes[at.shape].form)
    }
  }
}

spec fn SlotIndex.lists_only(self, entries: [Entry]) -> Bool {
  every _, shapes in @by_ending {
    every at in shapes {
      at.entry < entries.size and at.shape < entries[at.entry].shapes.size
    }
  }
}

// The index lists each of the grammar's shapes, and nothing else.
pub spec fn Index.covers(self, grammar: Grammar) -> Bool {
  @slots.size == grammar.slots.size and every at, slot in grammar.slots {
    @slots[at].covers(grammar.rules, slot.entries) and @slots[at].lists_only(slot.entries)
  }
}

fn SlotIndex.new(rules: [Rule], slot: Slot) -> SlotIndex {
  claim result.covers(rules, slot.entries) and result.lists_only(slot.entries)

  var index = SlotIndex {}
  for entry_at, entry in slot.entries {
    invariant index.covers(rules, slot.entries[..entry_at])

    for shape_at, shape in entry.shapes {
      invariant index.covers(rules, slot.entries[..entry_at])
      invariant every at: ShapeAt {
        if at.entry == entry_at and at.shape < shape_at {
          index.lists(rules, at, entry.shapes[at.shape].form)
        }
      }

      ending = joining.kept_ending(rules, shape.form)
      index.by_ending.get_or_insert(ending, []).push(ShapeAt { entry: entry_at, shape: shape_at })
      index.longest_ending = max(index.longest_ending, ending.size)
    }
  }

  index
}

pub fn Index.new(grammar: Grammar) -> Index {
  claim result.covers(grammar)

  Index { slots: grammar.slots.map(slot => SlotIndex(grammar.rules, slot)) }
}

fn SlotIndex.shapes_at_end_of(self, word: Str) -> List<ShapeAt> {
  claim every ending, listed in @by_ending {
    if word.ends_with(ending) and ending.size <= @longest_ending {
      every at in listed { result.has(at) }
    }
  }

  var shapes = List<ShapeAt>()
  for start in max(word.size - @longest_ending, 0)..word.size + 1 {
    invariant every ending, listed in @by_ending {
      if word.ends_with(ending) and word.size - start < ending.size <= @longest_ending {
        every at in listed { shapes.has(at) }
      }
    }

    if word.is_boundary(start) and @by_ending.get(word[start..]) is some(more) {
      shapes.extend(more)
    }
  }

  shapes
}

// One way that a slot may have been filled, to turn `rest` into `word`.
data Step { rest: Text, choice: Size?, word: Text }

spec fn shape_joins(rules: [Rule], slot: Slot, at: ShapeAt, rest: Str, word: Str) -> Bool {
  slot.entries.get(at.entry) is some(entry)
    and entry.shapes.get(at.shape) is some(shape)
    and joining.joins(rules, rest, Side { sounds: shape.form, labels: entry.labels }, word)
}

fn peel(rules: [Rule], slot: Slot, index: SlotIndex, word: Str) -> List<Step> {
  proved require index.covers(rules, slot.entries)
  claim every step: Step {
    if step.word == word and slot.extends(rules, step.rest, step.choice, word) { result.has(step) }
  }

  shapes = index.shapes_at_end_of(word)
  var steps = List<Step>()
  for done, at in shapes {
    invariant every earlier in shapes[..done] {
      every rest: Text {
        if shape_joins(rules, slot, earlier, rest, word) {
          steps.has(Step { rest, choice: earlier.entry, word })
        }
      }
    }

    entry = slot.entries[at.entry]
    piece = Side { sounds: entry.shapes[at.shape].form, labels: entry.labels }
    steps.append(joining.unjoin(rules, word, piece)
      .map(rest => Step { rest, choice: at.entry, word }))
  }

  // The index left out no shape that could end the word.
  prove every entry_at, entry in slot.entries {
    every shape_at, shape in entry.shapes {
      every rest: Text {
        if joining.joins(rules, rest, Side { sounds: shape.form, labels: entry.labels }, word) {
          shape_joins(rules, slot, ShapeAt { entry: entry_at, shape: shape_at }, rest, word)
            and shapes.has(ShapeAt { entry: entry_at, shape: shape_at })
        }
      }
    }
  }

  if not slot.is_required { steps.push(Step { rest: word, choice: none, word }) }
  steps
}

// The recipes, or starts of recipes, that may make each word.
type Found = Map<Text, Set<Recipe>>

spec fn is_found(found: Found, word: Str, recipe: [Size?]) -> Bool {
  found.get(word) is some(recipes) and recipes.has(recipe)
}

// Adds one more slot to the recipes that were found for the slots before it.
fn follow(earlier: Found, steps: [Step]) -> Found {
  claim follows(earlier, steps, result)

  var found: Found = Map()
  for done, step in steps {
    invariant follows(earlier, steps[..done], found)

    starts = earlier.get(step.rest) else continue
    found.get_or_insert(step.word, Set()).extend(starts.map(start => start + [step.choice]))
  }

  found
}

spec fn follows(earlier: Found, steps: [Step], found: Found) -> Bool {
  every step in steps {
    every start: Recipe {
      if is_found(earlier, step.rest, start) { is_found(found, step.word, start + [step.choice]) }
    }
  }
}

// Returns the ways that the first `count` slots may have made each of the words. It takes all the
// words at once, so one that's reached in many ways is still only searched once.
fn Index.search(self, grammar: Grammar, count: Size, words: Set<Text>) -> Found {
  proved require @covers(grammar), count <= grammar.slots.size
  claim terminates
  claim every word in words {
    every recipe: Recipe {
      if recipe.size == count and grammar.may_spell(recipe, word) { is_found(result, word, recipe) }
    }
  }

  if count == 0 {
    var found: Found = Map()
    found.get_or_insert("", Set()).add([])
    return found
  }

  last = count - 1
  slot = grammar.slots[last]
  var steps = List<Step>()
  for word in words {
    invariant every step: Step {
      if words.has(step.word)
          and not _rest.has(step.word)
          and slot.extends(grammar.rules, step.rest, step.choice, step.word) {
        steps.has(step)
      }
    }

    steps.append(peel(grammar.rules, slot, @slots[last], word))
  }

  // allow(deep-input): It goes one level deep for each row of slots.csv, whatever the word.
  earlier = @search(grammar, last, Set.of(steps.map(step => step.rest)))
  follow(earlier, steps)
}

pub fn Index.candidates(self, grammar: Grammar, word: Str) -> Set<Recipe> {
  proved require @covers(grammar)
  claim every recipe: Recipe {
    if recipe.size == grammar.slots.size and grammar.may_spell(recipe, word) { result.has(recipe) }
  }

  var recipes = @search(grammar, grammar.slots.size, Set.of([copy word]))
  recipes.swap_remove(word) else Set()
}
