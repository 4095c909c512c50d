// Finds the recipes that might have made a word, by taking pieces off its end and undoing their
// sound changes. Listing every form ahead of time wouldn't do, since one stem can have millions.
//
// The search must never miss a recipe, but it may find too many: it ignores a shape's conditions,
// and a rule's left labels. Its caller settles each recipe by generating it.
import ./grammar { Grammar, Recipe, Slot }
import ./joining { Rule, Side }

data ShapeAt { entry: Size, shape: Size }

// A slot's shapes, by the ending that each is sure to leave on a word when it's joined.
data SlotIndex { by_ending: Map<Text, List<ShapeAt>> = Map(), longest_ending: Size = 0 }

pub type Index { slots: List<SlotIndex> }

fn SlotIndex.new(rules: [Rule], slot: Slot) -> SlotIndex {
  var index = SlotIndex {}
  for entry_at, entry in slot.entries {
    for shape_at, shape in entry.shapes {
      ending = joining.kept_ending(rules, shape.form)
      index.by_ending.get_or_insert(ending, []).push(ShapeAt { entry: entry_at, shape: shape_at })
      index.longest_ending = max(index.longest_ending, ending.size)
    }
  }

  index
}

pub fn Index.new(grammar: Grammar) -> Index {
  Index { slots: grammar.slots.map(slot => SlotIndex(grammar.rules, slot)) }
}

fn SlotIndex.shapes_at_end_of(self, word: Str) -> List<ShapeAt> {
  var shapes = List<ShapeAt>()
  for start in max(word.size - @longest_ending, 0)..word.size + 1 {
    if word.is_boundary(start) and @by_ending.get(word[start..]) is some(more) {
      shapes.extend(more)
    }
  }

  shapes
}

// One way that a slot may have been filled, to turn `rest` into `word`.
data Step { rest: Text, choice: Size?, word: Text }

fn peel(rules: [Rule], slot: Slot, index: SlotIndex, word: Str) -> List<Step> {
  var steps = List<Step>()
  if not slot.is_required { steps.push(Step { rest: word, choice: none, word }) }
  for at in index.shapes_at_end_of(word) {
    entry = slot.entries[at.entry]
    piece = Side { sounds: entry.shapes[at.shape].form, labels: entry.labels }
    for rest in joining.unjoin(rules, word, piece) {
      steps.push(Step { rest, choice: at.entry, word })
    }
  }

  steps
}

// Returns the ways that the first `count` slots may have made each of the words. It takes all the
// words at once, so one that's reached in many ways is still only searched once.
fn Index.search(self, grammar: Grammar, count: Size, words: Set<Text>) -> Map<Text, Set<Recipe>> {
  var recipes = Map<Text, Set<Recipe>>()
  if count == 0 {
    recipes.get_or_insert("", Set()).add([])
    return recipes
  }

  last = count - 1
  var steps = List<Step>()
  for word in words {
    steps.append(peel(grammar.rules, grammar.slots[last], @slots[last], word))
  }

  earlier = @search(grammar, last, Set.of(steps.map(step => step.rest)))
  for step in steps {
    starts = earlier.get(step.rest) else continue
    for start in starts {
      recipes.get_or_insert(step.word, Set()).add(start + [step.choice])
    }
  }

  recipes
}

// The grammar has to be the one that was indexed.
pub fn Index.candidates(self, grammar: Grammar, word: Str) -> Set<Recipe> {
  var recipes = @search(grammar, grammar.slots.size, Set.of([copy word]))
  recipes.swap_remove(word) else Set()
}
