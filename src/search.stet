// Finds the recipes that might have made a word, by taking pieces off its end and undoing their
// sound changes. Listing every form ahead of time wouldn't do, since one stem can have millions.
//
// The search must never miss a recipe, but it may find too many: it ignores conditions, and the
// order of the rules. Its caller settles each recipe by generating it.
import ./grammar { Grammar, Recipe, Slot }
import ./joining { Rule, Side }

// One way that a slot may have been filled, and what the word was until then.
data Peeled { choice: Size?, rest: Text }

fn peel(rules: [Rule], slot: Slot, word: Str) -> Set<Peeled> {
  var ways = Set<Peeled>()
  if not slot.is_required { ways.add(Peeled { choice: none, rest: word }) }
  for at, entry in slot.entries {
    for shape in entry.shapes {
      for rest in joining.unjoin(rules, word, Side { sounds: shape.form, labels: entry.labels }) {
        ways.add(Peeled { choice: at, rest })
      }
    }
  }

  ways
}

// Returns the ways that the first `count` slots may have made the word.
fn search(grammar: Grammar, count: Size, word: Str) -> Set<Recipe> {
  var recipes = Set<Recipe>()
  if count == 0 {
    if word == "" { recipes.add([]) }
    return recipes
  }

  for peeled in peel(grammar.rules, grammar.slots[count - 1], word) {
    for start in search(grammar, count - 1, peeled.rest) { recipes.add(start + [peeled.choice]) }
  }

  recipes
}

pub fn candidates(grammar: Grammar, word: Str) -> Set<Recipe> {
  search(grammar, grammar.slots.size, word)
}
