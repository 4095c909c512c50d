// Turns the names of a stem and its meanings into a recipe.
part of grammar

// The meanings may be in any order.
pub fn Grammar.recipe(self, stem: Str, meanings: [Text]) -> Recipe fails BuildError {
  claim if succeeds { @is_recipe_for(result, stem, meanings) }
  claim every wanted: Recipe {
    if @is_recipe_for(wanted, stem, meanings) { succeeds and result == wanted }
  }

  @narrowing(stem, meanings).choices
}

pub fn Grammar.is_recipe(self, recipe: Recipe) -> Bool {
  recipe.size == @slots.size and every at, slot in @slots {
    if recipe[at] is some(chosen) { chosen < slot.entries.size } else { at != @stem_at }
  }
}

// The recipe has this stem and these meanings, and nothing else.
pub spec fn Grammar.is_recipe_for(self, recipe: Recipe, stem: Str, meanings: [Text]) -> Bool {
  @is_recipe(recipe)
    and @fills(recipe, @stem_at, stem)
    and (every meaning in meanings {
      any at in 0..recipe.size { at != @stem_at and @fills(recipe, at, meaning) }
    })
    and every at, choice in recipe {
      if at != @stem_at and choice is not none {
        any meaning in meanings { @fills(recipe, at, meaning) }
      }
    }
}

// The recipe fills the slot at this position with the entry that has this name.
spec fn Grammar.fills(self, recipe: [Size?], at: Int, name: Str) -> Bool {
  @slots.get(at) is some(slot)
    and at < recipe.size
    and recipe[at] is some(chosen)
    and slot.entries.get(chosen) is some(entry)
    and entry.name == name
}
