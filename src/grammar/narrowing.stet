// Looks up the names that say something of a recipe, as those in a `find` do.
part of grammar

// What's known of a recipe. A slot with no choice here may hold anything, or nothing.
pub data Narrowing { choices: List<Size?> }

pub fn Grammar.narrowing(self, stem: Str?, meanings: [Text]) -> Narrowing fails BuildError {
  claim every recipe: Recipe {
    if @is_recipe(recipe) {
      @includes(recipe, stem, meanings) == (succeeds and result.keeps(recipe))
    }
  }

  claim never (fails :missing_meaning(_))

  var choices: List<Size?> = List.filled(@slots.size, none)
  if stem is some(name) {
    place = @places.get(name) else fail :unknown_stem(name)
    if place.slot_at != @stem_at { fail :unknown_stem(name) }
    choices[@stem_at] = place.entry_at
  }

  for meaning in meanings {
    place = @places.get(meaning) else fail :unknown_meaning(meaning)
    if place.slot_at == @stem_at { fail :unknown_meaning(meaning) }
    if choices[place.slot_at] is some(other) and other != place.entry_at {
      fail :conflicting_meanings(@slots[place.slot_at].entries[other].name, meaning)
    }

    choices[place.slot_at] = place.entry_at
  }

  Narrowing { choices }
}

pub fn Narrowing.allows(self, at: Size, choice: Size?) -> Bool {
  @choices[at] is none or @choices[at] == choice
}

pub fn Narrowing.keeps(self, recipe: Recipe) -> Bool {
  recipe.size == @choices.size and every at, choice in recipe { @allows(at, choice) }
}

// The recipe has the stem, if there is one, and all these meanings. It may have others too.
pub spec fn Grammar.includes(self, recipe: Recipe, stem: Str?, meanings: [Text]) -> Bool {
  (if stem is some(name) { @fills(recipe, @stem_at, name) }) and every meaning in meanings {
    any at in 0..recipe.size { at != @stem_at and @fills(recipe, at, meaning) }
  }
}
