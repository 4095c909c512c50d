// Fills in the slots that a request to build a word leaves empty.
part of grammar

// Gives each empty slot its default, if it has one.
pub fn Grammar.with_defaults(self, named: Recipe) -> Recipe {
  claim if @is_recipe(named) { @is_filled_in(named, result) }

  List.filled_by(@slots.size, at => named[at] else @slots[at].default)
}

// The recipe has what was named, and each other slot has its default or else stays empty.
pub spec fn Grammar.is_filled_in(self, named: Recipe, recipe: Recipe) -> Bool {
  @is_recipe(named) and @is_recipe(recipe) and every at, slot in @slots {
    if named[at] is none { recipe[at] == slot.default } else { recipe[at] == named[at] }
  }
}

// None of the meanings is this slot's, and its default has this name.
spec fn Slot.falls_back_on(self, name: Str, meanings: [Text]) -> Bool {
  @default is some(chosen)
    and @entries.get(chosen) is some(default)
    and default.name == name
    and every entry in @entries { not meanings.has(entry.name) }
}

// `meant` has these meanings and the default of each slot that they leave empty, and nothing else.
pub spec fn Grammar.adds_defaults(self, meanings: [Text], meant: [Text]) -> Bool {
  every name: Text {
    meant.has(name)
      == (meanings.has(name) or any slot in @slots { slot.falls_back_on(name, meanings) })
  }
}

// Filling in the defaults gives the recipe that naming them would.
pub proof fn defaults_fill_as_named(
  grammar: Grammar,
  named: Recipe,
  recipe: Recipe,
  stem: Str,
  meanings: [Text],
  meant: [Text],
) {
  require grammar.is_recipe_for(named, stem, meanings), grammar.adds_defaults(meanings, meant)
  require grammar.is_filled_in(named, recipe)
  claim grammar.is_recipe_for(recipe, stem, meant)

  prove every at, slot in grammar.slots {
    (named[at] is none)
        == (at != grammar.stem_at and every entry in slot.entries { not meanings.has(entry.name) })
      or at == grammar.stem_at
  }

  prove every at, slot in grammar.slots {
    if named[at] is none and slot.default is some(chosen) {
      slot.falls_back_on(slot.entries[chosen].name, meanings)
        and meant.has(slot.entries[chosen].name)
    }
  }

  prove every at, slot in grammar.slots {
    every name: Text {
      if slot.falls_back_on(name, meanings) {
        at != grammar.stem_at and grammar.fills(recipe, at, name)
      }
    }
  }
}
