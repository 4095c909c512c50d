// The terms and lemmas for proving that a word's pieces spell it, and name just its recipe.
part of grammar

// A learner who joins the pieces in order, making just the changes that are shown, gets the word.
pub spec fn adds_up(pieces: [Piece], word: Str) -> Bool {
  last = pieces.last() else return word == ""
  sounds = last.sounds else return false
  any rest: Text {
    adds_up(pieces[..pieces.size - 1], rest)
      and if last.change is some(change) {
        change.makes(rest, sounds, word)
      } else {
        word == rest + sounds
      }
  }
}

pub spec fn is_unsplit(pieces: [Piece]) -> Bool {
  every piece in pieces { piece.sounds is none and piece.change is none }
}

// There's one piece for each slot that's filled, in the order of the slots. Each shows its own
// slot, and the name and gloss of the entry that was chosen there.
pub spec fn Grammar.are_pieces_of(self, choices: [Size?], pieces: [Piece]) -> Bool {
  if choices.size == 0 { return pieces.size == 0 }
  last = choices.size - 1
  chosen = choices[last] else return @are_pieces_of(choices[..last], pieces)
  @slots.get(last) is some(slot)
    and slot.entries.get(chosen) is some(entry)
    and pieces.last() is some(piece)
    and piece.slot == slot.name
    and piece.name == entry.name
    and piece.gloss == entry.gloss
    and @are_pieces_of(choices[..last], pieces[..pieces.size - 1])
}

// The pieces are this stem and these meanings, and no others.
pub spec fn are_named(pieces: [Piece], stem: Str, meanings: [Text]) -> Bool {
  (any piece in pieces { piece.slot == stem_slot })
    and (every piece in pieces {
      if piece.slot == stem_slot { piece.name == stem } else { meanings.has(piece.name) }
    })
    and every meaning in meanings {
      any piece in pieces { piece.slot != stem_slot and piece.name == meaning }
    }
}

// The pieces have the stem, if there is one, and all these meanings. They may have others too.
pub spec fn have_names(pieces: [Piece], stem: Str?, meanings: [Text]) -> Bool {
  (if stem is some(name) {
    any piece in pieces { piece.slot == stem_slot and piece.name == name }
  })
    and every meaning in meanings {
      any piece in pieces { piece.slot != stem_slot and piece.name == meaning }
    }
}

pub spec fn has_no_name_twice(pieces: [Piece]) -> Bool {
  every at, piece in pieces {
    every earlier in 0..at { pieces[earlier].name != piece.name }
  }
}

proof fn pieces_match_choices(grammar: Grammar, choices: [Size?], pieces: [Piece]) {
  require grammar.are_pieces_of(choices, pieces)
  claim every piece in pieces {
    any at in 0..choices.size {
      grammar.fills(choices, at, piece.name) and piece.slot == grammar.slots[at].name
    }
  }

  claim every at, choice in choices {
    if choice is not none {
      any piece in pieces {
        grammar.fills(choices, at, piece.name) and piece.slot == grammar.slots[at].name
      }
    }
  }

  claim has_no_name_twice(pieces)

  if choices.size > 0 {
    last = choices.size - 1
    if choices[last] is none {
      pieces_match_choices(grammar, choices[..last], pieces)
    } else {
      pieces_match_choices(grammar, choices[..last], pieces[..pieces.size - 1])
    }
  }
}

// Two recipes never have the same pieces.
pub proof fn pieces_have_one_recipe(
  grammar: Grammar,
  first: Recipe,
  second: Recipe,
  pieces: [Piece],
) {
  about grammar.are_pieces_of(first, pieces), grammar.are_pieces_of(second, pieces)

  require grammar.is_recipe(first), grammar.are_pieces_of(first, pieces)
  require grammar.is_recipe(second), grammar.are_pieces_of(second, pieces)

  claim first == second

  pieces_match_choices(grammar, first, pieces)
  pieces_match_choices(grammar, second, pieces)
}

// A word's pieces name just the stem and meanings that lead to its recipe, once each.
pub proof fn pieces_name_their_recipe(
  grammar: Grammar,
  recipe: Recipe,
  pieces: [Piece],
  stem: Str,
  meanings: [Text],
) {
  require grammar.is_recipe(recipe), grammar.are_pieces_of(recipe, pieces)
  claim if grammar.is_recipe_for(recipe, stem, meanings) { are_named(pieces, stem, meanings) }
  claim if are_named(pieces, stem, meanings) { grammar.is_recipe_for(recipe, stem, meanings) }
  claim has_no_name_twice(pieces)
  claim any piece in pieces { piece.slot == stem_slot }
  claim every piece in pieces { normalize(piece.name) == piece.name }

  pieces_match_choices(grammar, recipe, pieces)
}

pub proof fn pieces_have_included_names(
  grammar: Grammar,
  recipe: Recipe,
  pieces: [Piece],
  stem: Str?,
  meanings: [Text],
) {
  require grammar.is_recipe(recipe), grammar.are_pieces_of(recipe, pieces)
  claim grammar.includes(recipe, stem, meanings) == have_names(pieces, stem, meanings)

  pieces_match_choices(grammar, recipe, pieces)
}
