// Generates the word for a recipe: it chooses each piece's allomorph, and then joins the pieces.
part of grammar

pub fn Grammar.generate(self, recipe: Recipe) -> Breakdown fails BuildError {
  require @is_recipe(recipe)
  claim succeeds == every at, slot in @slots { slot.has_allomorph(recipe[at], @labels(recipe)) }
  claim if succeeds {
    @spells_roughly(recipe, result.word)
      and @spells_exactly(recipe, result.word)
      and adds_up(result.pieces, result.word)
      and @are_pieces_of(recipe, result.pieces)
  }

  claim if fails :missing_meaning(name) { @leaves_empty(recipe, name) }
  claim every at: Size {
    if @is_first_empty(recipe, at) { fails :missing_meaning(name) and name == @slots[at].name }
  }

  // This comes first, since a piece may have no allomorph only because the slot is empty.
  for at, slot in @slots {
    if slot.is_required and recipe[at] is none { fail :missing_meaning(slot.name) }
  }

  labels = @labels(recipe)
  var slot_sounds = List<Text>()
  for at, slot in @slots { slot_sounds.push(slot.choose_sounds(recipe[at], labels)) }
  @assemble(recipe, slot_sounds)
}

fn Grammar.labels(self, recipe: Recipe) -> List<Text> {
  claim if recipe.size == @slots.size { are_labels_of(@slots, recipe, result) }

  var labels = List<Text>()
  for at, slot in @slots { labels.extend(slot.labels(recipe[at])) }
  labels
}

pub fn Slot.labels(self, choice: Size?) -> [Text] {
  claim every label: Text { result.has(label) == @gives(choice, label) }

  @entries[choice else return []].labels
}

// Returns what this slot adds to a word whose pieces have these labels.
fn Slot.choose_sounds(self, choice: Size?, labels: [Text]) -> Text fails BuildError {
  proved require choice is not none or not @is_required
  claim succeeds == @has_allomorph(choice, labels)
  claim if succeeds { @offers(choice, result, labels) }
  claim never (fails :missing_meaning(_))

  entry = @entries[choice else return ""]
  usage = entry.usages.first_where(usage => usage.suits(labels)) else fail :no_form(entry.name)
  entry.allomorphs[usage.allomorph_at]
}

fn Usage.suits(self, labels: [Text]) -> Bool {
  @conditions.all(condition => labels.has(condition.label) == condition.is_present)
}

// Puts together the word that has these sounds, one for each slot.
pub fn Grammar.assemble(self, recipe: Recipe, slot_sounds: [Text]) -> Breakdown {
  claim every labels: List<Text> {
    if recipe.size == @slots.size
        and slot_sounds.size == @slots.size
        and (every at, slot in @slots { slot.offers(recipe[at], slot_sounds[at], labels) }) {
      @begins_roughly(recipe, labels, result.word) and any start: Start {
        start.word == result.word and @begins_exactly(recipe, labels, start)
      }
    }
  }

  claim adds_up(result.pieces, result.word)
  claim if @is_recipe(recipe) { @are_pieces_of(recipe, result.pieces) }

  var word = "", pieces = List<Piece>(), left_labels = List<Text>()
  for at, slot in @slots {
    invariant every labels: List<Text> {
      if recipe.size == @slots.size
          and slot_sounds.size == @slots.size
          and (every each, other in @slots {
            other.offers(recipe[each], slot_sounds[each], labels)
          }) {
        @begins_exactly(recipe[..at], labels, Start { word, labels: left_labels })
      }
    }

    entry = slot.entries[recipe[at] else continue]
    sounds = slot_sounds[at]
    left = Side { sounds: word, labels: left_labels }
    joined = joining.join(@rules, left, Side { sounds, labels: entry.labels })
    pieces.push(Piece {
      slot: slot.name,
      name: entry.name,
      gloss: entry.gloss,
      sounds,
      change: joined.change,
    })

    word = joined.word
    if sounds != "" { left_labels = entry.labels }
  }

  Breakdown { word, pieces }
}

// Puts these sounds, one for each slot, side by side with no sound changes.
pub fn Grammar.line_up(self, recipe: Recipe, slot_sounds: [Text]) -> Breakdown {
  claim if @is_recipe(recipe) { @are_pieces_of(recipe, result.pieces) }
  claim adds_up(result.pieces, result.word)

  var word = "", pieces = List<Piece>()
  for at, slot in @slots {
    entry = slot.entries[recipe[at] else continue]
    pieces.push(Piece {
      slot: slot.name,
      name: entry.name,
      gloss: entry.gloss,
      sounds: slot_sounds[at],
    })

    word += slot_sounds[at]
  }

  Breakdown { word, pieces }
}

// Returns pieces that say only what a word means.
pub fn Grammar.unsplit_pieces(self, recipe: Recipe) -> List<Piece> {
  claim if @is_recipe(recipe) { @are_pieces_of(recipe, result) }
  claim is_unsplit(result)

  var pieces = List<Piece>()
  for at, slot in @slots {
    entry = slot.entries[recipe[at] else continue]
    pieces.push(Piece { slot: slot.name, name: entry.name, gloss: entry.gloss, sounds: none })
  }

  pieces
}

// The piece that's chosen in this slot has the label.
pub spec fn Slot.gives(self, choice: Size?, label: Str) -> Bool {
  choice is some(chosen) and @entries.get(chosen) is some(entry) and entry.labels.has(label)
}

// These are the labels of the recipe's pieces, and no others.
pub spec fn are_labels_of(slots: [Slot], recipe: [Size?], labels: [Text]) -> Bool {
  recipe.size == slots.size and every label: Text {
    labels.has(label) == any at, slot in slots { slot.gives(recipe[at], label) }
  }
}

// The first of the usages to suit these labels has the allomorph at this position.
pub spec fn picks(usages: [Usage], allomorph_at: Int, labels: [Text]) -> Bool {
  any at, usage in usages {
    usage.allomorph_at == allomorph_at
      and usage.suits(labels)
      and every earlier in 0..at { not usages[earlier].suits(labels) }
  }
}

pub spec fn Slot.uses_allomorph(self, choice: Size?, allomorph_at: Int, labels: [Text]) -> Bool {
  chosen = choice else return true
  @entries.get(chosen) is some(entry) and picks(entry.usages, allomorph_at, labels)
}

// A required slot has to be filled, and with an entry that has a usage for this word.
spec fn Slot.has_allomorph(self, choice: Size?, labels: [Text]) -> Bool {
  chosen = choice else return not @is_required
  @entries.get(chosen) is some(entry) and any usage in entry.usages { usage.suits(labels) }
}

spec fn Slot.offers(self, choice: Size?, sounds: Str, labels: [Text]) -> Bool {
  chosen = choice else return not @is_required
  @entries.get(chosen) is some(entry) and any at, listed in entry.allomorphs {
    listed == sounds and @uses_allomorph(choice, at, labels)
  }
}

// The recipe has nothing in the required slot that has this name.
pub spec fn Grammar.leaves_empty(self, recipe: Recipe, name: Str) -> Bool {
  recipe.size == @slots.size and any at, slot in @slots {
    slot.name == name and slot.is_required and recipe[at] is none
  }
}

// The slot at this position is the first required one that the recipe has nothing in.
pub spec fn Grammar.is_first_empty(self, recipe: Recipe, at: Size) -> Bool {
  recipe.size == @slots.size
    and at < @slots.size
    and @slots[at].is_required
    and recipe[at] is none
    and every earlier in 0..at {
      not @slots[earlier].is_required or recipe[earlier] is not none
    }
}
