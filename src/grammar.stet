// The pieces that words are made of, and how a word is generated from them.
import json { Json }
import ./joining { Change, Rule, Side }
import ./spelling { normalize }

// The name of the slot that holds the stems. Prefixes come before it, and suffixes after.
pub const stem_slot = "stem"

// A label is the name of an entry, of a class or of a slot. A condition asks that some piece of the
// word has that label, or that none does.
pub data Condition { label: Text, is_present: Bool }

// One of an entry's rows in its table: which of its allomorphs to use, and when.
pub data Usage { allomorph_at: Size, conditions: List<Condition> }

// A stem or an affix. An affix's name is the meaning that a device asks for. Its allomorphs are the
// ways that it can sound, and a word goes by the first usage whose conditions all hold. There may
// be a usage for every stem, so the search goes by the allomorphs, which are listed once each.
pub data Entry {
  name: Text,
  gloss: Text,
  labels: List<Text>,
  allomorphs: List<Text>,
  usages: List<Usage>,
}

// A position in the word, which at most one of its entries fills. `default` is the position of the
// entry that's meant when a request to build a word names none of them.
pub data Slot { name: Text, is_required: Bool, entries: List<Entry>, default: Size? = none }

fn Slot.has_valid_default(self) -> Bool {
  chosen = @default else return true
  @is_required and @name != stem_slot and chosen < @entries.size
}

// A stem with its intended meaning. For each slot, it has the position of the entry that fills it.
pub type Recipe = List<Size?>

data Place { slot_at: Size, entry_at: Size }

pub type Grammar {
  pub readonly slots: List<Slot>,
  pub readonly rules: List<Rule>,
  stem_at: Size,  // the position of the stems' slot
  places: Map<Text, Place>,
}
  claim @stem_at < @slots.size and @slots[@stem_at].is_required
  claim every at, slot in @slots { (slot.name == stem_slot) == (at == @stem_at) }
  claim every slot in @slots { slot.has_valid_default() }
  // Each name leads to its own entry, so no two entries share one.
  claim is_index_of(@places, @slots)
  claim every slot_at, slot in @slots {
    every entry_at, entry in slot.entries { leads_to(@places, entry.name, slot_at, entry_at) }
  }
  // A name that a reply shows can be sent back in a request.
  claim every slot in @slots {
    every entry in slot.entries { normalize(entry.name) == entry.name }
  }

spec fn leads_to(places: Map<Text, Place>, name: Str, slot_at: Int, entry_at: Int) -> Bool {
  places.get(name) is some(place) and place.slot_at == slot_at and place.entry_at == entry_at
}

spec fn is_index_of(places: Map<Text, Place>, slots: [Slot]) -> Bool {
  every name, place in places {
    place.slot_at < slots.size
      and place.entry_at < slots[place.slot_at].entries.size
      and slots[place.slot_at].entries[place.entry_at].name == name
  }
}

// `change` is what happened where this piece met the ones before it. `sounds` is none in a
// speaker's irregular word that they didn't split.
pub data Piece { slot: Text, name: Text, gloss: Text, sounds: Text?, change: Change? = none }
pub Piece is Json { sounds as "form" }

pub data Breakdown { word: Text, pieces: List<Piece> }

// A learner who joins the pieces in order, making just the changes that are shown, gets the word.
pub spec fn adds_up(pieces: [Piece], word: Str) -> Bool {
  last = pieces.last() else return word == ""
  sounds = last.sounds else return false
  any rest: Text {
    adds_up(pieces[..pieces.size - 1], rest)
      and if last.change is some(change) {
        change.makes(rest, sounds, word)
      } else {
        word == rest + sounds
      }
  }
}

pub spec fn is_unsplit(pieces: [Piece]) -> Bool {
  every piece in pieces { piece.sounds is none and piece.change is none }
}

pub type BuildError =
  | unknown_stem(Text)
  | unknown_meaning(Text)
  | conflicting_meanings(first: Text, second: Text)
  | missing_meaning(slot: Text)
  | no_form(entry: Text)

pub BuildError is Shown {
  fn text(self) -> Text {
    match self {
      :unknown_stem(name) => "there's no stem named \"{name}\""
      :unknown_meaning(name) => "there's no meaning named \"{name}\""
      :conflicting_meanings(first, second) => "\"{first}\" and \"{second}\" fill the same slot"
      :missing_meaning(slot) => "the slot \"{slot}\" needs a meaning"
      :no_form(entry) => "the tables have no form of \"{entry}\" for this word"
    }
  }
}

// Just one slot holds the stems, and it's required. No two entries may have the same name, and
// the names have to be in their normal spelling. Only a required slot of affixes may have a
// default.
pub fn Grammar.new(take slots: List<Slot>, take rules: List<Rule>) -> Grammar {
  require every at, slot in slots {
    if slot.name == stem_slot {
      slot.is_required and every earlier in slots[..at] { earlier.name != stem_slot }
    }
  }

  require every slot in slots {
    every entry in slot.entries { normalize(entry.name) == entry.name }
  }

  require every slot in slots { slot.has_valid_default() }

  stem_at = slots.find_where(slot => slot.name == stem_slot) else panic("a slot holds the stems")
  var places = Map<Text, Place>()
  for slot_at, slot in slots {
    for entry_at, entry in slot.entries {
      if places.has(entry.name) { panic("no two entries have the same name") }
      places[entry.name] = Place { slot_at, entry_at }
    }
  }

  Grammar { slots, rules, stem_at, places }
}

pub fn Grammar.is_recipe(self, recipe: Recipe) -> Bool {
  recipe.size == @slots.size and every at, slot in @slots {
    if recipe[at] is some(chosen) { chosen < slot.entries.size } else { at != @stem_at }
  }
}

// The recipe fills the slot at this position with the entry that has this name.
spec fn Grammar.fills(self, recipe: [Size?], at: Int, name: Str) -> Bool {
  @slots.get(at) is some(slot)
    and at < recipe.size
    and recipe[at] is some(chosen)
    and slot.entries.get(chosen) is some(entry)
    and entry.name == name
}

// The recipe has nothing in the required slot that has this name.
pub spec fn Grammar.leaves_empty(self, recipe: Recipe, name: Str) -> Bool {
  recipe.size == @slots.size and any at, slot in @slots {
    slot.name == name and slot.is_required and recipe[at] is none
  }
}

// The slot at this position is the first required one that the recipe has nothing in.
pub spec fn Grammar.is_first_empty(self, recipe: Recipe, at: Size) -> Bool {
  recipe.size == @slots.size
    and at < @slots.size
    and @slots[at].is_required
    and recipe[at] is none
    and every earlier in 0..at {
      not @slots[earlier].is_required or recipe[earlier] is not none
    }
}

// The recipe has this stem and these meanings, and nothing else.
pub spec fn Grammar.is_recipe_for(self, recipe: Recipe, stem: Str, meanings: [Text]) -> Bool {
  @is_recipe(recipe)
    and @fills(recipe, @stem_at, stem)
    and (every meaning in meanings {
      any at in 0..recipe.size { at != @stem_at and @fills(recipe, at, meaning) }
    })
    and every at, choice in recipe {
      if at != @stem_at and choice is not none {
        any meaning in meanings { @fills(recipe, at, meaning) }
      }
    }
}

// The meanings may be in any order.
pub fn Grammar.recipe(self, stem: Str, meanings: [Text]) -> Recipe fails BuildError {
  claim if succeeds { @is_recipe_for(result, stem, meanings) }
  claim every wanted: Recipe {
    if @is_recipe_for(wanted, stem, meanings) { succeeds and result == wanted }
  }

  @narrowing(stem, meanings).choices
}

// Gives each empty slot its default, if it has one.
pub fn Grammar.with_defaults(self, named: Recipe) -> Recipe {
  claim if @is_recipe(named) { @is_filled_in(named, result) }

  List.filled_by(@slots.size, at => named[at] else @slots[at].default)
}

// The recipe has what was named, and each other slot has its default or else stays empty.
pub spec fn Grammar.is_filled_in(self, named: Recipe, recipe: Recipe) -> Bool {
  @is_recipe(named) and @is_recipe(recipe) and every at, slot in @slots {
    if named[at] is none { recipe[at] == slot.default } else { recipe[at] == named[at] }
  }
}

// None of the meanings is this slot's, and its default has this name.
spec fn Slot.falls_back_on(self, name: Str, meanings: [Text]) -> Bool {
  @default is some(chosen)
    and @entries.get(chosen) is some(default)
    and default.name == name
    and every entry in @entries { not meanings.has(entry.name) }
}

// `meant` has these meanings and the default of each slot that they leave empty, and nothing else.
pub spec fn Grammar.adds_defaults(self, meanings: [Text], meant: [Text]) -> Bool {
  every name: Text {
    meant.has(name)
      == (meanings.has(name) or any slot in @slots { slot.falls_back_on(name, meanings) })
  }
}

// Filling in the defaults gives the recipe that naming them would.
pub proof fn defaults_fill_as_named(
  grammar: Grammar,
  named: Recipe,
  recipe: Recipe,
  stem: Str,
  meanings: [Text],
  meant: [Text],
) {
  require grammar.is_recipe_for(named, stem, meanings), grammar.adds_defaults(meanings, meant)
  require grammar.is_filled_in(named, recipe)
  claim grammar.is_recipe_for(recipe, stem, meant)

  prove every at, slot in grammar.slots {
    (named[at] is none)
        == (at != grammar.stem_at and every entry in slot.entries { not meanings.has(entry.name) })
      or at == grammar.stem_at
  }

  prove every at, slot in grammar.slots {
    if named[at] is none and slot.default is some(chosen) {
      slot.falls_back_on(slot.entries[chosen].name, meanings)
        and meant.has(slot.entries[chosen].name)
    }
  }

  prove every at, slot in grammar.slots {
    every name: Text {
      if slot.falls_back_on(name, meanings) {
        at != grammar.stem_at and grammar.fills(recipe, at, name)
      }
    }
  }
}

// What's known of a recipe. A slot with no choice here may hold anything, or nothing.
pub data Narrowing { choices: List<Size?> }

pub fn Narrowing.allows(self, at: Size, choice: Size?) -> Bool {
  @choices[at] is none or @choices[at] == choice
}

pub fn Narrowing.keeps(self, recipe: Recipe) -> Bool {
  recipe.size == @choices.size and every at, choice in recipe { @allows(at, choice) }
}

// The recipe has the stem, if there is one, and all these meanings. It may have others too.
pub spec fn Grammar.includes(self, recipe: Recipe, stem: Str?, meanings: [Text]) -> Bool {
  (if stem is some(name) { @fills(recipe, @stem_at, name) }) and every meaning in meanings {
    any at in 0..recipe.size { at != @stem_at and @fills(recipe, at, meaning) }
  }
}

pub fn Grammar.narrowing(self, stem: Str?, meanings: [Text]) -> Narrowing fails BuildError {
  claim every recipe: Recipe {
    if @is_recipe(recipe) {
      @includes(recipe, stem, meanings) == (succeeds and result.keeps(recipe))
    }
  }

  claim never (fails :missing_meaning(_))

  var choices: List<Size?> = List.filled(@slots.size, none)
  if stem is some(name) {
    place = @places.get(name) else fail :unknown_stem(name)
    if place.slot_at != @stem_at { fail :unknown_stem(name) }
    choices[@stem_at] = place.entry_at
  }

  for meaning in meanings {
    place = @places.get(meaning) else fail :unknown_meaning(meaning)
    if place.slot_at == @stem_at { fail :unknown_meaning(meaning) }
    if choices[place.slot_at] is some(other) and other != place.entry_at {
      fail :conflicting_meanings(@slots[place.slot_at].entries[other].name, meaning)
    }

    choices[place.slot_at] = place.entry_at
  }

  Narrowing { choices }
}

// The piece that's chosen in this slot has the label.
pub spec fn Slot.gives(self, choice: Size?, label: Str) -> Bool {
  choice is some(chosen) and @entries.get(chosen) is some(entry) and entry.labels.has(label)
}

pub fn Slot.labels(self, choice: Size?) -> [Text] {
  claim every label: Text { result.has(label) == @gives(choice, label) }

  @entries[choice else return []].labels
}

// These are the labels of the recipe's pieces, and no others.
pub spec fn are_labels_of(slots: [Slot], recipe: [Size?], labels: [Text]) -> Bool {
  recipe.size == slots.size and every label: Text {
    labels.has(label) == any at, slot in slots { slot.gives(recipe[at], label) }
  }
}

fn Grammar.labels(self, recipe: Recipe) -> List<Text> {
  claim if recipe.size == @slots.size { are_labels_of(@slots, recipe, result) }

  var labels = List<Text>()
  for at, slot in @slots { labels.extend(slot.labels(recipe[at])) }
  labels
}

fn Usage.suits(self, labels: [Text]) -> Bool {
  @conditions.all(condition => labels.has(condition.label) == condition.is_present)
}

// The first of the usages to suit these labels has the allomorph at this position.
pub spec fn picks(usages: [Usage], allomorph_at: Int, labels: [Text]) -> Bool {
  any at, usage in usages {
    usage.allomorph_at == allomorph_at
      and usage.suits(labels)
      and every earlier in 0..at { not usages[earlier].suits(labels) }
  }
}

pub spec fn Slot.uses_allomorph(self, choice: Size?, allomorph_at: Int, labels: [Text]) -> Bool {
  chosen = choice else return true
  @entries.get(chosen) is some(entry) and picks(entry.usages, allomorph_at, labels)
}

// A required slot has to be filled, and with an entry that has a usage for this word.
spec fn Slot.has_allomorph(self, choice: Size?, labels: [Text]) -> Bool {
  chosen = choice else return not @is_required
  @entries.get(chosen) is some(entry) and any usage in entry.usages { usage.suits(labels) }
}

// Returns what this slot adds to a word whose pieces have these labels.
fn Slot.choose_sounds(self, choice: Size?, labels: [Text]) -> Text fails BuildError {
  proved require choice is not none or not @is_required
  claim succeeds == @has_allomorph(choice, labels)
  claim if succeeds { @offers(choice, result, labels) }
  claim never (fails :missing_meaning(_))

  entry = @entries[choice else return ""]
  usage = entry.usages.first_where(usage => usage.suits(labels)) else fail :no_form(entry.name)
  entry.allomorphs[usage.allomorph_at]
}

// There's one piece for each slot that's filled, in the order of the slots. Each shows its own
// slot, and the name and gloss of the entry that was chosen there.
pub spec fn Grammar.are_pieces_of(self, choices: [Size?], pieces: [Piece]) -> Bool {
  if choices.size == 0 { return pieces.size == 0 }
  last = choices.size - 1
  chosen = choices[last] else return @are_pieces_of(choices[..last], pieces)
  @slots.get(last) is some(slot)
    and slot.entries.get(chosen) is some(entry)
    and pieces.last() is some(piece)
    and piece.slot == slot.name
    and piece.name == entry.name
    and piece.gloss == entry.gloss
    and @are_pieces_of(choices[..last], pieces[..pieces.size - 1])
}

// The pieces are this stem and these meanings, and no others.
pub spec fn are_named(pieces: [Piece], stem: Str, meanings: [Text]) -> Bool {
  (any piece in pieces { piece.slot == stem_slot })
    and (every piece in pieces {
      if piece.slot == stem_slot { piece.name == stem } else { meanings.has(piece.name) }
    })
    and every meaning in meanings {
      any piece in pieces { piece.slot != stem_slot and piece.name == meaning }
    }
}

// The pieces have the stem, if there is one, and all these meanings. They may have others too.
pub spec fn have_names(pieces: [Piece], stem: Str?, meanings: [Text]) -> Bool {
  (if stem is some(name) {
    any piece in pieces { piece.slot == stem_slot and piece.name == name }
  })
    and every meaning in meanings {
      any piece in pieces { piece.slot != stem_slot and piece.name == meaning }
    }
}

pub spec fn has_no_name_twice(pieces: [Piece]) -> Bool {
  every at, piece in pieces {
    every earlier in 0..at { pieces[earlier].name != piece.name }
  }
}

proof fn pieces_match_choices(grammar: Grammar, choices: [Size?], pieces: [Piece]) {
  require grammar.are_pieces_of(choices, pieces)
  claim every piece in pieces {
    any at in 0..choices.size {
      grammar.fills(choices, at, piece.name) and piece.slot == grammar.slots[at].name
    }
  }

  claim every at, choice in choices {
    if choice is not none {
      any piece in pieces {
        grammar.fills(choices, at, piece.name) and piece.slot == grammar.slots[at].name
      }
    }
  }

  claim has_no_name_twice(pieces)

  if choices.size > 0 {
    last = choices.size - 1
    if choices[last] is none {
      pieces_match_choices(grammar, choices[..last], pieces)
    } else {
      pieces_match_choices(grammar, choices[..last], pieces[..pieces.size - 1])
    }
  }
}

// Two recipes never have the same pieces.
pub proof fn pieces_have_one_recipe(
  grammar: Grammar,
  first: Recipe,
  second: Recipe,
  pieces: [Piece],
) {
  about grammar.are_pieces_of(first, pieces), grammar.are_pieces_of(second, pieces)

  require grammar.is_recipe(first), grammar.are_pieces_of(first, pieces)
  require grammar.is_recipe(second), grammar.are_pieces_of(second, pieces)

  claim first == second

  pieces_match_choices(grammar, first, pieces)
  pieces_match_choices(grammar, second, pieces)
}

// A word's pieces name just the stem and meanings that lead to its recipe, once each.
pub proof fn pieces_name_their_recipe(
  grammar: Grammar,
  recipe: Recipe,
  pieces: [Piece],
  stem: Str,
  meanings: [Text],
) {
  require grammar.is_recipe(recipe), grammar.are_pieces_of(recipe, pieces)
  claim if grammar.is_recipe_for(recipe, stem, meanings) { are_named(pieces, stem, meanings) }
  claim if are_named(pieces, stem, meanings) { grammar.is_recipe_for(recipe, stem, meanings) }
  claim has_no_name_twice(pieces)
  claim any piece in pieces { piece.slot == stem_slot }
  claim every piece in pieces { normalize(piece.name) == piece.name }

  pieces_match_choices(grammar, recipe, pieces)
}

pub proof fn pieces_have_included_names(
  grammar: Grammar,
  recipe: Recipe,
  pieces: [Piece],
  stem: Str?,
  meanings: [Text],
) {
  require grammar.is_recipe(recipe), grammar.are_pieces_of(recipe, pieces)
  claim grammar.includes(recipe, stem, meanings) == have_names(pieces, stem, meanings)

  pieces_match_choices(grammar, recipe, pieces)
}

// Returns pieces that say only what a word means.
pub fn Grammar.unsplit_pieces(self, recipe: Recipe) -> List<Piece> {
  claim if @is_recipe(recipe) { @are_pieces_of(recipe, result) }
  claim is_unsplit(result)

  var pieces = List<Piece>()
  for at, slot in @slots {
    entry = slot.entries[recipe[at] else continue]
    pieces.push(Piece { slot: slot.name, name: entry.name, gloss: entry.gloss, sounds: none })
  }

  pieces
}

// Puts these sounds, one for each slot, side by side with no sound changes.
pub fn Grammar.line_up(self, recipe: Recipe, slot_sounds: [Text]) -> Breakdown {
  claim if @is_recipe(recipe) { @are_pieces_of(recipe, result.pieces) }
  claim adds_up(result.pieces, result.word)

  var word = "", pieces = List<Piece>()
  for at, slot in @slots {
    entry = slot.entries[recipe[at] else continue]
    pieces.push(Piece {
      slot: slot.name,
      name: entry.name,
      gloss: entry.gloss,
      sounds: slot_sounds[at],
    })

    word += slot_sounds[at]
  }

  Breakdown { word, pieces }
}

// Filling this slot with the choice, as the allomorph at this position, may turn `rest` into the
// word.
pub spec fn Slot.steps_roughly(
  self,
  rules: [Rule],
  rest: Str,
  choice: Size?,
  allomorph_at: Int,
  word: Str,
) -> Bool {
  chosen = choice else return not @is_required and allomorph_at == 0 and rest == word
  @entries.get(chosen) is some(entry)
    and entry.allomorphs.get(allomorph_at) is some(sounds)
    and joining.joins_roughly(rules, rest, Side { sounds, labels: entry.labels }, word)
}

// These choices for the first slots may make the word, where all the pieces have these labels.
pub spec fn Grammar.begins_roughly(self, choices: [Size?], labels: [Text], word: Str) -> Bool {
  if choices.size == 0 { return word == "" }
  last = choices.size - 1
  last < @slots.size and any rest: Text {
    @begins_roughly(choices[..last], labels, rest) and any allomorph_at: Size {
      @slots[last].steps_roughly(@rules, rest, choices[last], allomorph_at, word)
        and @slots[last].uses_allomorph(choices[last], allomorph_at, labels)
    }
  }
}

// This is true of whatever is generated, and the search finds all that it's true of, which is why a
// generated word can always be analyzed.
pub spec fn Grammar.spells_roughly(self, recipe: [Size?], word: Str) -> Bool {
  any labels: List<Text> {
    are_labels_of(@slots, recipe, labels) and @begins_roughly(recipe, labels, word)
  }
}

// A word so far, with the labels of its last piece that wasn't silent.
pub data Start { word: Text, labels: List<Text> }

// The same step as in `steps_roughly`, where the piece on the left is known.
pub spec fn Slot.steps_exactly(
  self,
  rules: [Rule],
  earlier: Start,
  choice: Size?,
  allomorph_at: Int,
  start: Start,
) -> Bool {
  chosen = choice else return not @is_required and allomorph_at == 0 and earlier == start
  @entries.get(chosen) is some(entry)
    and entry.allomorphs.get(allomorph_at) is some(sounds)
    and joining.joins_exactly(
      rules,
      Side { sounds: earlier.word, labels: earlier.labels },
      Side { sounds, labels: entry.labels },
      start.word,
    )
    and if sounds == "" { start.labels == earlier.labels } else { start.labels == entry.labels }
}

// Like `begins_roughly`, with exact steps.
pub spec fn Grammar.begins_exactly(self, choices: [Size?], labels: [Text], start: Start) -> Bool {
  if choices.size == 0 { return start.word == "" and start.labels.size == 0 }
  last = choices.size - 1
  last < @slots.size and any earlier: Start {
    @begins_exactly(choices[..last], labels, earlier) and any allomorph_at: Size {
      @slots[last].steps_exactly(@rules, earlier, choices[last], allomorph_at, start)
        and @slots[last].uses_allomorph(choices[last], allomorph_at, labels)
    }
  }
}

// Like `spells_roughly`, with exact steps. The loose search finds all that this is true of.
pub spec fn Grammar.spells_exactly(self, recipe: [Size?], word: Str) -> Bool {
  any labels: List<Text> {
    are_labels_of(@slots, recipe, labels) and any start: Start {
      start.word == word and @begins_exactly(recipe, labels, start)
    }
  }
}

spec fn Slot.offers(self, choice: Size?, sounds: Str, labels: [Text]) -> Bool {
  chosen = choice else return not @is_required
  @entries.get(chosen) is some(entry) and any at, listed in entry.allomorphs {
    listed == sounds and @uses_allomorph(choice, at, labels)
  }
}

// Puts together the word that has these sounds, one for each slot.
pub fn Grammar.assemble(self, recipe: Recipe, slot_sounds: [Text]) -> Breakdown {
  claim every labels: List<Text> {
    if recipe.size == @slots.size
        and slot_sounds.size == @slots.size
        and (every at, slot in @slots { slot.offers(recipe[at], slot_sounds[at], labels) }) {
      @begins_roughly(recipe, labels, result.word) and any start: Start {
        start.word == result.word and @begins_exactly(recipe, labels, start)
      }
    }
  }

  claim adds_up(result.pieces, result.word)
  claim if @is_recipe(recipe) { @are_pieces_of(recipe, result.pieces) }

  var word = "", pieces = List<Piece>(), left_labels = List<Text>()
  for at, slot in @slots {
    invariant every labels: List<Text> {
      if recipe.size == @slots.size
          and slot_sounds.size == @slots.size
          and (every each, other in @slots {
            other.offers(recipe[each], slot_sounds[each], labels)
          }) {
        @begins_exactly(recipe[..at], labels, Start { word, labels: left_labels })
      }
    }

    entry = slot.entries[recipe[at] else continue]
    sounds = slot_sounds[at]
    left = Side { sounds: word, labels: left_labels }
    joined = joining.join(@rules, left, Side { sounds, labels: entry.labels })
    pieces.push(Piece {
      slot: slot.name,
      name: entry.name,
      gloss: entry.gloss,
      sounds,
      change: joined.change,
    })

    word = joined.word
    if sounds != "" { left_labels = entry.labels }
  }

  Breakdown { word, pieces }
}

pub fn Grammar.generate(self, recipe: Recipe) -> Breakdown fails BuildError {
  require @is_recipe(recipe)
  claim succeeds == every at, slot in @slots { slot.has_allomorph(recipe[at], @labels(recipe)) }
  claim if succeeds {
    @spells_roughly(recipe, result.word)
      and @spells_exactly(recipe, result.word)
      and adds_up(result.pieces, result.word)
      and @are_pieces_of(recipe, result.pieces)
  }

  claim if fails :missing_meaning(name) { @leaves_empty(recipe, name) }
  claim every at: Size {
    if @is_first_empty(recipe, at) { fails :missing_meaning(name) and name == @slots[at].name }
  }

  // This comes first, since a piece may have no allomorph only because the slot is empty.
  for at, slot in @slots {
    if slot.is_required and recipe[at] is none { fail :missing_meaning(slot.name) }
  }

  labels = @labels(recipe)
  var slot_sounds = List<Text>()
  for at, slot in @slots { slot_sounds.push(slot.choose_sounds(recipe[at], labels)) }
  @assemble(recipe, slot_sounds)
}
