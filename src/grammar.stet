// The pieces that words are made of, and how a word is generated from them.
import json { Json }

// The name of the slot that holds the stems. Prefixes come before it, and suffixes after.
pub const stem_slot = "stem"

// A stem or an affix. An affix's name is the meaning that a device asks for.
pub data Entry { name: Text, gloss: Text, form: Text }

// A position in the word, which at most one of its entries fills.
pub data Slot { name: Text, is_required: Bool, entries: List<Entry> }

// A stem with its intended meaning. For each slot, it has the position of the entry that fills it.
pub type Recipe = List<Size?>

data Place { slot: Size, entry: Size }

pub type Grammar { pub readonly slots: List<Slot>, places: Map<Text, Place> }

pub data Piece { slot: Text, name: Text, gloss: Text, form: Text }
pub Piece is Json

pub data Breakdown { word: Text, pieces: List<Piece> }

pub type BuildError =
  | unknown_stem(Text)
  | unknown_meaning(Text)
  | conflicting_meanings(first: Text, second: Text)
  | missing_meaning(slot: Text)

pub BuildError is Shown {
  fn text(self) -> Text {
    match self {
      :unknown_stem(name) => "there's no stem named \"{name}\""
      :unknown_meaning(name) => "there's no meaning named \"{name}\""
      :conflicting_meanings(first, second) => "\"{first}\" and \"{second}\" fill the same slot"
      :missing_meaning(slot) => "the slot \"{slot}\" needs a meaning"
    }
  }
}

// No two entries may have the same name.
pub fn Grammar.new(take slots: List<Slot>) -> Grammar {
  var places = Map<Text, Place>()
  for slot_at, slot in slots {
    for entry_at, entry in slot.entries {
      places[entry.name] = Place { slot: slot_at, entry: entry_at }
    }
  }

  Grammar { slots, places }
}

// The meanings may be in any order.
pub fn Grammar.recipe(self, stem: Str, meanings: [Text]) -> Recipe fails BuildError {
  stem_place = @places.get(stem) else fail :unknown_stem(stem)
  if @slots[stem_place.slot].name != stem_slot { fail :unknown_stem(stem) }

  var recipe: Recipe = List.filled(@slots.size, none)
  recipe[stem_place.slot] = stem_place.entry
  for meaning in meanings {
    place = @places.get(meaning) else fail :unknown_meaning(meaning)
    if place.slot == stem_place.slot { fail :unknown_meaning(meaning) }
    if recipe[place.slot] is some(other) and other != place.entry {
      fail :conflicting_meanings(@slots[place.slot].entries[other].name, meaning)
    }

    recipe[place.slot] = place.entry
  }

  recipe
}

pub fn Grammar.generate(self, recipe: Recipe) -> Breakdown fails BuildError {
  var word = "", pieces = List<Piece>()
  for at, slot in @slots {
    if recipe[at] is none and slot.is_required { fail :missing_meaning(slot.name) }
    entry = slot.entries[recipe[at] else continue]
    word += entry.form
    pieces.push(Piece { slot: slot.name, name: entry.name, gloss: entry.gloss, form: entry.form })
  }

  Breakdown { word, pieces }
}
