// The types of a language's slots, stems and affixes, and of the pieces that a word is made of. The
// parts work on those, and grammar/generating.stet is the one to read first.
//
// In the code, a form is always a whole word. What the tables' `form` column has is an allomorph,
// and what a reply calls a piece's `form` is its sounds.
part grammar/generating, grammar/recipes, grammar/narrowing, grammar/defaults
part grammar/piece_proofs, grammar/search_terms

import json { Json }
import ./joining { Change, Rule, Side }
import ./spelling { normalize }

// The name of the slot that holds the stems. Prefixes come before it, and suffixes after.
pub const stem_slot = "stem"

// A label is the name of an entry, of a class or of a slot. A condition asks that some piece of the
// word has that label, or that none does.
pub data Condition { label: Text, is_present: Bool }

// One of an entry's rows in its table: which of its allomorphs to use, and when.
pub data Usage { allomorph_at: Size, conditions: List<Condition> }

// A stem or an affix. An affix's name is the meaning that a device asks for. Its allomorphs are the
// ways that it can sound, and a word goes by the first usage whose conditions all hold. There may
// be a usage for every stem, so the search goes by the allomorphs, which are listed once each.
pub data Entry {
  name: Text,
  gloss: Text,
  labels: List<Text>,
  allomorphs: List<Text>,
  usages: List<Usage>,
}

// A position in the word, which at most one of its entries fills. `default` is the position of the
// entry that's meant when a request to build a word names none of them.
pub data Slot { name: Text, is_required: Bool, entries: List<Entry>, default: Size? = none }

fn Slot.has_valid_default(self) -> Bool {
  chosen = @default else return true
  @is_required and @name != stem_slot and chosen < @entries.size
}

// A stem with its intended meaning. For each slot, it has the position of the entry that fills it.
pub type Recipe = List<Size?>

data Place { slot_at: Size, entry_at: Size }

pub type Grammar {
  pub readonly slots: List<Slot>,
  pub readonly rules: List<Rule>,
  stem_at: Size,  // the position of the stems' slot
  places: Map<Text, Place>,
}
  claim @stem_at < @slots.size and @slots[@stem_at].is_required
  claim every at, slot in @slots { (slot.name == stem_slot) == (at == @stem_at) }
  claim every slot in @slots { slot.has_valid_default() }
  // Each name leads to its own entry, so no two entries share one.
  claim is_index_of(@places, @slots)
  claim every slot_at, slot in @slots {
    every entry_at, entry in slot.entries { leads_to(@places, entry.name, slot_at, entry_at) }
  }
  // A name that a reply shows can be sent back in a request.
  claim every slot in @slots {
    every entry in slot.entries { normalize(entry.name) == entry.name }
  }

spec fn leads_to(places: Map<Text, Place>, name: Str, slot_at: Int, entry_at: Int) -> Bool {
  places.get(name) is some(place) and place.slot_at == slot_at and place.entry_at == entry_at
}

spec fn is_index_of(places: Map<Text, Place>, slots: [Slot]) -> Bool {
  every name, place in places {
    place.slot_at < slots.size
      and place.entry_at < slots[place.slot_at].entries.size
      and slots[place.slot_at].entries[place.entry_at].name == name
  }
}

// `change` is what happened where this piece met the ones before it. `sounds` is none in a
// speaker's irregular word that they didn't split.
pub data Piece { slot: Text, name: Text, gloss: Text, sounds: Text?, change: Change? = none }
pub Piece is Json { sounds as "form" }

pub data Breakdown { word: Text, pieces: List<Piece> }

pub type BuildError =
  | unknown_stem(Text)
  | unknown_meaning(Text)
  | conflicting_meanings(first: Text, second: Text)
  | missing_meaning(slot: Text)
  | no_form(entry: Text)

pub BuildError is Shown {
  fn text(self) -> Text {
    match self {
      :unknown_stem(name) => "there's no stem named \"{name}\""
      :unknown_meaning(name) => "there's no meaning named \"{name}\""
      :conflicting_meanings(first, second) => "\"{first}\" and \"{second}\" fill the same slot"
      :missing_meaning(slot) => "the slot \"{slot}\" needs a meaning"
      :no_form(entry) => "the tables have no form of \"{entry}\" for this word"
    }
  }
}

// Just one slot holds the stems, and it's required. No two entries may have the same name, and
// the names have to be in their normal spelling. Only a required slot of affixes may have a
// default.
pub fn Grammar.new(take slots: List<Slot>, take rules: List<Rule>) -> Grammar {
  require every at, slot in slots {
    if slot.name == stem_slot {
      slot.is_required and every earlier in slots[..at] { earlier.name != stem_slot }
    }
  }

  require every slot in slots {
    every entry in slot.entries { normalize(entry.name) == entry.name }
  }

  require every slot in slots { slot.has_valid_default() }

  stem_at = slots.find_where(slot => slot.name == stem_slot) else panic("a slot holds the stems")
  var places = Map<Text, Place>()
  for slot_at, slot in slots {
    for entry_at, entry in slot.entries {
      if places.has(entry.name) { panic("no two entries have the same name") }
      places[entry.name] = Place { slot_at, entry_at }
    }
  }

  Grammar { slots, rules, stem_at, places }
}
