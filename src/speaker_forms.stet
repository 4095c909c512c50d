// Reads the rows of the table of forms that speakers gave.
import ./grammar { Grammar, Piece, Recipe, adds_up, is_unsplit }
import ./lexicon { Source, SpeakerForm }
import ./sheet { Row }
import ./spelling { normalize }

// A name after ! in this cell is a slot's, and not a meaning.
fn meanings_of(row: Row) -> List<Text> {
  claim every name: Text {
    result.has(name) == (row.list("meanings").has(name) and name.strip_prefix("!") is none)
  }

  row.list("meanings").filter(name => not name.starts_with("!"))
}

fn empty_required_slots(grammar: Grammar, recipe: Recipe) -> List<Text> {
  require grammar.is_recipe(recipe)
  claim every name: Text { result.has(name) == grammar.leaves_empty(recipe, name) }

  var names = List<Text>()
  for at, slot in grammar.slots {
    if slot.is_required and recipe[at] is none { names.push(slot.name) }
  }

  names
}

fn check_empty_slots(row: Row, grammar: Grammar, recipe: Recipe) {
  require grammar.is_recipe(recipe)
  claim if succeeds { says_what_is_empty(row, grammar, recipe) }

  empty = empty_required_slots(grammar, recipe)
  names = row.list("meanings")
  for name in names {
    if name.strip_prefix("!") is some(slot) and not empty.has(slot) {
      fail row.mistake(
        "in \"{name}\", ! has to be before a required slot that the row leaves empty"
      )
    }
  }

  for slot in empty {
    if not names.any(name => name.strip_prefix("!") == slot) {
      fail row.mistake(
        "the slot \"{slot}\" needs a meaning, or write !{slot} if this form has none"
      )
    }
  }
}

// Reads a cell such as "zo-m-ef", and returns the sounds for each slot.
fn parse_split(row: Row, recipe: Recipe) -> List<Text> {
  parts = row.text("pieces").split('-').map(part => normalize(part))
  needed = recipe.count(choice => choice is not none)
  if parts.size != needed {
    fail row.mistake("\"pieces\" needs {needed} parts, one for the stem and for each meaning")
  }

  var slot_sounds = List<Text>(), next = 0
  for choice in recipe {
    if choice is none {
      slot_sounds.push("")
    } else {
      row.check_sounds(parts[next])
      slot_sounds.push(parts[next])
      next += 1
    }
  }

  slot_sounds
}

// A word's pieces, and who split it into them. If nobody did, they say only what it means.
data Split { source: Source?, pieces: List<Piece> }

// An irregular word is never cut up by guesswork.
fn parse_pieces(row: Row, grammar: Grammar, recipe: Recipe, word: Str) -> Split {
  require grammar.is_recipe(recipe)
  proved require word == normalize(row.text("word"))
  claim if succeeds {
    grammar.are_pieces_of(recipe, result.pieces)
      and credits_split(result.source, result.pieces, row, grammar, recipe)
      and if result.source is none {
        is_unsplit(result.pieces)
      } else {
        adds_up(result.pieces, word)
      }
  }

  if row.text("pieces") == "" {
    regular = some(grammar.generate(recipe)) catch _ { none }
    if regular is some(made) and made.word == word {
      return Split { source: :generated, pieces: made.pieces }
    }

    return Split { source: none, pieces: grammar.unsplit_pieces(recipe) }
  }

  slot_sounds = parse_split(row, recipe)
  joined = grammar.assemble(recipe, slot_sounds)
  if joined.word == word { return Split { source: :speaker, pieces: joined.pieces } }
  plain = grammar.line_up(recipe, slot_sounds)
  if plain.word == word { return Split { source: :speaker, pieces: plain.pieces } }
  fail row.mistake("the pieces make \"{joined.word}\", not \"{word}\"")
}

// A request that fills every required slot would pass over a form that doesn't. So such a slot is
// empty just where the row says so, by ! and the slot's name.
spec fn says_what_is_empty(row: Row, grammar: Grammar, recipe: Recipe) -> Bool {
  every slot: Text {
    grammar.leaves_empty(recipe, slot)
      == any name in row.list("meanings") { name.strip_prefix("!") == slot }
  }
}

// The split is called the speaker's just if the row has one. Otherwise it's the tables' own, if
// they make the same word, or else there's none.
spec fn credits_split(
  source: Source?,
  pieces: [Piece],
  row: Row,
  grammar: Grammar,
  recipe: Recipe,
) -> Bool {
  if row.text("pieces") != "" { return source is some(:speaker) }
  if grammar.is_recipe(recipe)
      and grammar.generate(recipe) returns regular
      and regular.word == normalize(row.text("word")) {
    source is some(:generated) and pieces == regular.pieces
  } else {
    source is none
  }
}

// The form has this row's word and speaker, and is for its stem and meanings. If the row splits the
// word, the form shows sounds that add up to it.
pub spec fn is_from_row(speaker_form: SpeakerForm, row: Row, grammar: Grammar) -> Bool {
  speaker_form.word == row.text("word")
    and speaker_form.speaker == row.text("speaker")
    and row.list("stem").first() is some(stem)
    and grammar.is_recipe_for(speaker_form.recipe, stem, meanings_of(row))
    and says_what_is_empty(row, grammar, speaker_form.recipe)
    and credits_split(
      speaker_form.pieces_source, speaker_form.pieces, row, grammar, speaker_form.recipe,
    )
    and (row.text("pieces") == "" or adds_up(speaker_form.pieces, speaker_form.normal_word))
}

pub fn parse(rows: [Row], grammar: Grammar) -> List<Frozen<SpeakerForm>> {
  claim if succeeds {
    every speaker_form in result { speaker_form.is_sound(grammar) }
  }

  claim if succeeds {
    result.size == rows.size and every at, row in rows { is_from_row(result[at], row, grammar) }
  }

  var speaker_forms = List<Frozen<SpeakerForm>>(), seen = Set<(Recipe, Text, Text)>()
  for row in rows {
    written = row.required_text("word")
    word = normalize(written)
    speaker = row.required_text("speaker")
    stem = row.name("stem")
    recipe = grammar.recipe(stem, meanings_of(row)) catch e { fail row.mistake(e.text()) }
    check_empty_slots(row, grammar, recipe)
    if not seen.add((recipe, word, speaker)) {
      fail row.mistake("an earlier row has this form from the same speaker")
    }

    split = parse_pieces(row, grammar, recipe, word)
    speaker_forms.push(Frozen.of(SpeakerForm {
      recipe,
      word: written,
      normal_word: word,
      speaker,
      pieces_source: split.source,
      pieces: split.pieces,
    }))
  }

  speaker_forms
}
