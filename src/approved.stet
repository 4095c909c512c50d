// Reads the rows of the table of forms that speakers gave.
import ./grammar { Grammar, Piece, Recipe }
import ./lexicon { Approved }
import ./sheet { Row }
import ./spelling { normalize }

// Reads a cell such as "zo-m-ef", and returns a form for each slot.
fn parse_split(row: Row, recipe: Recipe) -> List<Text> {
  parts = row.text("pieces").split('-').map(part => normalize(part))
  needed = recipe.count(choice => choice is not none)
  if parts.size != needed {
    fail row.mistake("\"pieces\" needs {needed} parts, one for the stem and for each meaning")
  }

  var forms = List<Text>(), next = 0
  for choice in recipe {
    if choice is none {
      forms.push("")
    } else {
      row.check_sounds(parts[next])
      forms.push(parts[next])
      next += 1
    }
  }

  forms
}

// An irregular word is never cut up by guesswork. Unless the speaker split it, its pieces say only
// what it means.
fn parse_pieces(row: Row, grammar: Grammar, recipe: Recipe, word: Str) -> List<Piece> {
  if row.text("pieces") == "" {
    regular = grammar.generate(recipe) catch _ { return grammar.plain_pieces(recipe, _ => none) }
    return if regular.word == word {
      regular.pieces
    } else {
      grammar.plain_pieces(recipe, _ => none)
    }
  }

  forms = parse_split(row, recipe)
  joined = grammar.assemble(recipe, forms)
  if joined.word == word { return joined.pieces }
  if forms.join("") == word { return grammar.plain_pieces(recipe, slot => forms[slot]) }
  fail row.mistake("the pieces make \"{joined.word}\", not \"{word}\"")
}

pub fn parse(rows: [Row], grammar: Grammar) -> List<Frozen<Approved>> {
  var approved = List<Frozen<Approved>>(), seen = Set<(Recipe, Text, Text)>()
  for row in rows {
    written = row.required_text("word")
    word = normalize(written)
    speaker = row.required_text("speaker")
    stem = row.name("stem")
    recipe = grammar.recipe(stem, row.list("meanings")) catch e { fail row.mistake(e.text()) }
    if not seen.add((recipe, word, speaker)) {
      fail row.mistake("an earlier row has this form from the same speaker")
    }

    pieces = parse_pieces(row, grammar, recipe, word)
    approved.push(Frozen.of(Approved { recipe, word: written, normal_word: word, speaker, pieces }))
  }

  approved
}
