// The two lookups: from a recipe to its forms, and from a word to its analyses. In both, what a
// speaker gave takes precedence over what the grammar generates.
import json { Json }
import ./grammar { Breakdown, Grammar, Piece, Recipe }
import ./search
import ./spelling

// A form that a speaker gave. Its word is as they wrote it, which may not be the normal spelling.
pub data Approved { recipe: Recipe, word: Text, speaker: Text, pieces: List<Piece> }

pub type Source = speaker | generated

pub data Form { word: Text, source: Source, speaker: Text?, pieces: List<Piece> }
pub Form is Json

pub type Lexicon {
  pub readonly grammar: Grammar,
  index: search.Index,
  by_recipe: Map<Recipe, List<Frozen<Approved>>>,
  by_word: Map<Text, List<Frozen<Approved>>>,  // by normal spelling
}

pub fn Lexicon.new(take grammar: Grammar, take approved: List<Frozen<Approved>>) -> Lexicon {
  Lexicon {
    index: search.Index(grammar),
    grammar,
    by_recipe: approved.group_by(given => given.recipe),
    by_word: approved.group_by(given => spelling.normalize(given.word)),
  }
}

fn speaker_form(given: Approved) -> Form {
  Form { word: given.word, source: :speaker, speaker: given.speaker, pieces: given.pieces }
}

fn generated_form(take built: Breakdown) -> Form {
  Form { word: built.word, source: :generated, speaker: none, pieces: built.pieces }
}

// Returns every form that speakers gave for the recipe, or else the one that the grammar generates.
pub fn Lexicon.build(self, recipe: Recipe) -> List<Form> {
  if @by_recipe.get(recipe) is some(approved) { return approved.map(given => speaker_form(given)) }
  [generated_form(@grammar.generate(recipe))]
}

// A word that a speaker has replaced isn't offered. Analyses with fewer pieces come first.
fn Lexicon.generated_analyses(self, word: Str) -> List<Form> {
  var forms = List<Form>()
  for recipe in @index.candidates(@grammar, word) {
    if @by_recipe.has(recipe) { continue }
    built = @grammar.generate(recipe) catch _ { continue }
    if built.word == word { forms.push(generated_form(built)) }
  }

  forms.sort_by(form => form.pieces.size)
  forms
}

// The word has to be in its normal spelling.
pub fn Lexicon.analyze(self, word: Str) -> List<Form> {
  approved = @by_word.get(word) else return @generated_analyses(word)
  approved.map(given => speaker_form(given)) + @generated_analyses(word)
}
