// The two lookups: from a recipe to its forms, and from a word to its analyses. In both, what a
// speaker gave takes precedence over what the grammar generates.
import json { Json }
import ./grammar { Breakdown, Grammar, Piece, Recipe }
import ./search

// A form that a speaker gave. `word` is as they wrote it, and `normal_word` is how it's looked up.
pub data Approved {
  recipe: Recipe,
  word: Text,
  normal_word: Text,
  speaker: Text,
  pieces: List<Piece>,
}

pub type Source = speaker | generated

pub data Form { word: Text, source: Source, speaker: Text?, pieces: List<Piece> }
pub Form is Json

pub type Lexicon {
  pub readonly grammar: Grammar,
  index: search.Index,
  by_recipe: Map<Recipe, List<Frozen<Approved>>>,
  by_word: Map<Text, List<Frozen<Approved>>>,  // by normal spelling
  approved: ProofOnly<List<Frozen<Approved>>>,
}
  claim every given in @approved {
    @by_recipe.has(given.recipe) and @by_word.has(given.normal_word)
  }
  claim every recipe, group in @by_recipe {
    group.size > 0 and group == @approved.filter(given => given.recipe == recipe)
  }
  claim every word, group in @by_word {
    group == @approved.filter(given => given.normal_word == word)
  }

// The form is just what this speaker gave, and is labeled as theirs.
spec fn credits(form: Form, given: Approved) -> Bool {
  form.source is :speaker
    and form.speaker == given.speaker
    and form.word == given.word
    and form.pieces == given.pieces
}

spec fn is_labeled_generated(form: Form) -> Bool {
  form.source is :generated and form.speaker is none
}

pub fn Lexicon.new(take grammar: Grammar, take approved: List<Frozen<Approved>>) -> Lexicon {
  Lexicon {
    index: search.Index(grammar),
    grammar,
    by_recipe: approved.group_by(given => given.recipe),
    by_word: approved.group_by(given => given.normal_word),
    approved: proof_only(approved),
  }
}

fn speaker_form(given: Approved) -> Form {
  Form { word: given.word, source: :speaker, speaker: given.speaker, pieces: given.pieces }
}

fn generated_form(take built: Breakdown) -> Form {
  Form { word: built.word, source: :generated, speaker: none, pieces: built.pieces }
}

// Returns every form that speakers gave for the recipe, or else the one that the grammar generates.
pub fn Lexicon.build(self, recipe: Recipe) -> List<Form> {
  spec for_recipe = @approved.filter(given => given.recipe == recipe)
  claim if for_recipe.size > 0 {
    succeeds
      and result.size == for_recipe.size
      and every at, form in result { credits(form, for_recipe[at]) }
  } else if succeeds {
    result.size == 1 and is_labeled_generated(result[0])
  }

  if @by_recipe.get(recipe) is some(approved) { return approved.map(given => speaker_form(given)) }
  [generated_form(@grammar.generate(recipe))]
}

// A word that a speaker has replaced isn't offered. Analyses with fewer pieces come first.
fn Lexicon.generated_analyses(self, word: Str) -> List<Form> {
  claim every form in result { is_labeled_generated(form) and form.word == word }

  var forms = List<Form>()
  for recipe in @index.candidates(@grammar, word) {
    if @by_recipe.has(recipe) { continue }
    built = @grammar.generate(recipe) catch _ { continue }
    if built.word == word { forms.push(generated_form(built)) }
  }

  forms.sort_by(form => form.pieces.size)
  forms
}

// The word has to be in its normal spelling.
pub fn Lexicon.analyze(self, word: Str) -> List<Form> {
  spec for_word = @approved.filter(given => given.normal_word == word)
  claim result.size >= for_word.size
  claim every at, form in result {
    if at < for_word.size {
      credits(form, for_word[at])
    } else {
      is_labeled_generated(form) and form.word == word
    }
  }

  approved = @by_word.get(word) else return @generated_analyses(word)
  approved.map(given => speaker_form(given)) + @generated_analyses(word)
}
