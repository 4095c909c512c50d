// The two lookups: from a recipe to its forms, and from a word to its analyses.
import ./grammar { Breakdown, Grammar, Recipe }
import ./search

pub type Lexicon { pub readonly grammar: Grammar }

pub fn Lexicon.new(take grammar: Grammar) -> Lexicon { Lexicon { grammar } }

pub fn Lexicon.build(self, recipe: Recipe) -> List<Breakdown> { [@grammar.generate(recipe)] }

// The word has to be in its normal spelling. Analyses with fewer pieces come first.
pub fn Lexicon.analyze(self, word: Str) -> List<Breakdown> {
  var forms = List<Breakdown>()
  for recipe in search.candidates(@grammar, word) {
    form = @grammar.generate(recipe) catch _ { continue }
    if form.word == word { forms.push(form) }
  }

  forms.sort_by(form => form.pieces.size)
  forms
}
