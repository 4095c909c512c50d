// Finds forms by their plain spelling, and says of each whether it's spelled as it was typed.
part of lexicon

fn matched(take form: Form, is_exact: Bool) -> Form {
  form.spelling = if is_exact { :exact } else { :loose }
  form
}

// Returns the forms that speakers gave, with the exact ones first. This takes no search.
pub fn Lexicon.find_given(self, word: Str, wanted: Narrowing) -> List<Form> {
  approved = @by_plain.get(@letters.plain(word)) else return []
  kept = approved.filter(given => wanted.keeps(given.recipe))
  exact = kept.filter(given => given.normal_word == word)
  loose = kept.filter(given => given.normal_word != word)
  (exact + loose).map(given => matched(speaker_form(given), given.normal_word == word))
}

fn Lexicon.find_generated(self, word: Str, wanted: Narrowing) -> List<Form> {
  plain = @letters.plain(word)
  var forms = List<Form>()
  for recipe in @loose_index.candidates(@grammar, @letters, wanted, plain) {
    if wanted.keeps(recipe)
        and @generated(recipe) is some(form)
        and @letters.plain(form.word) == plain {
      is_exact = form.word == word
      forms.push(matched(form, is_exact))
    }
  }

  forms.sort_by(form => (form.word != word, form.pieces.size))
  forms
}

// The word has to be in its normal spelling.
pub fn Lexicon.find(self, word: Str, wanted: Narrowing) -> List<Form> {
  @find_given(word, wanted) + @find_generated(word, wanted)
}
