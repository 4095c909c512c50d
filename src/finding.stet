// Finds forms by their plain spelling, and says of each whether it's spelled as it was typed.
part of lexicon

// The form as building gives it.
pub spec fn Form.unmatched(self) -> Form { Form { ..self, spelling: none } }

pub spec fn is_matched(form: Form, is_exact: Bool) -> Bool {
  if is_exact { form.spelling is some(:exact) } else { form.spelling is some(:loose) }
}

fn matched(take form: Form, is_exact: Bool) -> Form {
  form.spelling = if is_exact { :exact } else { :loose }
  form
}

spec fn are_grouped_by_plain(
  groups: Map<Text, List<Frozen<SpeakerForm>>>,
  speaker_forms: [Frozen<SpeakerForm>],
  letters: Letters,
) -> Bool {
  every plain: Text {
    (groups.get(plain) else [])
      == speaker_forms.filter(each => letters.plain_of(each.normal_word) == plain.bytes)
  }
}

fn group_by_plain(
  speaker_forms: [Frozen<SpeakerForm>],
  letters: Letters,
) -> Map<Text, List<Frozen<SpeakerForm>>> {
  claim are_grouped_by_plain(result, speaker_forms, letters)

  var groups = Map<Text, List<Frozen<SpeakerForm>>>()
  for at, speaker_form in speaker_forms {
    invariant are_grouped_by_plain(groups, speaker_forms[..at], letters)

    groups.get_or_insert(letters.plain(speaker_form.normal_word), []).push(speaker_form)
  }

  groups
}

// The speakers' forms that a `find` keeps: the exact ones and then the loose, each in their table's
// order.
pub spec fn Lexicon.speaker_forms_like(
  self,
  word: Str,
  wanted: Narrowing,
) -> [Frozen<SpeakerForm>] {
  claim every speaker_form in result {
    @speaker_forms.has(speaker_form)
      and wanted.keeps(speaker_form.recipe)
      and @letters.plain_of(speaker_form.normal_word) == @letters.plain_of(word)
  }

  claim every speaker_form in @speaker_forms {
    if wanted.keeps(speaker_form.recipe)
        and @letters.plain_of(speaker_form.normal_word) == @letters.plain_of(word) {
      result.has(speaker_form)
    }
  }

  kept = @speaker_forms
    .filter(each => @letters.plain_of(each.normal_word) == @letters.plain_of(word))
    .filter(each => wanted.keeps(each.recipe))
  kept.filter(each => each.normal_word == word) + kept.filter(each => each.normal_word != word)
}

// Returns what speakers said of the words that are like this one. This takes no search.
pub fn Lexicon.speaker_matches(self, word: Str, wanted: Narrowing) -> List<Form> {
  spec alike = @speaker_forms_like(word, wanted)
  claim result.size == alike.size and every at, form in result {
    credits(form, alike[at]) and is_matched(form, alike[at].normal_word == word)
  }

  speaker_forms = @by_plain.get(@letters.plain(word)) else return []
  kept = speaker_forms.filter(each => wanted.keeps(each.recipe))
  exact = kept.filter(each => each.normal_word == word)
  loose = kept.filter(each => each.normal_word != word)
  (exact + loose).map(each => matched(each.to_form(), each.normal_word == word))
}

// The form is the one that's generated for the recipe, and a `find` for the word has to list it.
spec fn Lexicon.is_generated_like(
  self,
  form: Form,
  recipe: Recipe,
  word: Str,
  wanted: Narrowing,
) -> Bool {
  @grammar.is_recipe(recipe)
    and wanted.keeps(recipe)
    and @generated(recipe) == form.unmatched()
    and @letters.plain_of(form.word) == @letters.plain_of(word)
    and is_matched(form, form.word == word)
}

pub spec fn are_distinct_and_closest_first(forms: [Form], word: Str) -> Bool {
  every at, form in forms {
    every earlier in 0..at {
      forms[earlier] != form
        and if (forms[earlier].word == word) == (form.word == word) {
          forms[earlier].pieces.size <= form.pieces.size
        } else {
          forms[earlier].word == word
        }
    }
  }
}

fn Lexicon.generated_matches(self, word: Str, wanted: Narrowing) -> List<Form> {
  claim every form in result {
    any recipe: Recipe { @is_generated_like(form, recipe, word, wanted) }
  }

  claim every recipe: Recipe {
    if @grammar.is_recipe(recipe)
        and wanted.keeps(recipe)
        and @generated(recipe) is some(form)
        and form.is_like(@letters, word) {
      result.has(matched(form, form.word == word))
    }
  }

  claim are_distinct_and_closest_first(result, word)

  plain = @letters.plain(word)
  var forms = List<Form>()
  candidates = @loose_index.candidates(@grammar, @letters, wanted, plain)
  for recipe in candidates {
    invariant every form in forms {
      any done in candidates {
        not _rest.has(done) and @is_generated_like(form, done, word, wanted)
      }
    }

    invariant every done in candidates {
      if not _rest.has(done)
          and @grammar.is_recipe(done)
          and wanted.keeps(done)
          and @generated(done) is some(form)
          and form.is_like(@letters, word) {
        forms.has(matched(form, form.word == word))
      }
    }

    invariant every at, form in forms {
      every earlier in 0..at { forms[earlier] != form }
    }

    if wanted.keeps(recipe)
        and @generated(recipe) is some(form)
        and @letters.plain(form.word) == plain {
      is_exact = form.word == word
      forms.push(matched(form, is_exact))
    }
  }

  forms.sort_by(form => (form.word != word, form.pieces.size))
  forms
}

// The word has to be in its normal spelling.
pub fn Lexicon.find(self, word: Str, wanted: Narrowing) -> List<Form> {
  spec alike = @speaker_forms_like(word, wanted)
  claim result.size >= alike.size
  claim every at, form in result {
    if at < alike.size {
      credits(form, alike[at]) and is_matched(form, alike[at].normal_word == word)
    } else {
      any recipe: Recipe { @is_generated_like(form, recipe, word, wanted) }
    }
  }

  claim every recipe: Recipe {
    if @grammar.is_recipe(recipe)
        and wanted.keeps(recipe)
        and @generated(recipe) is some(form)
        and form.is_like(@letters, word) {
      result.has(matched(form, form.word == word))
    }
  }

  claim are_distinct_and_closest_first(result[alike.size..], word)
  claim every form in result {
    (is_labeled_generated(form)
        or any speaker_form in @speaker_forms { credits(form, speaker_form) })
      and shows_its_word(form)
      and any recipe: Recipe {
        @grammar.is_recipe(recipe) and @grammar.are_pieces_of(recipe, form.pieces)
      }
  }

  @speaker_matches(word, wanted) + @generated_matches(word, wanted)
}

// This is the form's word in its normal spelling.
pub spec fn Form.has_word(self, word: Str) -> Bool {
  if @source is :speaker { normalize(@word) == word } else { @word == word }
}

// The form has this word's plain spelling.
pub spec fn Form.is_like(self, letters: Letters, word: Str) -> Bool {
  if @source is :speaker {
    letters.plain_of(normalize(@word)) == letters.plain_of(word)
  } else {
    letters.plain_of(@word) == letters.plain_of(word)
  }
}

// A form that's found is one that's built.
pub proof fn found_form_is_built(
  lexicon: Lexicon,
  word: Str,
  wanted: Narrowing,
  form: Form,
  recipe: Recipe,
) {
  require lexicon.find(word, wanted).has(form)
  require lexicon.grammar.is_recipe(recipe), lexicon.grammar.are_pieces_of(recipe, form.pieces)
  claim wanted.keeps(recipe) and lexicon.build(recipe).has(form.unmatched())

  if form.source is :speaker {
    prove any speaker_form in lexicon.speaker_forms_like(word, wanted) {
      credits(form, speaker_form)
    }
  }
}

// A form that's found is like the word, and is exact just if analyzing the word lists it.
pub proof fn exact_form_is_analyzed(
  lexicon: Lexicon,
  word: Str,
  wanted: Narrowing,
  form: Form,
  analyses: [Form],
) {
  require lexicon.find(word, wanted).has(form)
  require analyses == lexicon.analyze(word)
  claim is_matched(form, analyses.has(form.unmatched()))
  claim is_matched(form, form.has_word(word))
  claim form.is_like(lexicon.letters, word)

  if form.source is :speaker {
    prove any speaker_form in lexicon.speaker_forms_like(word, wanted) {
      credits(form, speaker_form) and is_matched(form, speaker_form.normal_word == word)
    }
  }
}

// A form that's built is found by any word that it's like, unless it's narrowed away.
pub proof fn built_form_is_found(
  lexicon: Lexicon,
  recipe: Recipe,
  form: Form,
  word: Str,
  wanted: Narrowing,
  forms: [Form],
) {
  require lexicon.grammar.is_recipe(recipe),
    wanted.keeps(recipe),
    form.is_like(lexicon.letters, word)
  require lexicon.build(recipe).has(form) catch _ { false }
  require forms == lexicon.find(word, wanted)
  claim any found in forms { found.unmatched() == form }

  if form.source is :speaker {
    spec for_recipe = lexicon.speaker_forms.filter(each => each.recipe == recipe)
    prove any speaker_form in for_recipe { credits(form, speaker_form) }
    prove any speaker_form in lexicon.speaker_forms_like(word, wanted) {
      credits(form, speaker_form)
    }
  }
}
