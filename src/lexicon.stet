// The lookups: from a recipe to its forms, from a word to its analyses, and from a plain spelling
// to the forms that have it. In each, what a speaker gave takes precedence over what the grammar
// generates.
part finding

import json { Json }
import ./grammar { Breakdown, Grammar, Narrowing, Piece, Recipe, adds_up, is_unsplit }
import ./letters { Letters }
import ./search
import ./spelling { normalize }

pub type Source = speaker | generated

// A form that a speaker gave. `word` is as they wrote it, and `normal_word` is how it's looked up.
pub data SpeakerForm {
  recipe: Recipe,
  word: Text,
  normal_word: Text,
  speaker: Text,
  pieces_source: Source?,  // who split the word, if anyone did
  pieces: List<Piece>,
}

// The form is looked up by its own word, and its pieces are its own stem and meanings. They show
// sounds only if it says who split it, and then those add up to the word.
pub spec fn SpeakerForm.is_sound(self, grammar: Grammar) -> Bool {
  @normal_word == normalize(@word)
    and grammar.is_recipe(@recipe)
    and grammar.are_pieces_of(@recipe, @pieces)
    and if @pieces_source is none { is_unsplit(@pieces) } else { adds_up(@pieces, @normal_word) }
}

// Whether a form that was found is spelled as it was typed.
pub type Match = exact | loose

pub data Form {
  word: Text,
  source: Source,
  speaker: Text?,
  pieces_source: Source? = none,  // only in a speaker's form whose pieces show sounds
  spelling: Match? = none,        // only in the results of a `find`
  pieces: List<Piece>,
}

pub Form is Json { spelling as "match" }

pub type Lexicon {
  pub readonly grammar: Grammar,
  pub readonly letters: Letters,
  index: search.Index,
  loose_index: search.LooseIndex,
  by_recipe: Map<Recipe, List<Frozen<SpeakerForm>>>,
  by_word: Map<Text, List<Frozen<SpeakerForm>>>,  // by normal spelling
  by_plain: Map<Text, List<Frozen<SpeakerForm>>>,
  pub readonly speaker_forms: ProofOnly<List<Frozen<SpeakerForm>>>,
}
  claim @index.covers(@grammar)
  claim @loose_index.covers(@grammar, @letters)
  claim every speaker_form in @speaker_forms { speaker_form.is_sound(@grammar) }
  claim every speaker_form in @speaker_forms {
    @by_recipe.has(speaker_form.recipe) and @by_word.has(speaker_form.normal_word)
  }
  claim every recipe, group in @by_recipe {
    group.size > 0 and group == @speaker_forms.filter(each => each.recipe == recipe)
  }
  claim every word, group in @by_word {
    group == @speaker_forms.filter(each => each.normal_word == word)
  }
  claim are_grouped_by_plain(@by_plain, @speaker_forms, @letters)

// The form is just what this speaker gave, and is labeled as theirs.
pub spec fn credits(form: Form, speaker_form: SpeakerForm) -> Bool {
  form.source is :speaker
    and form.speaker == speaker_form.speaker
    and form.word == speaker_form.word
    and form.pieces_source == speaker_form.pieces_source
    and form.pieces == speaker_form.pieces
}

pub spec fn is_labeled_generated(form: Form) -> Bool {
  form.source is :generated and form.speaker is none and form.pieces_source is none
}

// The pieces and sound changes add up to the word. A speaker's form that doesn't say who split it
// shows no sounds at all.
pub spec fn shows_its_word(form: Form) -> Bool {
  match form.source {
    :generated => adds_up(form.pieces, form.word)
    :speaker if form.pieces_source is none => is_unsplit(form.pieces)
    :speaker => adds_up(form.pieces, normalize(form.word))
  }
}

pub fn Lexicon.new(
  take grammar: Grammar,
  take speaker_forms: List<Frozen<SpeakerForm>>,
  take letters: Letters = Letters(),
) -> Lexicon {
  proved require every speaker_form in speaker_forms { speaker_form.is_sound(grammar) }
  claim result.speaker_forms == speaker_forms

  index = search.Index(grammar)
  Lexicon {
    loose_index: search.LooseIndex(index, letters),
    index,
    grammar,
    by_recipe: speaker_forms.group_by(each => each.recipe),
    by_word: speaker_forms.group_by(each => each.normal_word),
    by_plain: group_by_plain(speaker_forms, letters),
    letters,
    speaker_forms: proof_only(speaker_forms),
  }
}

fn SpeakerForm.to_form(self) -> Form {
  Form {
    word: @word,
    source: :speaker,
    speaker: @speaker,
    pieces_source: @pieces_source,
    pieces: @pieces,
  }
}

fn generated_form(take built: Breakdown) -> Form {
  Form { word: built.word, source: :generated, speaker: none, pieces: built.pieces }
}

// Returns what's meant by a request that names this recipe. A speaker's form that leaves a required
// slot empty can only be asked for by leaving that slot out, so defaults mustn't hide it.
pub fn Lexicon.intended(self, named: Recipe) -> Recipe {
  claim if any speaker_form in @speaker_forms { speaker_form.recipe == named } {
    result == named
  } else if @grammar.is_recipe(named) {
    @grammar.is_filled_in(named, result)
  }

  claim if @grammar.is_recipe(named) and (@build(named) succeeds) { result == named }

  if @by_recipe.has(named) { named } else { @grammar.with_defaults(named) }
}

// Returns every form that speakers gave for the recipe, or else the one that the grammar generates.
pub fn Lexicon.build(self, recipe: Recipe) -> List<Form> {
  spec for_recipe = @speaker_forms.filter(each => each.recipe == recipe)
  claim if for_recipe.size > 0 {
    succeeds
      and result.size == for_recipe.size
      and every at, form in result { credits(form, for_recipe[at]) and form.spelling is none }
  } else if succeeds {
    result.size == 1
      and is_labeled_generated(result[0])
      and adds_up(result[0].pieces, result[0].word)
  }

  claim if for_recipe.size == 0 and (@grammar.generate(recipe) succeeds) { succeeds }
  claim if fails :missing_meaning(name) { @grammar.leaves_empty(recipe, name) }
  claim every at: Size {
    if for_recipe.size == 0 and @grammar.is_first_empty(recipe, at) {
      fails :missing_meaning(name) and name == @grammar.slots[at].name
    }
  }

  claim if succeeds {
    every form in result {
      @grammar.are_pieces_of(recipe, form.pieces) and shows_its_word(form) and form.spelling is none
    }
  }

  if @by_recipe.get(recipe) is some(speaker_forms) {
    return speaker_forms.map(each => each.to_form())
  }

  [generated_form(@grammar.generate(recipe))]
}

// Returns none if a speaker has replaced the recipe's word, or if the grammar can't make one.
fn Lexicon.generated(self, recipe: Recipe) -> Form? {
  require @grammar.is_recipe(recipe)
  claim if result is some(form) {
    @grammar.spells_roughly(recipe, form.word)
      and @grammar.spells_exactly(recipe, form.word)
      and is_labeled_generated(form)
      and @grammar.are_pieces_of(recipe, form.pieces)
      and shows_its_word(form)
      and form.spelling is none
  }

  if @by_recipe.has(recipe) { return none }
  built = @grammar.generate(recipe) catch _ { return none }
  generated_form(built)
}

pub spec fn are_distinct_and_shortest_first(forms: [Form]) -> Bool {
  every at, form in forms {
    every earlier in 0..at {
      forms[earlier] != form and forms[earlier].pieces.size <= form.pieces.size
    }
  }
}

fn Lexicon.generated_analyses(self, word: Str) -> List<Form> {
  claim every form in result { is_labeled_generated(form) and form.word == word }
  claim every form in result {
    any recipe: Recipe { @grammar.is_recipe(recipe) and @generated(recipe) == form }
  }

  claim every recipe: Recipe {
    if @grammar.is_recipe(recipe) and @generated(recipe) is some(form) and form.word == word {
      result.has(form)
    }
  }

  claim are_distinct_and_shortest_first(result)

  var forms = List<Form>()
  candidates = @index.candidates(@grammar, word)
  for recipe in candidates {
    invariant every form in forms {
      any done in candidates {
        not _rest.has(done)
          and @grammar.is_recipe(done)
          and @grammar.are_pieces_of(done, form.pieces)
      }
    }

    invariant every at, form in forms {
      every earlier in 0..at { forms[earlier] != form }
    }

    if @generated(recipe) is some(form) and form.word == word { forms.push(form) }
  }

  forms.sort_by(form => form.pieces.size)
  forms
}

// Returns what speakers said of a word that's in its normal spelling. This takes no search.
pub fn Lexicon.speaker_analyses(self, word: Str) -> List<Form> {
  spec for_word = @speaker_forms.filter(each => each.normal_word == word)
  claim result.size == for_word.size
    and every at, form in result { credits(form, for_word[at]) and form.spelling is none }

  speaker_forms = @by_word.get(word) else return []
  speaker_forms.map(each => each.to_form())
}

// The word has to be in its normal spelling.
pub fn Lexicon.analyze(self, word: Str) -> List<Form> {
  spec for_word = @speaker_forms.filter(each => each.normal_word == word)
  claim result.size >= for_word.size
  claim every at, form in result {
    if at < for_word.size {
      credits(form, for_word[at]) and form.spelling is none
    } else {
      is_labeled_generated(form) and form.word == word
    }
  }

  claim every form in result {
    if form.source is :generated {
      any recipe: Recipe { @grammar.is_recipe(recipe) and @generated(recipe) == form }
    }
  }

  claim every recipe: Recipe {
    if @grammar.is_recipe(recipe) and @generated(recipe) is some(form) and form.word == word {
      result.has(form)
    }
  }

  claim every form in result { shows_its_word(form) and form.spelling is none }
  claim every form in result {
    any recipe: Recipe {
      @grammar.is_recipe(recipe) and @grammar.are_pieces_of(recipe, form.pieces)
    }
  }

  claim are_distinct_and_shortest_first(result[for_word.size..])

  @speaker_analyses(word) + @generated_analyses(word)
}

// Analyzing a generated word recovers the pieces that built it, with the same sound changes.
pub proof fn generated_word_is_recovered(
  lexicon: Lexicon,
  recipe: Recipe,
  form: Form,
  analyses: [Form],
) {
  require lexicon.grammar.is_recipe(recipe), form.source is :generated
  require lexicon.build(recipe).has(form) catch _ { false }
  require analyses == lexicon.analyze(form.word)
  claim analyses.has(form)
}

// A generated analysis is just what building some recipe gives, so it's never a replaced word.
pub proof fn analysis_can_be_built(lexicon: Lexicon, word: Str, form: Form) {
  require form.source is :generated
  claim if lexicon.analyze(word).has(form) {
    any recipe: Recipe {
      lexicon.grammar.is_recipe(recipe) and (lexicon.build(recipe).has(form) catch _ { false })
    }
  }
}

// A form that a speaker gave is found again under its normal spelling.
pub proof fn speaker_form_is_recovered(
  lexicon: Lexicon,
  recipe: Recipe,
  form: Form,
  analyses: [Form],
) {
  require form.source is :speaker
  require lexicon.build(recipe).has(form) catch _ { false }
  require analyses == lexicon.analyze(normalize(form.word))
  claim analyses.has(form)

  spec for_recipe = lexicon.speaker_forms.filter(each => each.recipe == recipe)
  prove any speaker_form in for_recipe { credits(form, speaker_form) }
}

// An analysis is among what's built for the recipe that its pieces show.
pub proof fn analysis_is_built(lexicon: Lexicon, word: Str, form: Form, recipe: Recipe) {
  require lexicon.analyze(word).has(form)
  require lexicon.grammar.is_recipe(recipe), lexicon.grammar.are_pieces_of(recipe, form.pieces)
  claim lexicon.build(recipe).has(form)

  spec for_word = lexicon.speaker_forms.filter(each => each.normal_word == word)
  if form.source is :speaker {
    prove any speaker_form in for_word { credits(form, speaker_form) }
  } else {
    prove lexicon.generated(recipe) == form
  }
}
