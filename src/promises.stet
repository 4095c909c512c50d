// Rules 1 to 9 of NOTES.md, in that order, for requests as devices send them. They say what
// `look_up` finds. Rule 10 is the claim of `answer`, which ties that to the reply. Rule 11 is
// tested in protocol.tests, and rule 12 in sheet.tests.
part of protocol

import ./grammar {
  Recipe, are_named, defaults_fill_as_named, has_no_name_twice, have_names,
  pieces_have_included_names, pieces_name_their_recipe,
}
import ./lexicon {
  analysis_is_built, built_form_is_found, exact_form_is_analyzed, found_form_is_built, is_matched,
  credits, generated_word_is_recovered, is_labeled_generated, shows_its_word,
  speaker_form_is_recovered,
}

spec fn Request.analyzes(self, word: Str) -> Bool {
  @analyze == word
    and @build is none
    and @find is none
    and @stem is none
    and @named_meanings().is_empty()
}

spec fn Request.builds(self, stem: Str) -> Bool {
  @build == stem and @analyze is none and @find is none and @stem is none
}

spec fn Request.finds(self, word: Str) -> Bool {
  @find == word and @analyze is none and @build is none
}

// Some speaker gave the word that the request asks about.
spec fn Request.analyzes_speaker_word(self, lexicon: Lexicon) -> Bool {
  @analyze is some(word) and @analyzes(word) and any speaker_form in lexicon.speaker_forms {
    normalize(speaker_form.word) == normalize(word)
  }
}

// Some speaker gave a form for just the stem and meanings that the request names.
spec fn Request.names_speaker_form(self, lexicon: Lexicon) -> Bool {
  @build is some(stem) and any speaker_form in lexicon.speaker_forms {
    are_named(speaker_form.pieces, normalize(stem), @normal_meanings())
  }
}

// A request that's refused has no results.
fn results(lexicon: Lexicon, request: Request) -> List<Form> {
  (look_up(lexicon, request) catch _ { none }) else []
}

fn reason_refused(lexicon: Lexicon, request: Request) -> BuildError? {
  _ = look_up(lexicon, request) catch reason { return reason }
  none
}

// Rule 1. If a speaker gave a form for what I mean, I get it, and never a generated one.
pub proof fn speaker_is_never_overruled(
  lexicon: Lexicon,
  request: Request,
  stem: Str,
  at: Size,
  forms: List<Form>,
) {
  require request.builds(stem), at < lexicon.speaker_forms.size
  require are_named(lexicon.speaker_forms[at].pieces, normalize(stem), request.normal_meanings())
  require forms == results(lexicon, request)
  claim any form in forms { credits(form, lexicon.speaker_forms[at]) }
  claim every form in forms { form.source is :speaker }
  claim forms == lexicon.build(lexicon.speaker_forms[at].recipe)

  speaker_form = lexicon.speaker_forms[at]
  meanings = request.normal_meanings()
  pieces_name_their_recipe(
    lexicon.grammar,
    speaker_form.recipe,
    speaker_form.pieces,
    normalize(stem),
    meanings,
  )
  prove lexicon.speaker_forms.filter(other => other.recipe == speaker_form.recipe).has(speaker_form)
  prove lexicon.grammar.recipe(normalize(stem), meanings) == speaker_form.recipe
  prove forms == lexicon.build(speaker_form.recipe)
}

// Rule 1. When I look up a word, I get all that speakers said of it, ahead of anything generated.
pub proof fn speakers_come_first(
  lexicon: Lexicon,
  request: Request,
  word: Str,
  at: Size,
  forms: List<Form>,
) {
  require request.analyzes(word), at < lexicon.speaker_forms.size
  require normalize(lexicon.speaker_forms[at].word) == normalize(word)
  require forms == results(lexicon, request)
  claim any position, form in forms {
    credits(form, lexicon.speaker_forms[at])
      and every earlier in 0..position { forms[earlier].source is :speaker }
  }

  prove forms == lexicon.analyze(normalize(word))
}

// An incomplete reply's forms are the first of those that a complete one would have, so the rules
// about each result hold for them too.
pub proof fn incomplete_results_come_first(
  lexicon: Lexicon,
  request: Request,
  word: Str,
  first_forms: List<Form>,
  forms: List<Form>,
) {
  require request.analyzes(word)
  require first_forms == lexicon.speaker_analyses(normalize(word))
  require forms == results(lexicon, request)
  claim first_forms.size <= forms.size and every at, form in first_forms { form == forms[at] }
}

// The same goes for a `find`.
pub proof fn incomplete_finds_come_first(
  lexicon: Lexicon,
  request: Request,
  word: Str,
  first_forms: List<Form>,
  forms: List<Form>,
) {
  require request.finds(word)
  require first_forms == look_up_speaker_forms(lexicon, request)
  require forms == results(lexicon, request)
  claim first_forms.size <= forms.size and every at, form in forms {
    if at < first_forms.size { form == first_forms[at] } else { form.source is :generated }
  }
}

// Rules 2 and 3, for every result of every request.
pub proof fn result_is_honest(lexicon: Lexicon, request: Request, form: Form) {
  require results(lexicon, request).has(form)
  claim is_labeled_generated(form)
    or any speaker_form in lexicon.speaker_forms { credits(form, speaker_form) }
  claim shows_its_word(form)
  claim any recipe: Recipe {
    lexicon.grammar.is_recipe(recipe) and lexicon.grammar.are_pieces_of(recipe, form.pieces)
  }
}

// Rule 4. A built word has the stem and every meaning that I named, and no piece twice.
pub proof fn named_meaning_is_never_replaced(
  lexicon: Lexicon,
  request: Request,
  stem: Str,
  form: Form,
) {
  require request.builds(stem)
  require results(lexicon, request).has(form)
  claim have_names(form.pieces, normalize(stem), request.normal_meanings())
  claim has_no_name_twice(form.pieces)

  meanings = request.normal_meanings()
  recipe = lexicon.intended(lexicon.grammar.recipe(normalize(stem), meanings))
  prove lexicon.build(recipe).has(form)
  pieces_name_their_recipe(lexicon.grammar, recipe, form.pieces, normalize(stem), meanings)
  pieces_have_included_names(lexicon.grammar, recipe, form.pieces, normalize(stem), meanings)
}

// A built word's pieces are the stem and the meanings that I asked for, and the defaults of the
// slots that I left empty. If a speaker gave just what I asked for, they have no defaults.
pub proof fn pieces_are_as_asked(
  lexicon: Lexicon,
  request: Request,
  stem: Str,
  meant: List<Text>,
  form: Form,
) {
  require request.builds(stem), lexicon.grammar.adds_defaults(request.normal_meanings(), meant)
  require results(lexicon, request).has(form)
  claim if request.names_speaker_form(lexicon) {
    are_named(form.pieces, normalize(stem), request.normal_meanings())
  } else {
    are_named(form.pieces, normalize(stem), meant)
  }

  meanings = request.normal_meanings()
  named = lexicon.grammar.recipe(normalize(stem), meanings)
  recipe = lexicon.intended(named)
  prove lexicon.build(recipe).has(form)
  speaker_form_has_named_recipe(lexicon, request, stem, named)
  if not request.names_speaker_form(lexicon) {
    defaults_fill_as_named(lexicon.grammar, named, recipe, normalize(stem), meanings, meant)
  }

  pieces_name_their_recipe(lexicon.grammar, recipe, form.pieces, normalize(stem), meanings)
  pieces_name_their_recipe(lexicon.grammar, recipe, form.pieces, normalize(stem), meant)
}

proof fn speaker_form_has_named_recipe(
  lexicon: Lexicon,
  request: Request,
  stem: Str,
  named: Recipe,
) {
  require request.builds(stem)
  require lexicon.grammar.recipe(normalize(stem), request.normal_meanings()) == named
  claim request.names_speaker_form(lexicon)
    == any speaker_form in lexicon.speaker_forms { speaker_form.recipe == named }

  meanings = request.normal_meanings()
  prove every speaker_form in lexicon.speaker_forms {
    are_named(speaker_form.pieces, normalize(stem), meanings) == (speaker_form.recipe == named)
  } by {
    pieces_name_their_recipe(
      lexicon.grammar,
      speaker_form.recipe,
      speaker_form.pieces,
      normalize(stem),
      meanings,
    )
  }
}

// Leaving defaults out gets what naming them would, unless a speaker gave just what I named. So
// does a refusal, once my own names are known and don't conflict.
pub proof fn defaults_are_as_if_named(
  lexicon: Lexicon,
  short: Request,
  full: Request,
  stem: Str,
  named: Recipe,
) {
  require short.builds(stem), full.builds(stem), not short.names_speaker_form(lexicon)
  require lexicon.grammar.is_recipe_for(named, normalize(stem), short.normal_meanings())
  require lexicon.grammar.adds_defaults(short.normal_meanings(), full.normal_meanings())
  require results(lexicon, short) returns _, results(lexicon, full) returns _
  claim results(lexicon, short) == results(lexicon, full)
  claim reason_refused(lexicon, short) == reason_refused(lexicon, full)

  meanings = short.normal_meanings()
  meant = full.normal_meanings()
  recipe = lexicon.intended(named)
  speaker_form_has_named_recipe(lexicon, short, stem, named)
  defaults_fill_as_named(lexicon.grammar, named, recipe, normalize(stem), meanings, meant)
  prove lexicon.grammar.recipe(normalize(stem), meant) == recipe
  prove lexicon.intended(recipe) == recipe
}

// Rule 5. I'm only told that a meaning is missing for a required slot that has no default.
pub proof fn default_is_never_missing(lexicon: Lexicon, request: Request, stem: Str, name: Text) {
  require request.builds(stem), reason_refused(lexicon, request) == BuildError.missing_meaning(name)
  claim any slot in lexicon.grammar.slots {
    slot.name == name and slot.is_required and slot.default is none
  }
}

// Rule 5. If a required slot is still empty after the defaults, I'm told of the first such slot,
// and get no other refusal. Only a speaker's form goes ahead of that.
pub proof fn empty_slot_is_reported(
  lexicon: Lexicon,
  request: Request,
  stem: Str,
  named: Recipe,
  recipe: Recipe,
  at: Size,
  reason: BuildError?,
) {
  require request.builds(stem), reason == reason_refused(lexicon, request)
  require lexicon.grammar.is_recipe_for(named, normalize(stem), request.normal_meanings())
  require lexicon.grammar.is_filled_in(named, recipe), lexicon.grammar.is_first_empty(recipe, at)
  require every speaker_form in lexicon.speaker_forms {
    speaker_form.recipe != named and speaker_form.recipe != recipe
  }

  claim reason == BuildError.missing_meaning(lexicon.grammar.slots[at].name)

  prove lexicon.grammar.recipe(normalize(stem), request.normal_meanings()) == named
  prove lexicon.intended(named) == recipe
  prove lexicon.speaker_forms.filter(each => each.recipe == recipe).size == 0
}

// A word that the tables can make is never refused, which the rules below would otherwise allow.
pub proof fn regular_word_is_built(
  lexicon: Lexicon,
  request: Request,
  stem: Str,
  recipe: Recipe,
  forms: List<Form>,
) {
  require request.builds(stem)
  require lexicon.grammar.is_recipe_for(recipe, normalize(stem), request.normal_meanings())
  require forms == results(lexicon, request)
  claim if lexicon.grammar.generate(recipe) returns _ { forms.size > 0 }
}

// Rule 6. A word that was built is found again, with the same label, pieces and sound changes.
pub proof fn built_word_is_recovered(
  lexicon: Lexicon,
  build: Request,
  stem: Str,
  form: Form,
  analyze: Request,
  analyses: List<Form>,
) {
  require build.builds(stem), analyze.analyzes(form.word)
  require results(lexicon, build).has(form)
  require analyses == results(lexicon, analyze)
  claim analyses.has(form)

  recipe = lexicon.intended(lexicon.grammar.recipe(normalize(stem), build.normal_meanings()))
  prove lexicon.build(recipe).has(form)
  if form.source is :speaker {
    speaker_form_is_recovered(lexicon, recipe, form, analyses)
  } else {
    // This is what `look_up` checks before it returns a generated word.
    prove normalize(form.word) == form.word
    generated_word_is_recovered(lexicon, recipe, form, analyses)
  }
}

// Rule 7. An analysis is of my word, and asking for the stem and meanings that it shows gives it.
pub proof fn analysis_is_true(
  lexicon: Lexicon,
  analyze: Request,
  word: Str,
  form: Form,
  build: Request,
  stem: Str,
  built: List<Form>,
) {
  require analyze.analyzes(word)
  require results(lexicon, analyze).has(form)
  require build.builds(stem), are_named(form.pieces, stem, build.named_meanings())
  require built == results(lexicon, build)
  claim form.word == normalize(word) or normalize(form.word) == normalize(word)
  claim built.has(form)

  prove lexicon.analyze(normalize(word)).has(form)
  prove every recipe: Recipe {
    if lexicon.grammar.is_recipe(recipe) and lexicon.grammar.are_pieces_of(recipe, form.pieces) {
      built.has(form)
    }
  } by {
    pieces_name_their_recipe(lexicon.grammar, recipe, form.pieces, stem, build.named_meanings())
    prove normalize(stem) == stem
    prove build.normal_meanings() == build.named_meanings()
    analysis_is_built(lexicon, normalize(word), form, recipe)
    prove lexicon.grammar.recipe(stem, build.named_meanings()) == recipe
    prove lexicon.intended(recipe) == recipe
    prove built == lexicon.build(recipe)
  }
}

// Rule 8. A word that was built is found by any spelling with the same plain spelling, unless I
// narrow by a name that it doesn't have.
pub proof fn built_word_is_found(
  lexicon: Lexicon,
  build: Request,
  stem: Str,
  form: Form,
  find: Request,
  word: Str,
  forms: List<Form>,
) {
  require build.builds(stem), find.finds(word)
  require results(lexicon, build).has(form)
  require lexicon.letters.plain_of(normalize(word))
    == lexicon.letters.plain_of(normalize(form.word))
  require have_names(form.pieces, find.normal_stem(), find.normal_meanings())
  require forms == results(lexicon, find)
  claim any found in forms { found.unmatched() == form }

  recipe = lexicon.intended(lexicon.grammar.recipe(normalize(stem), build.normal_meanings()))
  prove lexicon.build(recipe).has(form)
  pieces_have_included_names(
    lexicon.grammar,
    recipe,
    form.pieces,
    find.normal_stem(),
    find.normal_meanings(),
  )
  built_form_is_found(lexicon, recipe, form, normalize(word), find.narrowing(lexicon), forms)
}

// Rule 9. What I find has the names that I narrowed by, and is just what building its stem and
// meanings gives. So it's spelled truly, and is never a new word or a replaced one.
pub proof fn found_word_is_true(
  lexicon: Lexicon,
  find: Request,
  word: Str,
  form: Form,
  build: Request,
  stem: Str,
  built: List<Form>,
) {
  require find.finds(word)
  require results(lexicon, find).has(form)
  require build.builds(stem), are_named(form.pieces, stem, build.named_meanings())
  require built == results(lexicon, build)
  claim have_names(form.pieces, find.normal_stem(), find.normal_meanings())
  claim built.has(form.unmatched())

  wanted = find.narrowing(lexicon)
  prove lexicon.find(normalize(word), wanted).has(form)
  prove every recipe: Recipe {
    if lexicon.grammar.is_recipe(recipe) and lexicon.grammar.are_pieces_of(recipe, form.pieces) {
      built.has(form.unmatched())
        and have_names(form.pieces, find.normal_stem(), find.normal_meanings())
    }
  } by {
    pieces_name_their_recipe(lexicon.grammar, recipe, form.pieces, stem, build.named_meanings())
    pieces_have_included_names(
      lexicon.grammar,
      recipe,
      form.pieces,
      find.normal_stem(),
      find.normal_meanings(),
    )
    prove normalize(stem) == stem
    prove build.normal_meanings() == build.named_meanings()
    found_form_is_built(lexicon, normalize(word), wanted, form, recipe)
    prove lexicon.grammar.recipe(stem, build.named_meanings()) == recipe
    prove lexicon.intended(recipe) == recipe
    prove built == lexicon.build(recipe)
  }
}

// Rule 9. What I find has my word's plain spelling. It's called exact if it's spelled as I typed
// it, which is when analyzing would list it, and otherwise loose.
pub proof fn match_is_honest(
  lexicon: Lexicon,
  find: Request,
  word: Str,
  form: Form,
  analyze: Request,
  analyses: List<Form>,
) {
  require find.finds(word), analyze.analyzes(word)
  require results(lexicon, find).has(form)
  require analyses == results(lexicon, analyze)
  claim is_matched(form, form.has_word(normalize(word)))
  claim is_matched(form, analyses.has(form.unmatched()))
  claim form.is_like(lexicon.letters, normalize(word))

  exact_form_is_analyzed(lexicon, normalize(word), find.narrowing(lexicon), form, analyses)
}

// Building and analyzing say nothing of a match.
pub proof fn only_find_has_a_match(lexicon: Lexicon, request: Request, form: Form) {
  require request.find is none, results(lexicon, request).has(form)
  claim form.spelling is none
}
