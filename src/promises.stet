// The rules in NOTES.md, for requests as devices send them. `answer` claims that a reply is a page
// of what `look_up` finds, and these say what that is.
part of protocol

import ./grammar { Recipe, are_named, has_no_name_twice, pieces_name_their_recipe, stem_slot }
import ./lexicon { Approved, credits, is_labeled_generated, shows_its_word }
import ./lexicon { analysis_is_built, generated_word_is_recovered, speaker_form_is_recovered }

spec fn Request.analyzes(self, word: Str) -> Bool {
  @analyze == word and @build is none and @meanings.is_empty()
}

spec fn Request.builds(self, stem: Str) -> Bool { @build == stem and @analyze is none }

// Rule 3. A word that was built is found again, with the same label, pieces and sound changes.
pub proof fn built_word_is_recovered(
  lexicon: Lexicon,
  build: Request,
  stem: Str,
  form: Form,
  analyze: Request,
  analyses: List<Form>,
) {
  require build.builds(stem), analyze.analyzes(form.word)
  require look_up(lexicon, build) returns some(built) and built.has(form)
  require look_up(lexicon, analyze) returns some(found) and found == analyses
  claim analyses.has(form)

  recipe = lexicon.grammar.recipe(normalize(stem), build.normal_meanings())
  prove lexicon.build(recipe).has(form)
  prove analyses == lexicon.analyze(normalize(form.word))
  if form.source is :speaker {
    speaker_form_is_recovered(lexicon, recipe, form, analyses)
  } else {
    prove normalize(form.word) == form.word
    generated_word_is_recovered(lexicon, recipe, form, analyses)
  }
}
