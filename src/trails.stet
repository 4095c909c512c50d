// The search finds the steps that each slot may have taken. A trail is one step for each slot, from
// nothing to the whole word. This lists the recipes of the trails whose allomorphs suit their
// labels.
//
// Most trails don't, and there can be billions, so they're ruled out in groups. A step is dropped
// once no trail through it can meet its conditions. While a condition depends on the trail, the
// trails are split into two groups by its label.
import ./grammar { Recipe, Usage, Slot, are_labels_of }

// One way that a slot may have been filled, to turn `rest` into `word`. `allomorph_at` is a
// position among the chosen entry's allomorphs, and is 0 if the slot is left empty.
pub data Step { rest: Text, choice: Size?, allomorph_at: Size, word: Text }

// The steps for each slot, which stand for all the trails that can be made of them.
pub type Layers = List<List<Step>>

pub spec fn is_trail(trail: [Step], word: Str) -> Bool {
  (every at in 1..trail.size { trail[at].rest == trail[at - 1].word })
    and if trail.size == 0 {
      word == ""
    } else {
      trail[0].rest == "" and trail[trail.size - 1].word == word
    }
}

spec fn makes_one_of(trail: [Step], words: Set<Text>) -> Bool {
  any word in words { is_trail(trail, word) }
}

pub spec fn holds(layers: [List<Step>], trail: [Step]) -> Bool {
  layers.size == trail.size and every at, step in trail { layers[at].has(step) }
}

// The trail makes these choices, each in the allomorph that these labels call for.
pub spec fn follows(slots: [Slot], trail: [Step], choices: [Size?], labels: [Text]) -> Bool {
  trail.size == choices.size and trail.size <= slots.size and every at, step in trail {
    step.choice == choices[at] and slots[at].uses_allomorph(step.choice, step.allomorph_at, labels)
  }
}

// Some such trail through the layers makes the word.
pub spec fn leads(
  slots: [Slot],
  layers: [List<Step>],
  choices: [Size?],
  labels: [Text],
  word: Str,
) -> Bool {
  any trail: List<Step> {
    is_trail(trail, word) and holds(layers, trail) and follows(slots, trail, choices, labels)
  }
}

// With no slots, the trail with no steps makes the empty word.
pub proof fn leads_from_nothing(
  slots: [Slot],
  layers: [List<Step>],
  choices: [Size?],
  labels: [Text],
) {
  require layers.size == 0, choices.size == 0
  claim leads(slots, layers, choices, labels, "")

  prove is_trail([], "") and holds(layers, []) and follows(slots, [], choices, labels)
}

// Adding a step to a trail, and its slot's steps to the layers, leads one slot further.
pub proof fn leads_further(
  slots: [Slot],
  layers: [List<Step>],
  steps: List<Step>,
  choices: [Size?],
  labels: [Text],
  step: Step,
) {
  require choices.size == layers.size + 1, layers.size < slots.size
  require leads(slots, layers, choices[..layers.size], labels, step.rest)
  require steps.has(step), step.choice == choices[layers.size]
  require slots[layers.size].uses_allomorph(step.choice, step.allomorph_at, labels)
  claim leads(slots, layers + [steps], choices, labels, step.word)

  prove every trail: List<Step> {
    if is_trail(trail, step.rest)
        and holds(layers, trail)
        and follows(slots, trail, choices[..layers.size], labels) {
      is_trail(trail + [step], step.word)
        and holds(layers + [steps], trail + [step])
        and follows(slots, trail + [step], choices, labels)
    }
  }
}

// Drops the steps that are on no trail.
fn connected(take layers: Layers, words: Set<Text>) -> Layers {
  claim result.size == old layers.size
  claim every trail: List<Step> {
    if makes_one_of(trail, words) and holds(old layers, trail) { holds(result, trail) }
  }

  var reached = Set.of([copy ""])
  for at in 0..layers.size {
    invariant every trail: List<Step> {
      if makes_one_of(trail, words) and holds(old layers, trail) {
        holds(layers, trail) and (at == trail.size or reached.has(trail[at].rest))
      }
    }

    layers[at].retain(step => reached.has(step.rest))
    reached = Set.of(layers[at].map(step => step.word))
  }

  var needed = copy words
  for at in reverse 0..layers.size {
    invariant every trail: List<Step> {
      if makes_one_of(trail, words) and holds(old layers, trail) {
        holds(layers, trail) and (at == 0 or needed.has(trail[at - 1].word))
      }
    }

    layers[at].retain(step => needed.has(step.word))
    needed = Set.of(layers[at].map(step => step.rest))
  }

  layers
}

// Every trail has the `certain` labels, and none has any but the `possible` ones.
data Labels { certain: Set<Text>, possible: Set<Text> }

spec fn Labels.bound(self, labels: [Text]) -> Bool {
  (every label in @certain { labels.has(label) }) and every label in labels { @possible.has(label) }
}

fn Labels.new(slots: [Slot], layers: Layers) -> Labels {
  claim every label: Text {
    every at, steps in layers {
      every step in steps {
        if at < slots.size and slots[at].gives(step.choice, label) { result.possible.has(label) }
      }
    }
  }

  claim every label in result.certain {
    any at, steps in layers {
      at < slots.size and every step in steps { slots[at].gives(step.choice, label) }
    }
  }

  var certain = Set<Text>(), possible = Set<Text>()
  for at, steps in layers {
    slot = slots[at]
    first = steps.first() else continue
    for step in steps { possible.extend(slot.labels(step.choice)) }
    for label in slot.labels(first.choice) {
      if steps.all(step => slot.labels(step.choice).has(label)) { certain.add(label) }
    }
  }

  Labels { certain, possible }
}

fn Labels.may_suit(self, usage: Usage) -> Bool {
  usage.conditions.all(each => {
    if each.is_present { @possible.has(each.label) } else { not @certain.has(each.label) }
  })
}

fn Labels.must_suit(self, usage: Usage) -> Bool {
  usage.conditions.all(each => {
    if each.is_present { @certain.has(each.label) } else { not @possible.has(each.label) }
  })
}

fn Labels.allow(self, slot: Slot, step: Step) -> Bool {
  claim every labels: List<Text> {
    if @bound(labels) and slot.uses_allomorph(step.choice, step.allomorph_at, labels) { result }
  }

  usages = slot.entries[step.choice else return true].usages
  at = usages.find_where(usage => usage.allomorph_at == step.allomorph_at and @may_suit(usage))
    else return false
  not usages[..at].any(earlier => @must_suit(earlier))
}

// Returns a label that some step's allomorph depends on, and that only some trails have.
fn Labels.undecided(self, slots: [Slot], layers: Layers) -> Text? {
  for at, steps in layers {
    for step in steps {
      usages = slots[at].entries[step.choice else continue].usages
      first = usages.first_where(usage => @may_suit(usage)) else continue
      for each in first.conditions {
        if @possible.has(each.label) and not @certain.has(each.label) { return each.label }
      }
    }
  }

  none
}

// Divides the trails by whether they have the label in the first slot that can give it.
fn split(slots: [Slot], layers: Layers, label: Str) -> List<Layers> {
  claim every trail: List<Step> {
    if holds(layers, trail) {
      any group in result { holds(group, trail) }
    }
  }

  for at, steps in layers {
    if not steps.any(step => slots[at].labels(step.choice).has(label)) { continue }
    var with_label = copy layers, without_label = copy layers
    with_label[at].retain(step => slots[at].labels(step.choice).has(label))
    without_label[at].retain(step => not slots[at].labels(step.choice).has(label))
    return [with_label, without_label]
  }

  panic("some step has the label")
}

// The recipes, or starts of recipes, that make each word.
type Found = Map<Text, Set<Recipe>>

spec fn is_found(found: Found, word: Str, recipe: [Size?]) -> Bool {
  found.get(word) is some(recipes) and recipes.has(recipe)
}

// Adds one more slot to the recipes that were found for the slots before it.
fn lengthen_recipes(earlier: Found, steps: [Step]) -> Found {
  claim are_lengthened(earlier, steps, result)

  var found: Found = Map()
  for done, step in steps {
    invariant are_lengthened(earlier, steps[..done], found)

    starts = earlier.get(step.rest) else continue
    found.get_or_insert(step.word, Set()).extend(starts.map(start => start + [step.choice]))
  }

  found
}

// Each earlier recipe is found again with the choice of each step that follows it.
spec fn are_lengthened(earlier: Found, steps: [Step], found: Found) -> Bool {
  every step in steps {
    every start: Recipe {
      if is_found(earlier, step.rest, start) { is_found(found, step.word, start + [step.choice]) }
    }
  }
}

spec fn chooses(trail: [Step], recipe: [Size?]) -> Bool {
  trail.size == recipe.size and every at, step in trail { step.choice == recipe[at] }
}

fn all_recipes(layers: Layers) -> Found {
  claim every trail: List<Step> {
    every recipe: Recipe {
      every word: Text {
        if is_trail(trail, word) and holds(layers, trail) and chooses(trail, recipe) {
          is_found(result, word, recipe)
        }
      }
    }
  }

  var found: Found = Map()
  found.get_or_insert("", Set()).add([])
  for done, steps in layers {
    invariant every trail: List<Step> {
      every recipe: Recipe {
        every word: Text {
          if is_trail(trail, word) and holds(layers, trail) and chooses(trail, recipe) {
            is_found(found, if done == 0 { "" } else { trail[done - 1].word }, recipe[..done])
          }
        }
      }
    }

    found = lengthen_recipes(found, steps)
  }

  found
}

fn add_found(edit recipes: Set<Recipe>, found: Found) {
  claim every recipe in old recipes { recipes.has(recipe) }
  claim every word: Text {
    every recipe: Recipe {
      if is_found(found, word, recipe) { recipes.has(recipe) }
    }
  }

  for _, more in found { recipes.add_all(more) }
}

// The trail makes one of the words from the recipe, in the allomorphs that its labels call for.
pub spec fn is_true_trail(slots: [Slot], trail: [Step], recipe: [Size?], words: Set<Text>) -> Bool {
  makes_one_of(trail, words) and any labels: List<Text> {
    are_labels_of(slots, recipe, labels) and follows(slots, trail, recipe, labels)
  }
}

// Drops the steps whose allomorphs no trail can use.
fn Labels.narrow(self, slots: [Slot], layers: Layers) -> Layers {
  claim every trail: List<Step> {
    every recipe: Recipe {
      every labels: List<Text> {
        if holds(layers, trail) and @bound(labels) and follows(slots, trail, recipe, labels) {
          holds(result, trail)
        }
      }
    }
  }

  var allowed: Layers = []
  for at, steps in layers { allowed.push(steps.filter(step => @allow(slots[at], step))) }
  allowed
}

// Returns smaller groups that have all the true trails, or none if every trail's allomorphs suit
// it.
fn refine(slots: [Slot], layers: Layers) -> List<Layers>? {
  claim if result is some(groups) {
    every trail: List<Step> {
      every recipe: Recipe {
        every labels: List<Text> {
          if holds(layers, trail)
              and are_labels_of(slots, recipe, labels)
              and follows(slots, trail, recipe, labels) {
            any group in groups { holds(group, trail) }
          }
        }
      }
    }
  }

  known = Labels(slots, layers)
  prove every trail: List<Step> {
    every recipe: Recipe {
      every labels: List<Text> {
        if holds(layers, trail)
            and are_labels_of(slots, recipe, labels)
            and follows(slots, trail, recipe, labels) {
          known.bound(labels)
        }
      }
    }
  }

  allowed = known.narrow(slots, layers)
  if allowed != layers { return [allowed] }
  split(slots, layers, try known.undecided(slots, layers))
}

pub spec fn is_waiting(groups: [Layers], trail: [Step]) -> Bool {
  any group in groups { holds(group, trail) }
}

// Takes out a group in which every trail's allomorphs suit it. Returns none once there are no more.
pub fn next_settled(slots: [Slot], edit groups: List<Layers>, words: Set<Text>) -> Layers? {
  claim every trail: List<Step> {
    every recipe: Recipe {
      if is_true_trail(slots, trail, recipe, words) and is_waiting(old groups, trail) {
        is_waiting(groups, trail) or result is some(layers) and holds(layers, trail)
      }
    }
  }

  claim if result is none { groups.is_empty() }

  while groups.pop() is some(group) {
    invariant every trail: List<Step> {
      every recipe: Recipe {
        if is_true_trail(slots, trail, recipe, words) and is_waiting(old groups, trail) {
          is_waiting(groups, trail)
        }
      }
    }

    layers = connected(group, words)
    groups.append(refine(slots, layers) else return layers)
  }

  none
}

// Returns the recipe of every true trail through the layers.
pub fn recipes(slots: [Slot], all: Layers, words: Set<Text>) -> Set<Recipe> {
  claim every word in words {
    every recipe: Recipe {
      every labels: List<Text> {
        if are_labels_of(slots, recipe, labels) and leads(slots, all, recipe, labels, word) {
          result.has(recipe)
        }
      }
    }
  }

  var found = Set<Recipe>(), groups: List<Layers> = [all]
  while next_settled(slots, edit groups, words) is some(layers) {
    invariant every trail: List<Step> {
      every recipe: Recipe {
        if holds(all, trail) and is_true_trail(slots, trail, recipe, words) {
          found.has(recipe) or is_waiting(groups, trail)
        }
      }
    }

    add_found(edit found, all_recipes(layers))
  }

  found
}
