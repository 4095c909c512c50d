// The sound changes that happen where two pieces meet. A word is joined from left to right, and
// each join applies the first rule that matches, if any does.
import ./spelling

// When the word so far ends with `left` and the next piece begins with `right`, the two together
// are replaced by `becomes`. Any of the three may be empty. `rule` is the speakers' name for that.
pub data Change { rule: Text, left: Text, right: Text, becomes: Text }

// Each list limits where the change happens, unless it's empty. One of its items has to match.
pub data Rule {
  change: Change,
  after: List<Text> = [],         // the sounds just before `left`
  before: List<Text> = [],        // the sounds just after `right`, in the same piece
  left_labels: List<Text> = [],   // labels of the last piece that wasn't silent
  right_labels: List<Text> = [],  // labels of the next piece
}

// One side of a join: the word so far, or the next piece.
pub data Side { sounds: Str, labels: [Text] }

pub data Joined { word: Text, change: Change? }

// An accent is part of its letter, even where Unicode has no single character for the two.
fn begins_with(text: Str, sounds: Str) -> Bool {
  text.strip_prefix(sounds) is some(rest) and not spelling.starts_with_accent(rest)
}

fn allows(choices: [Text], matches: fn(Str) -> Bool) -> Bool {
  choices.is_empty() or choices.any(choice => matches(choice))
}

// Returns the joined word, or none if the rule doesn't match. This leaves out `left_labels`, which
// can't be known when a word is taken apart from its end.
fn Rule.apply(self, word: Str, right: Side) -> Text? {
  head = try word.strip_suffix(@change.left)
  tail = try right.sounds.strip_prefix(@change.right)
  matches = word != ""
    and right.sounds != ""
    and not spelling.starts_with_accent(tail)
    and allows(@after, sounds => head.ends_with(sounds))
    and allows(@before, sounds => begins_with(tail, sounds))
    and allows(@right_labels, label => right.labels.has(label))
  if matches { head + @change.becomes + tail } else { none }
}

// A silent piece changes nothing, so the pieces on either side of it meet.
pub fn join(rules: [Rule], left: Side, right: Side) -> Joined {
  for rule in rules {
    word = rule.apply(left.sounds, right) else continue
    if allows(rule.left_labels, label => left.labels.has(label)) {
      return Joined { word, change: rule.change }
    }
  }

  Joined { word: left.sounds + right.sounds, change: none }
}

// Returns false if joining `right` to `rest` can't make the word, whichever piece `rest` ends in.
fn may_join(rules: [Rule], rest: Str, right: Side, word: Str) -> Bool {
  for rule in rules {
    joined = rule.apply(rest, right) else continue
    if joined == word { return true }
    if rule.left_labels.is_empty() { return false }
  }

  rest + right.sounds == word
}

// Returns what the word was, if this change could have joined the form to it.
fn Change.undo(self, word: Str, form: Str) -> Text? {
  tail = try form.strip_prefix(@right)
  changed = try word.strip_suffix(tail)
  head = try changed.strip_suffix(@becomes)
  head + @left
}

// Returns all that the word may have been before `right` was joined to it.
pub fn unjoin(rules: [Rule], word: Str, right: Side) -> List<Text> {
  var earlier = List<Text>()
  if word.strip_suffix(right.sounds) is some(rest) { earlier.push(rest) }
  for rule in rules {
    if rule.change.undo(word, right.sounds) is some(rest) { earlier.push_unique(rest) }
  }

  earlier.filter(rest => may_join(rules, rest, right, word))
}

// Returns the end of a form that no rule can replace as the form is joined.
pub fn kept_ending(rules: [Rule], form: Str) -> Text {
  var ending = form
  for rule in rules {
    if form.strip_prefix(rule.change.right) is some(tail) and tail.size < ending.size {
      ending = tail
    }
  }

  ending
}
