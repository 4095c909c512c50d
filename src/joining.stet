// The sound changes that happen where two pieces meet. A word is joined from left to right, and
// each join applies the first rule that matches, if any does.
import ./spelling

// When the word so far ends with `left` and the next piece begins with `right`, the two together
// are replaced by `becomes`. Any of the three may be empty. `rule` is the speakers' name for that.
pub data Change { rule: Text, left: Text, right: Text, becomes: Text }

// Each list limits where the change happens, unless it's empty. One of its items has to match.
pub data Rule {
  change: Change,
  after: List<Text> = [],         // the sounds just before `left`
  before: List<Text> = [],        // the sounds just after `right`, in the same piece
  left_labels: List<Text> = [],   // labels of the last piece that wasn't silent
  right_labels: List<Text> = [],  // labels of the next piece
}

// One side of a join: the word so far, or the next piece.
pub data Side { sounds: Str, labels: [Text] }

pub data Joined { word: Text, change: Change? }

// An accent is part of its letter, even where Unicode has no single character for the two.
fn begins_with(text: Str, sounds: Str) -> Bool {
  text.strip_prefix(sounds) is some(rest) and not spelling.starts_with_accent(rest)
}

fn allows(choices: [Text], matches: fn(Str) -> Bool) -> Bool {
  choices.is_empty() or choices.any(choice => matches(choice))
}

// `head` and `tail` are what the change leaves of the word so far and of the next piece.
fn Rule.suits(self, head: Str, tail: Str, right_labels: [Text]) -> Bool {
  not spelling.starts_with_accent(tail)
    and allows(@after, sounds => head.ends_with(sounds))
    and allows(@before, sounds => begins_with(tail, sounds))
    and allows(@right_labels, label => right_labels.has(label))
}

// Returns the joined word, or none if the rule doesn't match.
fn Rule.apply(self, left: Side, right: Side) -> Text? {
  head = try left.sounds.strip_suffix(@change.left)
  tail = try right.sounds.strip_prefix(@change.right)
  if not @suits(head, tail, right.labels) { return none }
  if not allows(@left_labels, label => left.labels.has(label)) { return none }
  head + @change.becomes + tail
}

// Returns what the word was, if this rule could have joined `right` to it.
fn Rule.undo(self, word: Str, right: Side) -> Text? {
  tail = try right.sounds.strip_prefix(@change.right)
  changed = try word.strip_suffix(tail)
  head = try changed.strip_suffix(@change.becomes)
  if not @suits(head, tail, right.labels) { return none }
  head + @change.left
}

// A silent piece changes nothing, so the pieces on either side of it meet.
pub fn join(rules: [Rule], left: Side, right: Side) -> Joined {
  if left.sounds != "" and right.sounds != "" {
    for rule in rules {
      if rule.apply(left, right) is some(word) { return Joined { word, change: rule.change } }
    }
  }

  Joined { word: left.sounds + right.sounds, change: none }
}

// Returns all that the word could have been before `right` was joined to it, and perhaps more.
pub fn unjoin(rules: [Rule], word: Str, right: Side) -> List<Text> {
  var earlier = List<Text>()
  if word.strip_suffix(right.sounds) is some(head) { earlier.push(head) }
  if right.sounds == "" { return earlier }
  for rule in rules {
    if rule.undo(word, right) is some(head) { earlier.push(head) }
  }

  earlier
}
