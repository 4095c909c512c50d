// The sound changes that happen where two pieces meet. A word is joined from left to right, and
// each join applies the first rule that matches, if any does.
import ./letters { Letters, plain_keeps_ending, plain_parts_join }
import ./spelling

// When the word so far ends with `left` and the next piece begins with `right`, the two together
// are replaced by `becomes`. Any of the three may be empty. `rule` is the speakers' name for that.
pub data Change { rule: Text, left: Text, right: Text, becomes: Text }

// Each list limits where the change happens, unless it's empty. One of its items has to match.
pub data Rule {
  change: Change,
  after: List<Text> = [],         // the sounds just before `left`
  before: List<Text> = [],        // the sounds just after `right`, in the same piece
  left_labels: List<Text> = [],   // labels of the last piece that wasn't silent
  right_labels: List<Text> = [],  // labels of the next piece
}

// One side of a join: the word so far, or the next piece.
pub data Side { sounds: Str, labels: [Text] }

pub data Joined { word: Text, change: Change? }

// An accent is part of its letter, even where Unicode has no single character for the two.
fn begins_with(text: Str, sounds: Str) -> Bool {
  text.strip_prefix(sounds) is some(rest) and not spelling.starts_with_accent(rest)
}

fn allows(choices: [Text], matches: fn(Str) -> Bool) -> Bool {
  choices.is_empty() or choices.any(choice => matches(choice))
}

// The rule may apply as this piece is joined, where `tail` is what follows the rule's `right`.
fn Rule.accepts(self, right: Side, tail: Str) -> Bool {
  right.sounds != ""
    and not spelling.starts_with_accent(tail)
    and allows(@before, sounds => begins_with(tail, sounds))
    and allows(@right_labels, label => right.labels.has(label))
}

// This leaves out `left_labels`, which can't be known when a word is taken apart from its end.
fn Rule.matches(self, word: Str, right: Side) -> Bool {
  head = word.strip_suffix(@change.left) else return false
  tail = right.sounds.strip_prefix(@change.right) else return false
  word != "" and allows(@after, sounds => head.ends_with(sounds)) and @accepts(right, tail)
}

// Joining the sounds to `rest` with this change gives the word.
pub spec fn Change.makes(self, rest: Str, sounds: Str, word: Str) -> Bool {
  rest.strip_suffix(@left) is some(head)
    and sounds.strip_prefix(@right) is some(tail)
    and word == head + @becomes + tail
}

fn Change.apply(self, rest: Str, sounds: Str) -> Text {
  claim @makes(rest, sounds, result)

  head = rest.strip_suffix(@left) else panic("the rule matched")
  tail = sounds.strip_prefix(@right) else panic("the rule matched")
  head + @becomes + tail
}

// Returns what the word was, if this change could have joined the sounds to it.
fn Change.undo(self, word: Str, sounds: Str) -> Text? {
  claim every rest: Text {
    if @makes(rest, sounds, word) { result == rest }
  }

  tail = try sounds.strip_prefix(@right)
  changed = try word.strip_suffix(tail)
  head = try changed.strip_suffix(@becomes)
  head + @left
}

// Joining `right` to `rest` may give the word, depending on which piece `rest` ends in.
pub spec fn joins_roughly(rules: [Rule], rest: Str, right: Side, word: Str) -> Bool {
  claim if result {
    word == rest + right.sounds or any rule in rules { rule.change.makes(rest, right.sounds, word) }
  }

  rule = rules.first() else return word == rest + right.sounds
  if rule.matches(rest, right) {
    if rule.change.makes(rest, right.sounds, word) { return true }
    if rule.left_labels.is_empty() { return false }
  }

  joins_roughly(rules[1..], rest, right, word)
}

// The word is made with no change, or with that of any rule that matches.
pub spec fn joins_by_some(rules: [Rule], rest: Str, right: Side, word: Str) -> Bool {
  word == rest + right.sounds or any rule in rules {
    rule.matches(rest, right) and rule.change.makes(rest, right.sounds, word)
  }
}

// Like `joins_roughly`, where the piece on the left is known, so that there's only one such word.
pub spec fn joins_exactly(rules: [Rule], left: Side, right: Side, word: Str) -> Bool {
  claim if result { joins_by_some(rules, left.sounds, right, word) }

  rule = rules.first() else return word == left.sounds + right.sounds
  if rule.matches(left.sounds, right)
      and allows(rule.left_labels, label => left.labels.has(label)) {
    return rule.change.makes(left.sounds, right.sounds, word)
  }

  joins_exactly(rules[1..], left, right, word)
}

// A silent piece changes nothing, so the pieces on either side of it meet.
pub fn join(rules: [Rule], left: Side, right: Side) -> Joined {
  claim joins_roughly(rules, left.sounds, right, result.word)
  claim every word: Text {
    joins_exactly(rules, left, right, word) == (word == result.word)
  }

  claim if result.change is some(change) {
    change.makes(left.sounds, right.sounds, result.word)
  } else {
    result.word == left.sounds + right.sounds
  }

  for rule in rules {
    if rule.matches(left.sounds, right)
        and allows(rule.left_labels, label => left.labels.has(label)) {
      return Joined { word: rule.change.apply(left.sounds, right.sounds), change: rule.change }
    }
  }

  Joined { word: left.sounds + right.sounds, change: none }
}

fn may_join(rules: [Rule], rest: Str, right: Side, word: Str) -> Bool {
  claim result == joins_roughly(rules, rest, right, word)

  for rule in rules {
    if not rule.matches(rest, right) { continue }
    if rule.change.apply(rest, right.sounds) == word { return true }
    if rule.left_labels.is_empty() { return false }
  }

  rest + right.sounds == word
}

// Returns all that the word may have been before `right` was joined to it.
pub fn unjoin(rules: [Rule], word: Str, right: Side) -> List<Text> {
  claim every rest: Text {
    if joins_roughly(rules, rest, right, word) { result.has(rest) }
  }

  var earlier = List<Text>()
  if word.strip_suffix(right.sounds) is some(rest) { earlier.push(rest) }
  for at, rule in rules {
    invariant every rest: Text {
      if word == rest + right.sounds
          or any done in rules[..at] { done.change.makes(rest, right.sounds, word) } {
        earlier.has(rest)
      }
    }

    if rule.change.undo(word, right.sounds) is some(rest) { earlier.push_unique(rest) }
  }

  earlier.filter(rest => may_join(rules, rest, right, word))
}

// What's known of a word: its plain spelling, and perhaps some true sounds that it ends with.
pub data Clue { plain: Text, ending: Text = "" }

pub spec fn Clue.fits(self, letters: Letters, word: Str) -> Bool {
  @plain.bytes == letters.plain_of(word) and word.ends_with(@ending)
}

fn Clue.may_end_with(self, letters: Letters, sounds: Str) -> Bool {
  claim every word: Text {
    if @fits(letters, word) and word.ends_with(sounds) { result }
  } by {
    plain_keeps_ending(letters, word, sounds)
  }

  @plain.ends_with(letters.plain(sounds))
}

// Returns what's known of the rest of the word, if it can end with these sounds.
fn Clue.without(self, letters: Letters, sounds: Str) -> Clue? {
  claim every word: Text {
    every rest: Text {
      if @fits(letters, word) and word == rest + sounds {
        result is some(clue) and clue.fits(letters, rest)
      }
    }
  }

  if not sounds.ends_with(@ending) and not @ending.ends_with(sounds) { return none }
  plain_sounds = letters.plain(sounds)
  prove every rest: Text {
    if @plain.bytes == letters.plain_of(rest + sounds) {
      @plain.bytes == letters.plain_of(rest) + plain_sounds.bytes
    }
  } by {
    plain_parts_join(letters, rest, sounds)  // The whole search rests on this.
  }

  plain = try @plain.strip_suffix(plain_sounds)
  Clue { plain, ending: @ending.strip_suffix(sounds) else "" }
}

// Like `undo`, from a clue to a word to one for what it was.
fn Rule.undo_loosely(self, letters: Letters, word: Clue, right: Side) -> Clue? {
  claim every made: Text {
    every rest: Text {
      if word.fits(letters, made)
          and @matches(rest, right)
          and @change.makes(rest, right.sounds, made) {
        result is some(clue) and clue.fits(letters, rest)
      }
    }
  }

  tail = try right.sounds.strip_prefix(@change.right)
  if not @accepts(right, tail) { return none }
  head = try word.without(letters, @change.becomes + tail)
  if not allows(@after, sounds => head.may_end_with(letters, sounds)) { return none }

  prove every start: Text {
    letters.plain_of(start + @change.left)
      == letters.plain_of(start) + letters.plain_of(@change.left)
  } by {
    plain_parts_join(letters, start, @change.left)
  }

  // A piece of dropped letters fits any plain spelling. Without the ending, it could be taken off
  // just after these sounds were put back, and put back more, in slot after slot.
  Clue { plain: head.plain + letters.plain(@change.left), ending: head.ending + @change.left }
}

// Like `unjoin`, with clues in place of words. A mark that's left out can keep any rule from
// matching, so no rule hides a later one here.
pub fn unjoin_loosely(rules: [Rule], letters: Letters, word: Clue, right: Side) -> List<Clue> {
  claim every made: Text {
    every rest: Text {
      if word.fits(letters, made) and joins_by_some(rules, rest, right, made) {
        any clue in result { clue.fits(letters, rest) }
      }
    }
  }

  var earlier = List<Clue>()
  if word.without(letters, right.sounds) is some(rest) { earlier.push(rest) }
  for rule in rules {
    if rule.undo_loosely(letters, word, right) is some(rest) { earlier.push_unique(rest) }
  }

  earlier
}

// Returns the end of a piece's sounds that no rule can replace as the piece is joined.
pub fn kept_ending(rules: [Rule], sounds: Str) -> Text {
  claim is_kept(rules, sounds, result)

  var ending = sounds
  for rule in rules {
    if sounds.strip_prefix(rule.change.right) is some(tail) and tail.size < ending.size {
      ending = tail
    }
  }

  ending
}

pub spec fn is_kept(rules: [Rule], sounds: Str, ending: Str) -> Bool {
  sounds.ends_with(ending) and every rule in rules {
    if sounds.strip_prefix(rule.change.right) is some(tail) { ending.size <= tail.size }
  }
}

// This is why the search can look a piece up by its kept ending.
pub proof fn word_has_kept_ending(rules: [Rule], rest: Str, right: Side, word: Str) {
  require joins_roughly(rules, rest, right, word)
  claim every ending: Text {
    if is_kept(rules, right.sounds, ending) { word.ends_with(ending) }
  }
}
