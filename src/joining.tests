fn change(left: Str, right: Str, becomes: Str) -> Change {
  Change { rule: "test", left, right, becomes }
}

fn joined(rules: [Rule], word: Str, sounds: Str) -> Text {
  labels: List<Text> = ["person", "stem"]
  join(rules, Side { sounds: word, labels: labels[..1] }, Side { sounds, labels: labels[1..] }).word
}

test "only the first rule that matches is applied" {
  rules = [Rule { change: change("a", "e", "ai") }, Rule { change: change("a", "", "o") }]
  expect joined(rules, "pira", "ef") == "piraif"
  expect joined(rules, "pira", "pu") == "piropu"
  expect joined(rules, "zub", "ef") == "zubef"
}

test "a rule can depend on the sounds around it" {
  rules = [Rule { change: change("a", "e", "i"), after: ["r", "b"], before: ["f"] }]
  expect joined(rules, "pira", "ef") == "pirif"
  expect joined(rules, "piza", "ef") == "pizaef"
  expect joined(rules, "pira", "ez") == "piraez"
}

test "a rule can be limited to certain pieces" {
  rule = Rule { change: change("", "", "n"), left_labels: ["person"], right_labels: ["stem", "i"] }
  expect joined([rule], "a", "ombe") == "anombe"
  expect joined([Rule { ..rule, left_labels: ["stem"] }], "a", "ombe") == "aombe"
  expect joined([Rule { ..rule, right_labels: ["person"] }], "a", "ombe") == "aombe"
}

test "nothing changes at the start of a word, or at a silent piece" {
  rules = [Rule { change: change("", "", "n") }]
  expect joined(rules, "", "pira") == "pira"
  expect joined(rules, "pira", "") == "pira"
}

test "a rule doesn't part a letter from its accent" {
  rule = each(
    Rule { change: change("o", "v", "v") },
    Rule { change: change("o", "", ""), before: ["v"] },
  )
  expect joined([rule], "zo", "vb") == "zvb"
  expect joined([rule], "zo", "v\u{300}b") == "zov\u{300}b"
}

test "the kept ending is what's left by the rule that replaces most" {
  rules = ["o", "omb", "om", "pira"].map(right => Rule { change: change("a", right, "") })
  expect ["ombe", "pira", "zub"].map(sounds => kept_ending(rules, sounds)) == ["e", "", "zub"]
}
