import ./samples { Word, interpret, named, near_misses, plain_lookup, spell, vocabulary }

test "the tree agrees with a search of the list" (words: List<Word>, other: Word) {
  keywords = vocabulary(words)
  tree = build(keywords)
  for input in near_misses(keywords) + [spell(other)] {
    expect interpret(tree, input) == plain_lookup(keywords, input)
  }
}

test "the order of the list makes no difference" (words: List<Word>) {
  expect build(vocabulary(words)) == build(vocabulary(words.reversed()))
}

test "a list is refused only for two equal words whose results differ" (
  listed: List<(Word, Bool)>,
) {
  keywords = listed.map(((word, result)) => Keyword(spell(word), "{result}"))
  _ = build(keywords) catch conflict {
    (a, b) = (keywords[conflict.first], keywords[conflict.second])
    expect conflict.first < conflict.second and a.word == b.word and a.result != b.result
    return
  }

  expect keywords.all(a => keywords.all(b => a.word != b.word or a.result == b.result))
}

expect build([]) == :missing
expect build(named(["", ""])) == :switch(:length, [Case { label: 0, body: :found("") }], :missing)

expect build([Keyword("if", "1"), Keyword("do", "2"), Keyword("if", "3")]) fails Conflict {
  first: 0,
  second: 2,
}

// What the tree does once it knows the length, for words that all have the same one.
fn after_length(words: [Text]) -> Step {
  :switch(:length, [only], :missing) = build(named(words)) else panic("expected one length")
  only.body
}

test "the position that tells the most pairs apart comes first" {
  expect after_length(["aax", "aby", "bbz"]) is :switch(:byte(2), _, _)

  // The first position has more different bytes, but leaves more pairs together.
  expect after_length(["aa0", "aa1", "ab0", "ac0", "bb0", "cc0", "da0"]) is :switch(:byte(1), _, _)
}

test "a tie goes to the leftmost position" {
  expect after_length(["ab", "cd"]) is :switch(:byte(0), _, _)
}

test "a byte that all the candidates share is tested once" {
  cases: List<Case> = [
    Case { label: 'f', body: :found("if") },
    Case { label: 'n', body: :found("in") },
  ]
  expect after_length(["in", "if"])
    == :check([Test { position: 0, expected: 'i' }], :switch(:byte(1), cases, :missing))
}
