import ./samples {
  CrowdedWord, Word, ascii_answer, count_as_equal, interpret, matches, named, near_misses,
  plain_lookup, spell, vocabulary,
}

test "the tree agrees with a search of the list" (
  words: List<Word>,
  other: Word,
  ignore_case: Bool,
) {
  keywords = vocabulary(words, ignore_case)
  tree = build(keywords, ignore_case)
  for input in near_misses(keywords) + [spell(other)] {
    expect interpret(tree, input) == plain_lookup(keywords, input, ignore_case)
  }
}

test "the order of the list makes no difference" (words: List<Word>, ignore_case: Bool) {
  expect build(vocabulary(words, ignore_case), ignore_case)
    == build(vocabulary(words.reversed(), ignore_case), ignore_case)
}

test "listing a word again makes no difference" (
  crowded: List<CrowdedWord>,
  again: Size,
  ignore_case: Bool,
) {
  keywords = vocabulary(crowded.map(word => word.symbols()), ignore_case)
  expect build(keywords + keywords.first_items(again), ignore_case) == build(keywords, ignore_case)
}

test "a word that's listed again, in any case, doesn't sway the choice of position" {
  keywords = named(["aa", "ab", "ba"])
  expect build(keywords + [Keyword("ab", "ab")], false) == build(keywords, false)
  expect build(keywords + [Keyword("AB", "ab")], true) == build(keywords, true)
}

test "a list is refused only for two equal words whose results differ" (
  listed: List<(Word, Bool)>,
  ignore_case: Bool,
) {
  keywords = listed.map(((word, result)) => Keyword(spell(word), "{result}"))
  _ = build(keywords, ignore_case) catch conflict {
    (a, b) = (keywords[conflict.first], keywords[conflict.second])
    expect conflict.first < conflict.second
      and count_as_equal(a.word, b.word, ignore_case)
      and a.result != b.result
    return
  }

  expect keywords.all(
    a => keywords.all(b => not count_as_equal(a.word, b.word, ignore_case) or a.result == b.result)
  )
}

expect build([], false) == :missing

expect build(named(["", ""]), false)
  == :switch(:length, [Case { label: :exactly(0), body: :answer(ascii_answer("")) }], :missing)

expect build([Keyword("if", "1"), Keyword("do", "2"), Keyword("if", "3")], false) fails Conflict {
  first: 0,
  second: 2,
}

test "words that differ only in case conflict only if case is ignored" {
  keywords = [Keyword("get", "1"), Keyword("GET", "2")]
  expect interpret(build(keywords, false), "GET") == "2"
  expect build(keywords, true) fails Conflict { first: 0, second: 1 }
  expect interpret(build([Keyword("get", "1"), Keyword("GET", "1")], true), "gEt") == "1"
}

test "only the ASCII letters have another case" {
  for listed in 0..256 {
    tree = build([Keyword([u8(listed)], "1")], true)
    for byte in 0..256 {
      is_other_case =
        (65 <= listed <= 90 and byte == listed + 32) or (65 <= byte <= 90 and listed == byte + 32)
      expect (interpret(tree, [u8(byte)]) == "1") == (byte == listed or is_other_case)
    }
  }
}

// What the tree does once it knows the length, for words that all have the same one.
fn after_length(words: [Text]) -> Step {
  :switch(:length, [only], :missing) = build(named(words), false) else panic("expected one length")
  only.body
}

test "the position that tells the most pairs apart comes first" {
  expect after_length(["aax", "aby", "bbz"]) is :switch(:byte(2), _, _)

  // The first position has more different bytes, but leaves more pairs together.
  expect after_length(["aa0", "aa1", "ab0", "ac0", "bb0", "cc0", "da0"]) is :switch(:byte(1), _, _)
}

test "a tie goes to the leftmost position" {
  expect after_length(["ab", "cd"]) is :switch(:byte(0), _, _)
}

test "a byte that all the candidates share is tested once" {
  cases: List<Case> = [
    Case { label: :exactly('f'), body: :answer(ascii_answer("if")) },
    Case { label: :exactly('n'), body: :answer(ascii_answer("in")) },
  ]
  expect after_length(["in", "if"])
    == :check([:byte_is(0, :exactly('i'))], none, :switch(:byte(1), cases, :missing))
}

fn pairs_apart(words: [List<u8>], position: Size) -> Int {
  words.sum(a => words.count(b => a[position] < b[position]))
}

// Expects each switch to be on the leftmost of the positions that tell the most pairs apart, among
// the words that get that far.
fn check_positions(step: Step, words: [List<u8>]) {
  match step {
    :check(_, _, next) => check_positions(next, words)
    :switch(subject, cases, _) => {
      :byte(chosen) = subject else panic("the length is only looked at first")
      scores = List.filled_by(words[0].size, position => pairs_apart(words, position))
      expect scores.find(scores.max() else panic("there's a position")) == chosen
      for case in cases {
        check_positions(case.body, words.filter(word => matches(case.label, word[chosen])))
      }
    }
    else => expect words.all(word => word == words[0])
  }
}

test "the tree splits by length, and then always by the best position" (
  words: List<Word>,
  crowded: List<CrowdedWord>,
  ignore_case: Bool,
) {
  keywords = vocabulary(words + crowded.map(word => word.symbols()), ignore_case)
  if keywords.is_empty() { return }

  :switch(:length, cases, _) = build(keywords, ignore_case) else panic("the length comes first")
  listed =
    keywords.map(keyword => if ignore_case { keyword.word.lower_ascii() } else { keyword.word })
  for case in cases {
    check_positions(case.body, Set.of(listed).keys().filter(word => matches(case.label, word.size)))
  }
}

test "a result has its word, in lower case if case is ignored" {
  (ignore_case, shown) = each((false, "IsÉ"), (true, "isÉ"))
  :switch(:length, [Case { body: :check(_, none, :answer(answer)), .. }], :missing) =
    build(named(["IsÉ"]), ignore_case) else panic("expected a length, some bytes and a result")
  expect answer.word.value == shown.bytes
}
