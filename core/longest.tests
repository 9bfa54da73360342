import ./division { Limits }
import ./samples {
  Families, SmallLimit, Word, answer_of, ascii_answer, count_as_equal, interpret_longest, named,
  near_starts, plain_longest, spell, vocabulary, words_of,
}
import ./tree

test "the steps agree with a search of the list, whole or divided" (
  families: Families,
  word_bytes: Word,
  ignore_case: Bool,
  max_nesting: SmallLimit,
  max_comparisons: SmallLimit,
) {
  keywords = vocabulary(words_of(families), ignore_case)
  whole = build(keywords, ignore_case, spell(word_bytes))
  program = division.divide(whole, Limits { max_nesting, max_comparisons })
  for input in near_starts(keywords) {
    longest = plain_longest(keywords, input, ignore_case, spell(word_bytes))
    expected = longest.map(keyword => answer_of(keyword.result, keyword.word.size))
    expect interpret_longest(whole, input) == expected
    expect interpret_longest(program.entry, input, program.helpers) == expected
  }
}

test "neither the order of the list nor a repeat changes a longest match" (
  families: Families,
  word_bytes: Word,
  again: Size,
  ignore_case: Bool,
) {
  keywords = vocabulary(words_of(families), ignore_case)
  bytes = spell(word_bytes)
  expect build(
    keywords.reversed() + keywords.first_items(again),
    ignore_case,
    bytes.reversed() + bytes,
  ) == build(keywords, ignore_case, bytes)
}

test "a longest match refuses the lists that a lookup of the whole input does" (
  listed: List<(Word, Bool)>,
  ignore_case: Bool,
) {
  keywords = listed.map(((word, result)) => Keyword(spell(word), "{result}"))
  _ = build(keywords, ignore_case, []) catch conflict {
    (a, b) = (keywords[conflict.first], keywords[conflict.second])
    expect conflict.first < conflict.second
      and count_as_equal(a.word, b.word, ignore_case)
      and a.result != b.result
    expect tree.build(keywords, ignore_case) fails Conflict { .. }
    return
  }

  _ = tree.build(keywords, ignore_case)
}

expect reach([]) == 1 and reach(named(["<<=", "<"])) == 4
expect build([], false, "a") == :missing
expect build(named([""]), false, "a") == :answer(ascii_answer(""))

test "the length is tested once for the bytes that every candidate has" {
  :check(tests, none, :switch(:byte(0), cases, :missing)) =
    build(named(["if", "do"]), false, []) else panic("expected a check and a switch")
  expect tests == [:length_at_least(2)]
  expect cases.all(case => case.body is :check([:byte_is(1, _)], none, :answer(_)))
}

test "a word that runs on gives way to a shorter one, however far back that ended" {
  whole = build(named(["", "a", "a-b", "a-bb", "a-bb-"]), false, "ab")
  (input, answer) = each(("a-bbb", "a 1"), ("a-ba", "a 1"), ("a-bb-b", "a-bb- 5"), ("ab", " 0"))
  expect interpret_longest(whole, input) == answer
}

test "a match has its word, in lower case if case is ignored" {
  (ignore_case, shown) = each((false, "IsÉ"), (true, "isÉ"))
  :check(_, none, :check(_, none, :answer(answer))) =
    build(named(["IsÉ"]), ignore_case, []) else panic("expected a length, some bytes and a match")
  expect answer.word.value == shown.bytes
}
