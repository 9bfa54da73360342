test "a character counts as one, even if the word has only its start" {
  (word, characters) = each(("a", 1), ("é", 1), ("a≤b", 3), ("\u{1f600}\u{7ff}", 2))
  expect answer_for(word.bytes, "1").characters == characters
  expect answer_for(word.bytes + [0xe2, 0x89], "1").characters == characters + 1
}
