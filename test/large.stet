// Generates lookups for lists that are far larger, longer and deeper than real ones, to show that
// none takes minutes or runs out of stack.
import keywords { Keyword, Limits, Lookup }
import random
import ../targets
import ./shared/fixtures { lookup_of, loosest, tightest }

data WrongCount { title: Text, expected: Int, found: Int }

fn main() {
  var rng = random.new(1)
  many = List.filled_by(200_000, index => {
    List.filled_by(rng.below(12), _ => u8('a' + rng.below(26))) + "{index}".bytes
  })

  try_all_limits("many words", many)
  try_all_limits("a long word", [List.filled(300_000, u8('a'))])
  try_all_limits("many lengths", List.filled_by(1000, length => List.filled(length, u8('a'))))

  // Each switch can tell only one of these from the rest.
  deep =
    List.filled_by(500, odd => List.filled_by(500, at => u8(if at == odd { 'y' } else { 'x' })))
  try_all_limits("a deep tree", deep)
}

fn try_all_limits(title: Str, words: [List<u8>]) {
  lookup = lookup_of(words.map(word => Keyword(word, "FOUND")), ignore_case: true)
  for limits in [Limits {}, tightest, loosest] {
    start = Clock.monotonic()
    source = keywords.generate(lookup, targets.c, limits)
    Console.print("{title}, {limits}: {source.size} bytes in {Clock.monotonic() - start}")

    found = source.count("return FOUND;")
    if found != words.size { fail WrongCount { title, expected: words.size, found } }

    try_longest(title, lookup, limits)
  }

  try_comments(title, Lookup { ..lookup, comments: true })
}

fn try_comments(title: Str, lookup: Lookup) {
  start = Clock.monotonic()
  whole = keywords.generate(lookup, targets.c)
  longest = keywords.generate_longest(lookup, targets.c, word_bytes: "ax0123456789")
  Console.print("  with comments: {whole.size + longest.size} bytes in {Clock.monotonic() - start}")

  for source in [whole, longest] {
    found = Set.of(source.lines().filter_map(line => line.cut_text(" //").1)).size
    expected = lookup.keywords.size
    if found != expected { fail WrongCount { title, expected, found } }
  }
}

// A longest match may have a result in several places, so this only counts the different lengths.
fn try_longest(title: Str, lookup: Lookup, limits: Limits) {
  start = Clock.monotonic()
  source = keywords.generate_longest(lookup, targets.c, limits, word_bytes: "ax0123456789")
  Console.print("  as a longest match: {source.size} bytes in {Clock.monotonic() - start}")

  answers = source.lines().filter(line => line.contains("return FOUND;"))
  found = Set.of(answers.map(line => line.cut_text("*kw_length_").1)).size
  expected = Set.of(lookup.keywords.map(keyword => keyword.word.size)).size
  if found != expected { fail WrongCount { title, expected, found } }
}
