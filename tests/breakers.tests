// Reads the comments that a caller gets from a target, with breakers of their own.
import keywords { Keyword, Limits, Lookup, Syntax }
import ../targets

// What follows the mark in each word's comment. It has to be the same everywhere, in both kinds of
// lookup, whole or divided.
fn shown(syntax: Syntax, words: [Text]) -> List<Text> {
  lookup = Lookup {
    name: "find",
    result_type: "int",
    keywords: words.map(word => Keyword(word, result_of(word, words))),
    default: "0",
    comments: true,
  }

  lines = [Limits {}, Limits { max_nesting: 1, max_comparisons: 1 }]
    .map(limits => {
      keywords.generate(lookup, syntax, limits) + keywords.generate_longest(lookup, syntax, limits)
    })
    .join("")

  mark = syntax.comment.cut(' ').0
  words.map(word => {
    places = lines.lines().filter(line => line.contains(result_of(word, words)))
    comments = places.map(line => line.cut_text(" {mark}").1 else panic("a result has a comment"))
    expect places.size >= 4 and comments.all(comment => comment == comments[0])
    "{comments[0].trim_prefix(" ")}"
  })
}

fn result_of(word: Str, words: [Text]) -> Text {
  "RESULT_{words.find_where(each => each == word) else panic("it's listed")}_"
}

fn with_breakers(target: Syntax, breakers: [Text]) -> Syntax {
  Syntax { ..target, comment_breakers: breakers }
}

test "a caller's breakers add to C's" {
  words: List<Text> = [`\`, "]", "TODO"]
  expect shown(with_breakers(targets.c, ["TODO"]), words) == [`\x5c`, "]", `TOD\x4f`]
  expect shown(with_breakers(targets.c, []), words) == [`\x5c`, "]", "TODO"]
}

test "only Go escapes +build, whatever breakers the caller adds" {
  words: List<Text> = ["+build", "+build linux", "go:build", "a+build+builds"]
  for syntax in [targets.go, with_breakers(targets.go, ["TODO"])] {
    expect shown(syntax, words)
      == [`+buil\x64`, `+buil\x64 linux`, "go:build", `a+buil\x64+buil\x64s`]
  }

  for target in [targets.c, targets.rust, targets.python] { expect shown(target, words) == words }
}

test "a line feed as a breaker escapes nothing more" {
  expect shown(with_breakers(targets.go, ["\n"]), ["GET", "<", "a\nb"]) == ["GET", "<", `a\x0ab`]
}

test "a final blank is escaped only if there's a breaker for it, or C would join the lines" {
  words: List<Text> = ["is", "is ", "is\t", "is not"]
  expect shown(with_breakers(targets.go, [" \n", "\t\n"]), words)
    == ["is", `is\x20`, `is\x09`, "is not"]
  expect shown(targets.go, words) == words
  expect shown(targets.c, [`\ `]) == [`\\x20`]
}

// Words and breakers are drawn from these, so that they often meet. None has an x, so every escape
// begins with just `\x`.
table Part  | text: Str {
  backslash | `\`
  trigraph  | "??/"
  letter    | "a"
  semicolon | ";"
  space     | " "
  tab       | "\t"
  line_feed | "\n"
}

type Parts = List<Part> where it.size <= 3
type Few = List<Parts> where it.size <= 8

fn texts_of(drawn: [Parts]) -> List<Text> {
  drawn.map(parts => parts.map(part => part.text).join(""))
}

// The positions in a word of the bytes that are escaped in its comment.
fn escaped_in(comment: Str) -> Set<Int> {
  var positions = Set<Int>(), rest = comment, position = 0
  while not rest.is_empty() {
    if rest.starts_with(`\x`) { positions.add(position) }
    rest = rest[if rest.starts_with(`\x`) { 4 } else { 1 }..]
    position += 1
  }

  positions
}

const all_targets: List<Syntax> = [targets.c, targets.go, targets.rust, targets.python]

test "no breakers take away an escape that the target makes" (words: Few, breakers: Few) {
  for target in all_targets {
    alone = shown(target, texts_of(words))
    for index, comment in shown(with_breakers(target, texts_of(breakers)), texts_of(words)) {
      expect escaped_in(comment).has_all(escaped_in(alone[index]))
    }
  }
}
