// Reads the comments that a caller gets from a target, with breakers of their own.
import keywords { Keyword, Syntax }
import ../targets
import ../test/shared/fixtures { Target, both_kinds, default_and_tightest, lookup_of }

// What follows the mark in each word's comment. It has to be the same everywhere, in both kinds of
// lookup, whole or divided.
fn comments_for(syntax: Syntax, words: [Text]) -> List<Text> {
  lookup = lookup_of(words.map(word => Keyword(word, result_of(word, words))), comments: true)
  source = default_and_tightest
    .flat_map(limits => both_kinds.map(kind => kind.generate(lookup, syntax, limits)))
    .join("")

  lines = source.lines().filter(line => line.contains("RESULT_"))
  mark = syntax.comment.cut(' ').0
  words.map(word => {
    result = result_of(word, words)
    places = lines.filter(line => line.contains(result))
    comments = places.map(line => line.cut_text(" {mark}").1 else panic("a result has a comment"))
    expect places.size >= 4 and comments.all(comment => comment == comments[0])
    "{comments[0].trim_prefix(" ")}"
  })
}

fn result_of(word: Str, words: [Text]) -> Text {
  "RESULT_{words.find_where(each => each == word) else panic("it's listed")}_"
}

fn with_breakers(target: Syntax, breakers: [Text]) -> Syntax {
  Syntax { ..target, comment_breakers: breakers }
}

test "a caller's breakers add to C's" {
  words: List<Text> = [`\`, "]", "TODO"]
  expect comments_for(with_breakers(targets.c, ["TODO"]), words) == [`\x5c`, "]", `TOD\x4f`]
  expect comments_for(with_breakers(targets.c, []), words) == [`\x5c`, "]", "TODO"]
}

test "only Go escapes +build, whatever breakers the caller adds" {
  words: List<Text> = ["+build", "+build linux", "go:build", "a+build+builds"]
  for syntax in [targets.go, with_breakers(targets.go, ["TODO"])] {
    expect comments_for(syntax, words)
      == [`+buil\x64`, `+buil\x64 linux`, "go:build", `a+buil\x64+buil\x64s`]
  }

  for target in [targets.c, targets.rust, targets.python] {
    expect comments_for(target, words) == words
  }
}

test "a line feed as a breaker escapes nothing more" {
  expect comments_for(with_breakers(targets.go, ["\n"]), ["GET", "<", "a\nb"])
    == ["GET", "<", `a\x0ab`]
}

test "a final blank is escaped only if there's a breaker for it, or C would join the lines" {
  words: List<Text> = ["is", "is ", "is\t", "is not"]
  expect comments_for(with_breakers(targets.go, [" \n", "\t\n"]), words)
    == ["is", `is\x20`, `is\x09`, "is not"]
  expect comments_for(targets.go, words) == words
  expect comments_for(targets.c, [`\ `]) == [`\\x20`]
}

// Words and breakers are drawn from these, so that they often meet. None has an x, so every escape
// begins with just `\x`.
table Part  | text: Str {
  backslash | `\`
  trigraph  | "??/"
  letter    | "a"
  semicolon | ";"
  space     | " "
  tab       | "\t"
  line_feed | "\n"
}

type Parts = List<Part> where it.size <= 3
type Few = List<Parts> where it.size <= 8

fn texts_of(drawn: [Parts]) -> List<Text> {
  drawn.map(parts => parts.map(part => part.text).join(""))
}

// The positions in a word of the bytes that are escaped in its comment.
fn escaped_in(comment: Str) -> Set<Int> {
  var positions = Set<Int>(), rest = comment, position = 0
  while not rest.is_empty() {
    if rest.starts_with(`\x`) { positions.add(position) }
    rest = rest[if rest.starts_with(`\x`) { 4 } else { 1 }..]
    position += 1
  }

  positions
}

// The positions in a word of each breaker's last byte, by README.md's rules.
fn ends_of(breakers: [Text], word: Str) -> Set<Int> {
  var positions = Set<Int>()
  for breaker in breakers {
    text = breaker.trim_suffix("\n")
    for start in 0..word.size {
      end = start + text.size
      is_in_place = text == breaker or end == word.size
      if text != "" and word[start..].starts_with(text) and is_in_place { positions.add(end - 1) }
    }

    // C's two count with blanks after them too.
    if breaker is "\\\n" | "??/\n" and word.trim_end().ends_with(text) {
      positions.add(word.size - 1)
    }
  }

  positions
}

fn check_breakers(words: [Text], breakers: [Text]) {
  for target in Target.all {
    alone = comments_for(target.syntax, words)
    for index, comment in comments_for(with_breakers(target.syntax, breakers), words) {
      expect escaped_in(comment) == escaped_in(alone[index]).union(ends_of(breakers, words[index]))
    }
  }
}

test "breakers escape their own last bytes, and otherwise just what the target does" (
  words: Few,
  breakers: Few,
) {
  check_breakers(texts_of(words), texts_of(breakers))
}

test "each short breaker escapes just its own last byte, in each short word" {
  parts = Part.all.map(part => "{part.text}") + [""]
  texts = parts.flat_map(first => parts.map(second => first + second))
  check_breakers(texts, [texts[each(0..texts.size)] + each("", "\n")])
}
