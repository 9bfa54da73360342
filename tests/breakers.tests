// Reads the comments that a caller gets from a target, with breakers of their own.
import keywords { Keyword, Limits, Lookup, Syntax }
import ../targets

// What follows the mark in each word's comment. It has to be the same everywhere, in both kinds of
// lookup, whole or divided.
fn shown(syntax: Syntax, words: [Text]) -> List<Text> {
  lookup = Lookup {
    name: "find",
    result_type: "int",
    keywords: words.map(word => Keyword(word, result_of(word, words))),
    default: "0",
    comments: true,
  }

  lines = [Limits {}, Limits { max_nesting: 1, max_comparisons: 1 }]
    .map(limits => {
      keywords.generate(lookup, syntax, limits) + keywords.generate_longest(lookup, syntax, limits)
    })
    .join("")

  mark = syntax.comment.cut(' ').0
  words.map(word => {
    places = lines.lines().filter(line => line.contains(result_of(word, words)))
    comments = places.map(line => line.cut_text(" {mark}").1 else panic("a result has a comment"))
    expect places.size >= 4 and comments.all(comment => comment == comments[0])
    "{comments[0].trim_prefix(" ")}"
  })
}

fn result_of(word: Str, words: [Text]) -> Text {
  "RESULT_{words.find_where(each => each == word) else panic("it's listed")}_"
}

fn with_breakers(target: Syntax, breakers: [Text]) -> Syntax {
  Syntax { ..target, comment_breakers: breakers }
}

test "a caller's breakers add to C's" {
  words: List<Text> = [`\`, "]", "TODO"]
  expect shown(with_breakers(targets.c, ["TODO"]), words) == [`\x5c`, "]", `TOD\x4f`]
  expect shown(with_breakers(targets.c, []), words) == [`\x5c`, "]", "TODO"]
}
