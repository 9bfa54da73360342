// Reads the comments in the text that a caller gets: first from each target, then from a syntax of
// their own, and then from a target with breakers of their own.
import keywords { BadTemplate, Keyword, Limits, Lookup, Syntax }
import ../core/samples { Families, SmallLimit, Word, spell, words_of }
import ../targets
import ../test/shared/fixtures {
  Kind, Target, both_kinds, default_and_tightest, lookup_of, tightest,
}
import ./basic_syntax { basic, basic_longest, token_lookup }

fn commented_lookup(listed: [(Str, Str)], ignore_case: Bool = false) -> Lookup {
  lookup_of(listed.map(((word, result)) => Keyword(word, result)), ignore_case, comments: true)
}

// A line's code, and what follows the mark of its comment.
fn Target.split(self, line: Str) -> (Str, Str?) { line.cut_text(" {@comment_mark}") }

// The lines that have comments, sorted, and written as they would be in C.
fn Target.commented(self, source: Str) -> List<Text> {
  source.lines()
    .filter_map(line => {
      (code, comment) = @split(line)
      "{code.trim().trim_suffix(";")}; //{try comment}"
    })
    .sorted()
}

fn check_whole(lookup: Lookup, expected: [Text]) {
  for target in Target.all {
    for limits in default_and_tightest {
      expect target.commented(keywords.generate(lookup, target.syntax, limits)) == expected
    }
  }
}

test "each word gets one comment in a lookup of the whole input, and none unless it's asked for" {
  lookup = commented_lookup([("GET", "1"), ("PUT", "2"), ("POST", "3")])
  check_whole(lookup, ["return 1; // GET", "return 2; // PUT", "return 3; // POST"])
  check_whole(Lookup { ..lookup, comments: false }, [])
}

test "if case is ignored, a word is shown once, with A to Z in lower case" {
  listed = [("Content-Type", "1"), ("CONTENT-TYPE", "1"), ("Host", "2")]
  check_whole(commented_lookup(listed, true), ["return 1; // content-type", "return 2; // host"])
  check_whole(commented_lookup([("ÉZ@[", "1")], true), ["return 1; // Éz@["])
}

test "words that share a result each have their own comment, and the default has none" {
  lookup = commented_lookup([("true", "1"), ("yes", "1"), ("no", "0")])
  check_whole(lookup, ["return 0; // no", "return 1; // true", "return 1; // yes"])
}

test "a word is shown in UTF-8, and the empty word's comment is the mark alone" {
  check_whole(commented_lookup([("≤", "1"), ("", "2")]), ["return 1; // ≤", "return 2; //"])
}

// Python writes bytes as numbers too, but never in these places.
fn has_result(line: Str, result: Str) -> Bool {
  ["return {result}", "(|| {result},", "_result = {result}"].any(code => line.contains(code))
}

test "each place that has a longest match's result names its word" {
  listed = [("<", "101"), ("<<", "102"), ("<<=", "103"), ("is", "104"), ("is not", "105")]
  limits = each(Limits {}, tightest)
  for target in Target.all {
    letters = "abcdefghijklmnopqrstuvwxyz"
    source = keywords.generate_longest(commented_lookup(listed), target.syntax, limits, letters)
    for line in source.lines() {
      word = listed.first_where(((_, result)) => has_result(line, result)).map(pair => " {pair.0}")
      expect target.split(line).1.map(comment => "{comment}") == word
    }

    expect listed.all(((_, result)) => has_result(source, result))
  }
}

test "a result that has several lines gets its comment on the last" {
  lookup = commented_lookup([("a", "f(\"one\ntwo\")"), ("ab", "2")])
  for target in Target.all {
    source =
      keywords.generate(lookup, target.syntax) + keywords.generate_longest(lookup, target.syntax)
    for line in source.lines() {
      if line.contains("one") { expect line.ends_with("f(\"one") }
      if line.contains("two") { expect line.ends_with(" {target.comment_mark} a") }
    }
  }
}

test "a result that ends in a line break gets its comment on the next line" {
  (kind, rest) = each((Kind.whole, "; // a"), (Kind.longest([]), "; } // a"))
  source = kind.generate(commented_lookup([("a", "101\n")]), targets.c, each(default_and_tightest))
  lines = source.lines()
  expect source.count("101") >= 1
  for index, line in lines {
    if line.contains("101") {
      expect line.ends_with("101") and lines[index + 1].trim_start() == rest
    }
  }
}

test "only C has to escape a backslash at the end of a word" {
  lookup = commented_lookup([(`\`, "1"), ("??/", "2")])
  for target in Target.all {
    expect target.commented(keywords.generate(lookup, target.syntax))
      == if target is :c {
        [`return 1; // \x5c`, `return 2; // ??\x2f`]
      } else {
        [`return 1; // \`, "return 2; // ??/"]
      }
  }
}

test "a word that's escaped isn't taken for another, even if case is ignored" {
  lookup = commented_lookup([("\n", "1"), (`\n`, "2"), (`\X0A`, "3")], true)
  check_whole(lookup, [`return 1; // \xx0a`, `return 2; // \n`, `return 3; // \x0a`])
}

// The drawn bytes that aren't printable can't make a character.
fn escaped(word: [u8]) -> Text {
  word.map(byte => if byte is ' '..='~' { "{Char(byte)}" } else { `\x` + byte.hex(2) }).join("")
}

// Each result is its word between $s, so a line says which comment it has to have.
fn Target.check(self, commented: Str, plain: Str) {
  expect commented.lines().map(line => @split(line).0) == plain.lines()
  for line in commented.lines() {
    (code, comment) = @split(line)
    expected = code.split('$').get(1).map(word => if word == "" { "" } else { " {word}" })
    expect comment.map(text => "{text}") == expected
  }
}

test "every result has its own word's comment, and nothing else in the text changes" (
  families: Families,
  word_bytes: Word,
  ignore_case: Bool,
  max_nesting: SmallLimit,
  max_comparisons: SmallLimit,
) {
  listed = words_of(families).map(word => {
    key = if ignore_case { spell(word).lower_ascii() } else { spell(word) }
    Keyword(spell(word), "${escaped(key)}$")
  })

  plain = lookup_of(listed, ignore_case)
  commented = Lookup { ..plain, comments: true }
  limits = Limits { max_nesting, max_comparisons }
  for target in Target.all {
    syntax = target.syntax
    target.check(
      keywords.generate(commented, syntax, limits),
      keywords.generate(plain, syntax, limits),
    )
    target.check(
      keywords.generate_longest(commented, syntax, limits, spell(word_bytes)),
      keywords.generate_longest(plain, syntax, limits, spell(word_bytes)),
    )
  }
}

const methods = token_lookup([Keyword("GET", "1"), Keyword("PUT", "2"), Keyword("POST", "3")])

test "the template for a comment is needed only for comments" {
  expect keywords.generate(methods, basic) == """
    module find
      function find(s): Token
        if #s = 3
          if s[2+1] <> 'T' then return other
          if s[0+1] = 'G'
            if s[1+1] <> 'E' then return other
            return 1
          if s[0+1] = 'P'
            if s[1+1] <> 'U' then return other
            return 2
          return other
        if #s = 4
          if s[0+1] <> 'P' or s[1+1] <> 'O' or s[2+1] <> 'S' or s[3+1] <> 'T' then return other
          return 3
        return other
      end
    end

    """
  expect keywords.generate(methods, Syntax { ..basic, comment: `${` })
    == keywords.generate(methods, basic)

  commented = Lookup { ..methods, comments: true }
  refusal = BadTemplate { field: "comment", problem: :lacks("word") }
  expect keywords.generate(commented, basic) fails BadTemplate {
    field: "comment",
    problem: :lacks("word"),
  }

  expect keywords.generate_longest(commented, basic_longest) fails BadTemplate {
    field: "comment",
    ..,
  }

  expect "{refusal}" == `the template for comment has to use ${word}`
  expect keywords.generate(commented, Syntax { ..basic, comment: `-- ${word}` })
    .contains("return 1 -- GET\n")
}

fn with_comments(word: Str, syntax: Syntax) -> Text {
  keywords.generate_longest(Lookup { ..token_lookup([Keyword(word, "X")]), comments: true }, syntax)
}

const dashed = Syntax { ..basic_longest, comment: `-- ${word}` }

test "a comment goes at the end of each line that has the result, even the last line" {
  twice = Syntax {
    ..dashed,
    file: `${functions}`,
    longest_function: `${body}`,
    longest_answer: "log $\{value}\nsize $\{length}\nreturn $\{value}, $\{value};",
  }

  expect with_comments("a", twice).ends_with("\nlog X -- a\nsize 1\nreturn X, X; -- a")
}

test "a comment that has a closing mark can't be closed or opened again by a word" {
  (word, comment) = each(
    ("*", "/* * */"),
    ("a*/b", `/* a*\x2fb */`),
    ("/*", `/* /\x2a */`),
    (`\`, `/* \ */`),
    ("", "/*  */"),
  )
  expect with_comments(word, Syntax { ..dashed, comment: `/* ${word} */` }).contains(" {comment}\n")
}

test "a syntax can say what breaks its comments, and otherwise gets C's rule" {
  expect with_comments(`--\u\`, dashed).contains(`-- --\u\x5c` + "\n")
  java = Syntax { ..dashed, comment: each(`// ${word}`, `/* ${word} */`), comment_breakers: [`\u`] }
  expect with_comments(`\u\`, java).contains(` \\x75\`)
}

// What follows the mark in each word's comment. It has to be the same everywhere, in both kinds of
// lookup, whole or divided.
fn comments_for(syntax: Syntax, words: [Text], ignore_case: Bool = false) -> List<Text> {
  listed = words.map(word => Keyword(word, result_of(word, words)))
  lookup = lookup_of(listed, ignore_case, comments: true)
  source = default_and_tightest
    .flat_map(limits => both_kinds.map(kind => kind.generate(lookup, syntax, limits)))
    .join("")

  lines = source.lines().filter(line => line.contains("RESULT_"))
  mark = syntax.comment.cut(' ').0
  words.map(word => {
    result = result_of(word, words)
    places = lines.filter(line => line.contains(result))
    comments = places.map(line => line.cut_text(" {mark}").1 else panic("a result has a comment"))
    expect places.size >= 4 and comments.all(comment => comment == comments[0])
    "{comments[0].trim_prefix(" ")}"
  })
}

fn result_of(word: Str, words: [Text]) -> Text {
  "RESULT_{words.find_where(each => each == word) else panic("it's listed")}_"
}

fn with_breakers(target: Syntax, breakers: [Text]) -> Syntax {
  Syntax { ..target, comment_breakers: breakers }
}

test "a caller's breakers add to C's" {
  words: List<Text> = [`\`, "]", "TODO"]
  expect comments_for(with_breakers(targets.c, ["TODO"]), words) == [`\x5c`, "]", `TOD\x4f`]
  expect comments_for(with_breakers(targets.c, []), words) == [`\x5c`, "]", "TODO"]
}

test "only Go escapes +build, whatever breakers the caller adds" {
  words: List<Text> = ["+build", "+build linux", "go:build", "a+build+builds"]
  for syntax in [targets.go, with_breakers(targets.go, ["TODO"])] {
    expect comments_for(syntax, words)
      == [`+buil\x64`, `+buil\x64 linux`, "go:build", `a+buil\x64+buil\x64s`]
  }

  for target in [targets.c, targets.rust, targets.python] {
    expect comments_for(target, words) == words
  }
}

test "a line feed as a breaker escapes nothing more" {
  expect comments_for(with_breakers(targets.go, ["\n"]), ["GET", "<", "a\nb"])
    == ["GET", "<", `a\x0ab`]
}

test "a final blank is escaped only if there's a breaker for it, or C would join the lines" {
  words: List<Text> = ["is", "is ", "is\t", "is not"]
  expect comments_for(with_breakers(targets.go, [" \n", "\t\n"]), words)
    == ["is", `is\x20`, `is\x09`, "is not"]
  expect comments_for(targets.go, words) == words
  expect comments_for(targets.c, [`\ `]) == [`\\x20`]
}

test "only C's two breakers look past final blanks, even when they're given to Go" {
  syntax = with_breakers(targets.go, [";\n", "\\\n"])
  expect comments_for(syntax, ["a;", "a;b", "a; ", `\ `]) == [`a\x3b`, "a;b", "a; ", `\\x20`]
}

test "a comment with a closing mark keeps every breaker but those for the end of the line" {
  syntax = Syntax { ..targets.go, comment: `/* ${word} */`, comment_breakers: [";\n", "TODO"] }
  expect comments_for(syntax, ["a;", "TODO", "+build", "*/"])
    == ["a; */", `TOD\x4f */`, `+buil\x64 */`, `*\x2f */`]
}

test "a breaker is looked for in the word as it's shown, and may end in a character of any size" {
  syntax = with_breakers(targets.go, ["TODO", "≤"])
  expect comments_for(syntax, ["TODO", "+BUILD", "a≤b"], ignore_case: true)
    == ["todo", `+buil\x64`, `a\xe2\x89\xa4b`]
}

test "a syntax that starts from C keeps C's breakers unless it replaces both lists" {
  cleared = Syntax { ..targets.c, target_breakers: [] }
  expect comments_for(cleared, [`\`, "??/"]) == [`\x5c`, `??\x2f`]
  expect comments_for(with_breakers(cleared, []), [`\`, "??/"]) == [`\`, "??/"]
}

test "a comment's marks are breakers as they're written, with no placeholder filled in" {
  syntax = Syntax { ..targets.go, comment: `/* ${word} ${fresh}/` }
  expect comments_for(syntax, [`${fresh}/`, "kw/"]) == [`${fresh}\x2f kw/`, "kw/ kw/"]
}

// Words and breakers are drawn from these, so that they often meet. None has an x, so every escape
// begins with just `\x`.
table Part  | text: Str {
  backslash | `\`
  trigraph  | "??/"
  letter    | "a"
  semicolon | ";"
  space     | " "
  tab       | "\t"
  line_feed | "\n"
}

type Parts = List<Part> where it.size <= 3
type Few = List<Parts> where it.size <= 8

fn texts_of(drawn: [Parts]) -> List<Text> {
  drawn.map(parts => parts.map(part => part.text).join(""))
}

// The positions in a word of the bytes that are escaped in its comment.
fn escaped_in(comment: Str) -> Set<Int> {
  var positions = Set<Int>(), rest = comment, position = 0
  while not rest.is_empty() {
    if rest.starts_with(`\x`) { positions.add(position) }
    rest = rest[if rest.starts_with(`\x`) { 4 } else { 1 }..]
    position += 1
  }

  positions
}

// The positions in a word of each breaker's last byte, by README.md's rules.
fn ends_of(breakers: [Text], word: Str) -> Set<Int> {
  var positions = Set<Int>()
  for breaker in breakers {
    text = breaker.trim_suffix("\n")
    for start in 0..word.size {
      end = start + text.size
      is_in_place = text == breaker or end == word.size
      if text != "" and word[start..].starts_with(text) and is_in_place { positions.add(end - 1) }
    }

    // C's two count with blanks after them too.
    if breaker is "\\\n" | "??/\n" and word.trim_end().ends_with(text) {
      positions.add(word.size - 1)
    }
  }

  positions
}

fn check_breakers(words: [Text], breakers: [Text]) {
  for target in Target.all {
    alone = comments_for(target.syntax, words)
    for index, comment in comments_for(with_breakers(target.syntax, breakers), words) {
      expect escaped_in(comment) == escaped_in(alone[index]).union(ends_of(breakers, words[index]))
    }
  }
}

test "breakers escape their own last bytes, and otherwise just what the target does" (
  words: Few,
  breakers: Few,
) {
  check_breakers(texts_of(words), texts_of(breakers))
}

test "each short breaker escapes just its own last byte, in each short word" {
  parts = Part.all.map(part => "{part.text}") + [""]
  texts = parts.flat_map(first => parts.map(second => first + second))
  check_breakers(texts, [texts[each(0..texts.size)] + each("", "\n")])
}
