// Reads the comments in the text that a caller gets, in each target.
import keywords { Keyword, Limits, Lookup }
import ../core/samples { Families, SmallLimit, Word, spell, words_of }
import ../test/shared/fixtures { Target, default_and_tightest, lookup_of, tightest }

fn commented_lookup(listed: [(Str, Str)], ignore_case: Bool = false) -> Lookup {
  lookup_of(listed.map(((word, result)) => Keyword(word, result)), ignore_case, comments: true)
}

// A line's code, and what follows the mark of its comment.
fn Target.split(self, line: Str) -> (Str, Str?) { line.cut_text(" {@comment_mark}") }

// The lines that have comments, sorted, and written as they would be in C.
fn Target.commented(self, source: Str) -> List<Text> {
  source.lines()
    .filter_map(line => {
      (code, comment) = @split(line)
      "{code.trim().trim_suffix(";")}; //{try comment}"
    })
    .sorted()
}

fn check_whole(lookup: Lookup, expected: [Text]) {
  for target in Target.all {
    for limits in default_and_tightest {
      expect target.commented(keywords.generate(lookup, target.syntax, limits)) == expected
    }
  }
}

test "each word gets one comment in a lookup of the whole input, and none unless it's asked for" {
  lookup = commented_lookup([("GET", "1"), ("PUT", "2"), ("POST", "3")])
  check_whole(lookup, ["return 1; // GET", "return 2; // PUT", "return 3; // POST"])
  check_whole(Lookup { ..lookup, comments: false }, [])
}

test "if case is ignored, a word is shown once, with A to Z in lower case" {
  listed = [("Content-Type", "1"), ("CONTENT-TYPE", "1"), ("Host", "2")]
  check_whole(commented_lookup(listed, true), ["return 1; // content-type", "return 2; // host"])
  check_whole(commented_lookup([("ÉZ@[", "1")], true), ["return 1; // Éz@["])
}

test "words that share a result each have their own comment, and the default has none" {
  lookup = commented_lookup([("true", "1"), ("yes", "1"), ("no", "0")])
  check_whole(lookup, ["return 0; // no", "return 1; // true", "return 1; // yes"])
}

test "a word is shown in UTF-8, and the empty word's comment is the mark alone" {
  check_whole(commented_lookup([("≤", "1"), ("", "2")]), ["return 1; // ≤", "return 2; //"])
}

// Python writes bytes as numbers too, but never in these places.
fn has_result(line: Str, result: Str) -> Bool {
  ["return {result}", "(|| {result},", "_result = {result}"].any(code => line.contains(code))
}

test "each place that has a longest match's result names its word" {
  listed = [("<", "101"), ("<<", "102"), ("<<=", "103"), ("is", "104"), ("is not", "105")]
  limits = each(Limits {}, tightest)
  for target in Target.all {
    letters = "abcdefghijklmnopqrstuvwxyz"
    source = keywords.generate_longest(commented_lookup(listed), target.syntax, limits, letters)
    for line in source.lines() {
      word = listed.first_where(((_, result)) => has_result(line, result)).map(pair => " {pair.0}")
      expect target.split(line).1.map(comment => "{comment}") == word
    }

    expect listed.all(((_, result)) => has_result(source, result))
  }
}

test "a result that has several lines gets its comment on the last" {
  lookup = commented_lookup([("a", "f(\"one\ntwo\")"), ("ab", "2")])
  for target in Target.all {
    source =
      keywords.generate(lookup, target.syntax) + keywords.generate_longest(lookup, target.syntax)
    for line in source.lines() {
      if line.contains("one") { expect line.ends_with("f(\"one") }
      if line.contains("two") { expect line.ends_with(" {target.comment_mark} a") }
    }
  }
}

test "only C has to escape a backslash at the end of a word" {
  lookup = commented_lookup([(`\`, "1"), ("??/", "2")])
  for target in Target.all {
    expect target.commented(keywords.generate(lookup, target.syntax))
      == if target is :c {
        [`return 1; // \x5c`, `return 2; // ??\x2f`]
      } else {
        [`return 1; // \`, "return 2; // ??/"]
      }
  }
}

test "a word that's escaped isn't taken for another, even if case is ignored" {
  lookup = commented_lookup([("\n", "1"), (`\n`, "2"), (`\X0A`, "3")], true)
  check_whole(lookup, [`return 1; // \xx0a`, `return 2; // \n`, `return 3; // \x0a`])
}

// The drawn bytes that aren't printable can't make a character.
fn escaped(word: [u8]) -> Text {
  word.map(byte => if byte is ' '..='~' { "{Char(byte)}" } else { `\x` + byte.hex(2) }).join("")
}

// Each result is its word between $s, so a line says which comment it has to have.
fn Target.check(self, commented: Str, plain: Str) {
  expect commented.lines().map(line => @split(line).0) == plain.lines()
  for line in commented.lines() {
    (code, comment) = @split(line)
    expected = code.split('$').get(1).map(word => if word == "" { "" } else { " {word}" })
    expect comment.map(text => "{text}") == expected
  }
}

test "every result has its own word's comment, and nothing else in the text changes" (
  families: Families,
  word_bytes: Word,
  ignore_case: Bool,
  max_nesting: SmallLimit,
  max_comparisons: SmallLimit,
) {
  listed = words_of(families).map(word => {
    key = if ignore_case { spell(word).lower_ascii() } else { spell(word) }
    Keyword(spell(word), "${escaped(key)}$")
  })

  plain = lookup_of(listed, ignore_case)
  commented = Lookup { ..plain, comments: true }
  limits = Limits { max_nesting, max_comparisons }
  for target in Target.all {
    syntax = target.syntax
    target.check(
      keywords.generate(commented, syntax, limits),
      keywords.generate(plain, syntax, limits),
    )
    target.check(
      keywords.generate_longest(commented, syntax, limits, spell(word_bytes)),
      keywords.generate_longest(plain, syntax, limits, spell(word_bytes)),
    )
  }
}
