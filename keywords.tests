import ./core/samples { named }
import ./targets
import ./test/shared/fixtures { Target, both_kinds, default_and_tightest, lookup_of, numbered }
import ./tests/basic_syntax { basic, basic_longest, token_lookup }

test "a lookup is written in the caller's syntax" {
  lookup = token_lookup(
    [Keyword("in", "IN"), Keyword("i2", "I2"), Keyword("-", "MINUS")],
    ignore_case: true,
  )
  expect generate(lookup, basic, Limits { max_nesting: 2, max_comparisons: 3 }) == """
    module find
      local function find1(s): Token
        if s[0+1] not in 'i''I' then return other
        if s[1+1] = '2'
          return I2
        if s[1+1] in 'n''N'
          return IN
        return other
      end

      function find(s): Token
        if #s = 1
          if s[0+1] <> '-' then return other
          return MINUS
        if #s = 2
          return find1(s)
        return other
      end
    end

    """
}

test "an empty list gives a function that returns the default" {
  expect generate(token_lookup([]), basic)
    == "module find\n  function find(s): Token\n    return other\n  end\nend\n"
}

test "a byte that might need an escape is written as a number" {
  source = generate(token_lookup([Keyword("'\"\\`\n ~é", "X")]), basic)
  expect source.contains("if s[0+1] <> 39 or s[1+1] <> 34 or s[2+1] <> 92 or s[3+1] <> 96 then")
  expect source.contains("if s[4+1] <> 10 or s[5+1] <> ' ' or s[6+1] <> '~' or s[7+1] <> 195 then")
  expect source.contains("if s[8+1] <> 169 then")
}

test "a length is never written as a character" {
  expect generate(token_lookup([Keyword("x".repeat(65), "X")]), basic).contains("if #s = 65\n")
}

test "results and the default come out as they were written" (result: Text, default: Text) {
  awkward = "{result} $\{value} $$\{\n  second line"
  source = generate(Lookup { ..token_lookup([Keyword("a", awkward)]), default }, basic)
  expect source.contains("return {awkward}\n") and source.contains("return {default}\n")
}

test "every target writes results and the default as they were written, even in a helper" (
  result: Text,
  default: Text,
) {
  awkward = "{result} $\{value} $$\{\n  second line"
  lookup = Lookup { ..token_lookup([Keyword("ab", awkward)]), default: "<{default}>" }
  for target in Target.all {
    source = generate(lookup, target.syntax, Limits { max_comparisons: 1 })

    // The default follows a wrong length, and each wrong byte.
    expect source.contains("return {awkward}") and source.count("return <{default}>") >= 3
  }
}

test "a syntax gets a name that's nowhere in the lookup's code, in any case" {
  (result, fresh) = each(("IF", "kw"), ("KW_IF", "kw0"), ("kw0 + Kw00", "kw000"), ("kw1", "kw0"))
  source = generate(token_lookup([Keyword("a", result)]), Syntax { ..basic, length: `#${fresh}` })
  expect source.contains("if #{fresh} = 1\n")
}

test "a conflict's message points to both keywords" {
  expect "{Conflict { first: 2, second: 7 }}"
    == "the keywords at indexes 2 and 7 count as equal, but their results differ"
}

test "a conflict or a bad template is refused" {
  clashing = token_lookup(
    [Keyword("Host", "1"), Keyword("Date", "2"), Keyword("HOST", "3")],
    ignore_case: true,
  )
  expect generate(clashing, basic) fails Conflict { first: 0, second: 2 }
  expect generate(token_lookup(named(["a"])), Syntax { ..basic, byte: "s[0]" }) fails BadTemplate {
    field: "byte",
    problem: :lacks("position"),
  }
}

test "a syntax that never looks at the subject, or at a letter, is refused" {
  lookup = token_lookup(named(["a"]))
  expect generate(lookup, Syntax { ..basic, case: `case ${value}: ${body}` }) fails BadTemplate {
    field: "case",
    problem: :lacks("subject"),
  }

  expect generate(lookup, Syntax {
    ..basic,
    letter_case: `case ${lower}: ${body}`,
  }) fails BadTemplate { field: "letter_case", problem: :lacks("subject") }

  expect generate(lookup, Syntax { ..basic, letter_differs: `${subject} <> 0` }) fails BadTemplate {
    field: "letter_differs",
    problem: :lacks("lower"),
  }

  folding = Syntax { ..basic, letter_differs: `upper(${subject}) <> ${upper}` }
  expect generate(Lookup { ..lookup, ignore_case: true }, folding).contains("upper(s[0+1]) <> 'A'")
}

test "a longest match is written in the caller's syntax" {
  lookup = token_lookup([Keyword("...", "DOTS"), Keyword(".", "DOT")])
  expect generate_longest(lookup, basic_longest, Limits { max_comparisons: 4 }) == """
    module find
      local function find1(s): Token, size
        if #s < 2 then return DOT and 1
        if s[1+1] = '.'
          if #s < 3 then return DOT and 1
          if s[2+1] <> '.' then return DOT and 1
          return DOTS and 3
        return DOT and 1
      end

      function find(s): Token, size
        if #s < 1 then return other and 0
        if s[0+1] <> '.' then return other and 0
        return both find1(s)
      end
    end

    """
}

test "word bytes are tested as ranges, and only after a word that ends in one" {
  lookup = token_lookup([Keyword("b", "B"), Keyword("+", "PLUS")])
  source = generate_longest(lookup, basic_longest, word_bytes: "cab\0")
  expect source.contains("if s[1+1] in 0..0 or s[1+1] in 'a'..'c' then return other and 0\n")
  expect source.count("..") == 2
}

test "the templates for a longest match are needed only for one" {
  lookup = token_lookup(named(["a"]))
  expect generate_longest(lookup, basic) fails BadTemplate {
    field: "longest_function",
    problem: :lacks("body"),
  }

  expect generate(lookup, basic_longest) == generate(lookup, basic)
  expect generate(lookup, Syntax { ..basic, shorter: `${` }) == generate(lookup, basic)
}

test "a longest match is refused for a conflict, which a word's start isn't" {
  listed = [Keyword("order", "1"), Keyword("order by", "2"), Keyword("[", "3")]
  _ = generate_longest(token_lookup(listed, ignore_case: true), basic_longest)

  clashing = token_lookup(listed + [Keyword("ORDER", "4")], ignore_case: true)
  expect generate_longest(clashing, basic_longest) fails Conflict { first: 0, second: 3 }
  _ = generate_longest(Lookup { ..clashing, ignore_case: false }, basic_longest)
}

test "of several conflicts, each kind of lookup points to its own" {
  lookup = lookup_of(numbered(["ab", "c", "c", "ab"]))
  for limits in default_and_tightest {
    expect generate(lookup, targets.c, limits) fails Conflict { first: 0, second: 3 }
    expect generate_longest(lookup, targets.c, limits) fails Conflict { first: 1, second: 2 }
  }
}

test "a bad template is refused before a conflict, and the one for a comment after the others" {
  (kind, limits) = (each(both_kinds), each(default_and_tightest))
  plain = lookup_of(numbered(["a", "a"]))
  commented = Lookup { ..plain, comments: true }
  bad_byte = Syntax { ..targets.c, byte: "s[0]" }
  bad_comment = Syntax { ..targets.c, comment: "//" }
  both_bad = Syntax { ..bad_byte, comment: "//" }

  expect kind.generate(plain, bad_byte, limits) fails BadTemplate { field: "byte", .. }
  expect kind.generate(commented, bad_comment, limits) fails BadTemplate { field: "comment", .. }
  expect kind.generate(plain, bad_comment, limits) fails Conflict { first: 0, second: 1 }
  expect kind.generate(commented, both_bad, limits) fails BadTemplate { field: "byte", .. }
}
