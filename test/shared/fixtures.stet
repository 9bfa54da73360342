// The targets, limits and lookups that both the tests and the scripts start from.
import keywords { Keyword, Limits, Lookup, Syntax }
import ../../targets

pub table Target | syntax: Syntax | int_type: Str | comment_mark: Str {
  c              | targets.c      | "int"         | "//"
  go             | targets.go     | "int"         | "//"
  rust           | targets.rust   | "i32"         | "//"
  python         | targets.python | "int"         | "#"
}

pub const tightest = Limits { max_nesting: 1, max_comparisons: 1 }
pub const loosest = Limits { max_nesting: Int.max_value(), max_comparisons: Int.max_value() }

// A small lookup is one function at the first of these, and divided as far as it goes at the
// second.
pub const default_and_tightest: List<Limits> = [Limits {}, tightest]

pub fn lookup_of(
  take listed: List<Keyword>,
  ignore_case: Bool = false,
  comments: Bool = false,
  default: Str = "0",
) -> Lookup {
  Lookup { name: "find", result_type: "int", keywords: listed, default, ignore_case, comments }
}

// The results count from 1.
pub fn numbered(words: [Str]) -> List<Keyword> {
  List.filled_by(words.size, index => Keyword(words[index], "{index + 1}"))
}

// A longest match has its word bytes.
pub type Kind = whole | longest(List<u8>)

pub const both_kinds: List<Kind> = [:whole, :longest([])]

pub fn Kind.generate(self, lookup: Lookup, syntax: Syntax, limits: Limits = Limits {}) -> Text {
  match self {
    :whole => keywords.generate(lookup, syntax, limits)
    :longest(word_bytes) => keywords.generate_longest(lookup, syntax, limits, word_bytes)
  }
}
