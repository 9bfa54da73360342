// Holds the package to the figures and the example that README.md gives.
import keywords { Keyword, Limits, Lookup }
import ../targets

const readme: Str = embed "../README.md"

fn lookup_of(words: [Text]) -> Lookup {
  listed = words.map(word => Keyword(word, "1"))
  Lookup { name: "find", result_type: "int", keywords: listed, default: "0" }
}

// Whether these words get a helper when the caller gives no limits.
fn is_divided(words: [Text]) -> Bool {
  keywords.generate(lookup_of(words), targets.c).contains("find_part1")
}

test "the default limits are the README's" {
  expect Limits {} == Limits { max_nesting: 16, max_comparisons: 1000 }
  expect readme.contains("`{Limits {}}` are the defaults")
}

// A word takes one comparison for its length, and one for each byte.
test "by default, a function may have 1000 comparisons and no more" {
  expect not is_divided(["x".repeat(999)])
  expect is_divided(["x".repeat(1000)])
}

// Each switch can tell only one of these from the rest. So there's a switch on the length, one for
// each word but the last, and then an `if`.
fn words_nesting(levels: Size) -> List<Text> {
  count = levels - 1
  List.filled_by(count, odd => "{"x".repeat(odd)}y{"x".repeat(count - odd - 1)}")
}

test "by default, a function may be 16 levels deep and no more" {
  expect not is_divided(words_nesting(16))
  expect is_divided(words_nesting(17))
}

test "the README's example prints what it shows" {
  lookup = Lookup {
    name: "method_of",
    result_type: "int",
    keywords: [Keyword("GET", "1"), Keyword("PUT", "2"), Keyword("POST", "3")],
    default: "0",
  }

  expect readme.contains("```c\n{keywords.generate(lookup, targets.c)}```\n")
}
