// Measures the text that a caller gets, in each target, without looking at the plan behind it.
import keywords { Keyword, Limits, Lookup }
import ../core/samples {
  CrowdedWord, Families, SmallLimit, Word, named, spell, vocabulary, words_of,
}
import ../targets
import ../test/shared/fixtures { Kind, Target, both_kinds, lookup_of, loosest }

data Measure { nesting: Int = 0, comparisons: Int = 0 }

// Drawn trees are seldom deeper than this, so a higher limit would seldom divide one.
type LowLimit = Int where 1 <= it <= 4

const blank = ascii_set(" \t")

// Returns the measure of each function in the source. Every target indents what a branch holds.
fn measure(source: Str) -> List<Measure> {
  var functions = List<Measure>(), open_branches = List<Int>()
  for line in source.lines() {
    indent = line.skip(0, blank)
    if is_uncounted(line) { continue }
    if indent == 0 and line.contains("find") { functions.push(Measure {}) }
    edit function = functions.last() else continue

    code = line[indent..]
    if code.starts_with("case ") or code.ends_with("=> \{") { function.comparisons += 1 }
    function.comparisons += code.count("!=") + code.count(" < ") + code.count(" <= ")

    // Python writes a range as `48 <= kw[2] <= 57`, which is one comparison.
    function.comparisons -= code.count(" <= kw[")
    if code.cut(' ').0 is "if" | "switch" | "match" {
      open_branches.retain(outer => outer < indent)
      open_branches.push(indent)
      function.nesting = max(function.nesting, open_branches.size)
    }
  }

  functions
}

// The text has these however it's divided: Rust's function that pairs a result with its length, and
// Python's handling of the start and its test of the input's type.
fn is_uncounted(line: Str) -> Bool {
  line.starts_with("fn find_kw_answer")
    or ["if kw_start < ", "kw.__class__", "kw.ndim", "kw.format"].any(
      subject => line.contains(subject)
    )
}

fn Measure.is_within(self, limits: Limits) -> Bool {
  @nesting <= limits.max_nesting and @comparisons <= limits.max_comparisons
}

// Each function is within the limits, and there's just one if the whole lookup is.
fn check_limits(kind: Kind, lookup: Lookup, limits: Limits) {
  for target in Target.all {
    [whole] =
      measure(kind.generate(lookup, target.syntax, loosest)) else panic("nothing is divided")
    functions = measure(kind.generate(lookup, target.syntax, limits))
    expect functions.all(function => function.is_within(limits))
    expect (functions.size == 1) == whole.is_within(limits)
  }
}

test "a function that was counted by hand gets that measure in every target" {
  // Two lengths. Then a shared T, two cases and a byte in each, or else six bytes.
  lookup = lookup_of(named(["GET", "PUT", "DELETE"]), each(false, true))
  for target in Target.all {
    expect measure(keywords.generate(lookup, target.syntax))
      == [Measure { nesting: 3, comparisons: 13 }]
  }
}

test "every function in the text is within the limits" (
  words: List<Word>,
  crowded: List<CrowdedWord>,
  ignore_case: Bool,
  max_nesting: LowLimit,
  max_comparisons: SmallLimit,
) {
  lookup =
    lookup_of(vocabulary(words + crowded.map(word => word.symbols()), ignore_case), ignore_case)
  check_limits(:whole, lookup, Limits { max_nesting, max_comparisons })

  // With both limits, the lower one would hide a fault in the other.
  check_limits(:whole, lookup, Limits { ..loosest, max_nesting })
  check_limits(:whole, lookup, Limits { ..loosest, max_comparisons })
}

test "a switch on every byte, and a long word, are within the limits" {
  words = List<List<u8>>.filled_by(256, byte => [u8(byte)]) + [List.filled(1500, u8('x'))]
  lookup = lookup_of(words.map(word => Keyword(word, "1")), each(false, true))
  check_limits(:whole, lookup, Limits { max_comparisons: each(1, 255, 256, 1000) })
}

test "a longest match that was counted by hand gets that measure in every target" {
  // A length and two bytes. Then a length, a case, and three ranges if it's not taken. In the case,
  // there's a length and the ranges again.
  lookup = lookup_of(named(["in", "int"]))
  for target in Target.all {
    source = keywords.generate_longest(lookup, target.syntax, word_bytes: "0123_ijklmnopqrst")
    expect measure(source) == [Measure { nesting: 2, comparisons: 12 }]
  }
}

test "every function in a longest match's text is within the limits" (
  families: Families,
  word_bytes: Word,
  ignore_case: Bool,
  max_nesting: LowLimit,
  max_comparisons: SmallLimit,
) {
  lookup = lookup_of(vocabulary(words_of(families), ignore_case), ignore_case)
  kind = Kind.longest(spell(word_bytes))
  check_limits(kind, lookup, Limits { max_nesting, max_comparisons })
  check_limits(kind, lookup, Limits { ..loosest, max_nesting })
  check_limits(kind, lookup, Limits { ..loosest, max_comparisons })
}

test "word bytes with as many ranges as there can be are within the limits" {
  odd_bytes = List.filled_by(128, half => u8(2 * half + 1))
  limits = Limits { max_comparisons: each(1, 127, 128, 1000) }
  check_limits(:longest(odd_bytes), lookup_of(named(["a", "aa"])), limits)
}

test "Python's test of the input's type isn't counted, however it's spelled" {
  source = each(both_kinds).generate(lookup_of([]), targets.python)
  expect measure(source) == [Measure {}] and measure(source.replace("==", "!=")) == [Measure {}]
}
