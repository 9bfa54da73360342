// Runs the text that a caller gets, in a made-up language that takes a few lines to interpret. That
// way it can be tried on drawn lists, and watched as it reads its input.
import keywords { Keyword, Limits, Syntax }
import ../core/samples {
  CrowdedWord, Families, SmallLimit, Word, answer_of, near_misses, near_starts, plain_longest,
  plain_lookup, spell, vocabulary, words_of,
}
import ../targets
import ../test/shared/fixtures { Target, lookup_of }

// A condition is like `@2:97,65`, which is true unless the byte at 2 is one of those. Its "or"
// works out every condition, as some languages' does.
const toy = Syntax {
  function: "function main\n $\{body}",
  helper: "function $\{number}\n $\{body}",
  call: `call ${number}`,
  answer: `return ${value}`,
  length: "length",
  byte: `@${position}`,
  switch: "switch $\{subject}\n $\{cases}",
  case: "case $\{value}\n $\{body}",
  letter_case: "case $\{lower},$\{upper}\n $\{body}",
  guard: "if $\{condition}\n $\{body}",
  differs: `${subject}:${value}`,
  letter_differs: `${subject}:${lower},${upper}`,
  either: "|",
  longest_function: "function main\n $\{body}",
  longest_helper: "function $\{number}\n $\{body}",
  longest_call: `call ${number}`,
  longest_answer: `return ${value} ${length}`,
  shorter: `${subject}<${value}`,
  between: `${subject}=${low}-${high}`,
}

// One call of a lookup, which counts how often it has looked at each byte. A test for a word byte
// isn't a look, but does count toward how far it has read.
type Call { lines: [Str], input: [u8], looks: List<Int>, read_up_to: Int = 0 }

fn Call.new(lines: [Str], input: [u8]) -> Call {
  Call { lines, input, looks: List.filled(input.size, 0) }
}

fn Call.run(edit self, function: Str) -> Text {
  start = @lines.find("function {function}") else panic("there's no such function")
  var value = 0, skipped_indent: Int? = none
  for index in start + 1..@lines.size {
    line = @lines[index]
    indent = line.skip(0, " ")
    if skipped_indent is some(outer) and indent > outer { continue }

    var goes_in = true
    match line.words().list() {
      ["switch", subject] => value = @read(subject)
      ["case", values] => goes_in = is_among(value, values)
      ["if", conditions] => goes_in = @any_holds(conditions)
      ["return", "call", helper] => return @run(helper)
      ["return", result] => return result
      ["return", result, length] => return answer_of(result, number(length))
      else => break
    }

    skipped_indent = if goes_in { none } else { indent }
  }

  panic("the function didn't return")
}

fn Call.any_holds(edit self, conditions: Str) -> Bool {
  var any_held = false
  for condition in conditions.split('|') {
    if @holds(condition) { any_held = true }
  }

  any_held
}

fn Call.holds(edit self, condition: Str) -> Bool {
  if condition.cut('<') is (subject, some(length)) { return @read(subject) < number(length) }
  if condition.split_in(ascii_set("=-")).list() is [subject, low, high] {
    position = @note_read(subject)
    return number(low) <= @input[position] <= number(high)
  }

  (subject, some(values)) = condition.cut(':') else panic("that's no condition")
  not is_among(@read(subject), values)
}

fn number(digits: Str) -> Size { digits.to_int() else panic("that's no number") }

// A read past the end of the input panics.
fn Call.read(edit self, subject: Str) -> Int {
  if subject == "length" { return @input.size }
  position = @note_read(subject)
  @looks[position] += 1
  @input[position]
}

// Returns the position of a byte that's about to be read.
fn Call.note_read(edit self, subject: Str) -> Int {
  position = subject.strip_prefix("@")?.to_int() else panic("that's no subject")
  @read_up_to = max(@read_up_to, position + 1)
  position
}

fn is_among(value: Int, values: Str) -> Bool { values.split(',').has("{value}") }

// No switch on this position can have more cases than this.
fn different_bytes(listed: [Keyword], position: Size) -> Int {
  Set.of(listed.filter_map(keyword => keyword.word.get(position))).size
}

test "the text agrees with a search of the list, and reads a byte again only in a divided switch" (
  words: List<Word>,
  crowded: List<CrowdedWord>,
  ignore_case: Bool,
  max_nesting: SmallLimit,
  max_comparisons: SmallLimit,
) {
  listed = vocabulary(words + crowded.map(word => word.symbols()), ignore_case)
  limits = Limits { max_nesting, max_comparisons }
  source = keywords.generate(lookup_of(listed, ignore_case, default: "other"), toy, limits)
  lines = source.lines()
  for input in near_misses(listed) {
    var call = Call(lines, input)
    expected = plain_lookup(listed, input, ignore_case) else "other"
    expect call.run("main") == expected
    for position, looks in call.looks {
      expect looks <= 1 or different_bytes(listed, position) > max_comparisons
    }
  }
}

test "a longest match's text agrees with a search, and reads at most one byte beyond the longest word" (
  families: Families,
  word_bytes: Word,
  ignore_case: Bool,
  max_nesting: SmallLimit,
  max_comparisons: SmallLimit,
) {
  listed = vocabulary(words_of(families), ignore_case)
  limits = Limits { max_nesting, max_comparisons }
  source = keywords.generate_longest(
    lookup_of(listed, ignore_case, default: "other"),
    toy,
    limits,
    spell(word_bytes),
  )
  lines = source.lines()
  for input in near_starts(listed) {
    longer = input + "aZ".bytes
    var call = Call(lines, longer)
    expect call.run("main") == expected_longest(listed, longer, ignore_case, word_bytes)
    for position, looks in call.looks {
      expect looks <= 1 or different_bytes(listed, position) > max_comparisons
    }

    expect call.read_up_to == 0 or listed.any(keyword => call.read_up_to <= keyword.word.size + 1)

    var cut_short = Call(lines, input)
    expect cut_short.run("main") == expected_longest(listed, input, ignore_case, word_bytes)
  }
}

fn expected_longest(listed: [Keyword], input: [u8], ignore_case: Bool, word_bytes: Word) -> Text {
  keyword =
    plain_longest(listed, input, ignore_case, spell(word_bytes)) else return answer_of("other", 0)
  answer_of(keyword.result, keyword.word.size)
}

test "a switch on every byte reads it once, until it's divided" {
  lookup = lookup_of(List.filled_by(256, byte => Keyword([u8(byte)], "{byte}")), default: "other")
  (max_comparisons, looks) = each((1000, 1), (256, 1), (255, 2), (1, 256))
  source = keywords.generate(lookup, toy, Limits { max_comparisons })
  lines = source.lines()
  var call = Call(lines, [255])
  expect call.run("main") == "255" and call.looks == [looks]
}

// A template that named its subject twice, or a case that named it at all, would read it again.
test "each target reads its input in as many places as the made-up language does" (
  words: List<Word>,
  ignore_case: Bool,
  max_comparisons: SmallLimit,
) {
  lookup = lookup_of(vocabulary(words, ignore_case), ignore_case)
  reads = keywords.generate(lookup, toy, Limits { max_comparisons }).count("@")
  for target in Target.all {
    expect keywords.generate(lookup, target.syntax, Limits { max_comparisons }).count("kw[")
      == reads
  }
}

test "each target's longest match reads its input in as many places as the made-up language's" (
  families: Families,
  word_bytes: Word,
  ignore_case: Bool,
  max_comparisons: SmallLimit,
) {
  lookup = lookup_of(vocabulary(words_of(families), ignore_case), ignore_case)
  reads =
    keywords.generate_longest(lookup, toy, Limits { max_comparisons }, spell(word_bytes)).count("@")
  for target in Target.all {
    // Python first cuts out the part of the text that's within reach.
    source = keywords.generate_longest(
      lookup,
      target.syntax,
      Limits { max_comparisons },
      spell(word_bytes),
    )
    expect source.count("kw[") - source.count("kw[kw_start:") == reads
  }
}

// A helper that did it again would give the same answers, so no run of the code would show it.
test "only Python's own function tests for a str and encodes it" (
  words: List<Word>,
  max_comparisons: SmallLimit,
) {
  lookup = lookup_of(vocabulary(words, false))
  source = keywords.generate(lookup, targets.python, Limits { max_comparisons })
  (_, some(entry)) = source.cut_text("def find(") else panic("every lookup has its function")
  for step in ["__instancecheck__(", ".encode("] {
    expect source.count(step) == 1 and entry.contains(step)
  }
}
