import ./samples {
  SmallLimit, Word, ascii_answer, interpret, interpret_longest, named, near_misses, plain_lookup,
  vocabulary,
}
import ./tree

// Lists how deep each of a step's comparisons is.
fn comparison_depths(step: Step, depth: Int = 1) -> List<Int> {
  match step {
    :answer(_) | :missing | :call(_) => []
    :check(tests, _, next) => tests.map(_ => depth) + comparison_depths(next, depth)
    :switch(_, cases, otherwise) => {
      inner = cases.flat_map(case => comparison_depths(case.body, depth + 1))
      cases.map(_ => depth) + inner + comparison_depths(otherwise, depth)
    }
  }
}

test "every function fits the limits, and no answer changes" (
  words: List<Word>,
  ignore_case: Bool,
  max_nesting: SmallLimit,
  max_comparisons: SmallLimit,
) {
  keywords = vocabulary(words, ignore_case)
  program = divide(tree.build(keywords, ignore_case), Limits { max_nesting, max_comparisons })
  for function in program.helpers + [program.entry] {
    depths = comparison_depths(function)
    expect depths.size <= max_comparisons and depths.all(depth => depth <= max_nesting)
  }

  expect program.helpers.all(helper => not comparison_depths(helper).is_empty())
  for input in near_misses(keywords) {
    expect interpret(program.entry, input, program.helpers)
      == plain_lookup(keywords, input, ignore_case)
  }
}

test "a function is divided only once it's over a limit" (first: Word, others: List<Word>) {
  whole = tree.build(vocabulary([first] + others, false), false)
  depths = comparison_depths(whole)
  exact = Limits {
    max_nesting: depths.max() else panic("there's a word"),
    max_comparisons: depths.size,
  }

  expect divide(whole, exact) == Program { helpers: [], entry: whole }
  if Limit.of(exact.max_nesting - 1) is some(max_nesting) {
    expect divide(whole, Limits { ..exact, max_nesting }).helpers.size > 0
  }

  if Limit.of(exact.max_comparisons - 1) is some(max_comparisons) {
    expect divide(whole, Limits { ..exact, max_comparisons }).helpers.size > 0
  }
}

test "the largest case is the one that moves to a helper" {
  whole = tree.build(named(["a", "while", "for"]), false)
  program = divide(whole, Limits { max_comparisons: 8 })
  expect program.helpers.size == 1
    and program.helpers[0] is :check(_, none, :answer(answer))
    and answer == ascii_answer("while")
}

test "the largest limits divide nothing" {
  whole = tree.build(named(["if", "in", "else"]), false)
  limits = Limits { max_nesting: Int.max_value(), max_comparisons: Int.max_value() }
  expect divide(whole, limits) == Program { helpers: [], entry: whole }
}

test "each part of a divided check returns the same match if its test fails" {
  shorter = ascii_answer("a")
  tests: List<Test> = [:length_at_least(3), :byte_is(1, :exactly('b')), :byte_is(2, :exactly('c'))]
  whole = Step.check(tests, shorter, :answer(ascii_answer("abc")))
  program = divide(whole, Limits { max_comparisons: 1 })
  (input, answer) = each(("ab", "a 1"), ("axc", "a 1"), ("abx", "a 1"), ("abc", "abc 3"))
  expect program.helpers.size == 2
    and interpret_longest(program.entry, input, program.helpers) == answer
}
