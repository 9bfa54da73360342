// What the generated code does and how large it is, for the claims. None of this is compiled.
import ./steps { Answer, Case, Pattern, Program, Step, Subject, Test }

// A fault is a read past the end of the input, or a call of a helper that isn't there.
pub spec type Outcome = answer(Answer) | default | fault

// One call of the generated function: its input, and what each helper returns for that input.
pub spec data Run { input: List<u8>, returns: List<Outcome> }

pub spec fn accepts(pattern: Pattern, value: Int) -> Bool {
  match pattern {
    :exactly(expected) => value == expected
    :either_case(letter) => value == letter or value == letter - 32
  }
}

pub spec fn can_read(subject: Subject, input: [u8]) -> Bool {
  match subject {
    :length => true
    :byte(position) => position < input.size
  }
}

pub spec fn selects(label: Pattern, subject: Subject, input: [u8]) -> Bool {
  match subject {
    :length => accepts(label, input.size)
    :byte(position) => position < input.size and accepts(label, input[position])
  }
}

pub spec fn passes(test: Test, input: [u8]) -> Bool {
  match test {
    :byte_is(position, expected) => position < input.size and accepts(expected, input[position])
    :byte_outside(position, range) =>
      position < input.size and not (range.low <= input[position] <= range.high)
    :length_at_least(length) => input.size >= length
  }
}

pub spec fn subject_of(test: Test) -> Subject {
  match test {
    :byte_is(position, _) | :byte_outside(position, _) => :byte(position)
    :length_at_least(_) => :length
  }
}

pub spec fn answer_or_default(fallback: Answer?) -> Outcome {
  if fallback is some(answer) { :answer(answer) } else { :default }
}

pub spec fn outcome(step: Step, run: Run) -> Outcome {
  match step {
    :answer(answer) => :answer(answer)
    :missing => :default
    :call(index) => if index < run.returns.size { run.returns[index] } else { :fault }
    :check(tests, fallback, next) => match tests.find_where(test => not passes(test, run.input)) {
      some(at) => if can_read(subject_of(tests[at]), run.input) {
        answer_or_default(fallback)
      } else {
        :fault
      }
      none => outcome(next, run)
    }
    :switch(subject, cases, otherwise) => {
      if not can_read(subject, run.input) { return :fault }
      match cases.find_where(case => selects(case.label, subject, run.input)) {
        some(at) => outcome(cases[at].body, run)
        none => outcome(otherwise, run)
      }
    }
  }
}

// Works out what each helper returns, from the first to the last.
pub spec fn run_on(helpers: [Step], input: [u8]) -> Run {
  claim result.input == input and result.returns.size == helpers.size

  last = helpers.last() else return Run { input, returns: [] }
  earlier = run_on(helpers[..helpers.size - 1], input)
  Run { input, returns: earlier.returns + [outcome(last, earlier)] }
}

// What a call of the generated function comes to.
pub spec fn program_outcome(program: Program, input: [u8]) -> Outcome {
  outcome(program.entry, run_on(program.helpers, input))
}

// Whether the step calls only the first `count` helpers.
pub spec fn calls_only_first(step: Step, count: Int) -> Bool {
  match step {
    :answer(_) | :missing => true
    :call(index) => index < count
    :check(_, _, next) => calls_only_first(next, count)
    :switch(_, cases, otherwise) => calls_only_first(otherwise, count)
      and every case in cases { calls_only_first(case.body, count) }
  }
}

pub proof fn more_helpers(step: Step, fewer: Int, more: Int) {
  about calls_only_first(step, fewer), calls_only_first(step, more)
  claim if calls_only_first(step, fewer) and fewer <= more { calls_only_first(step, more) }
}

// Whether a compiler would take the step: no branch is empty, and no value matches two cases.
pub spec fn is_well_formed(step: Step) -> Bool {
  match step {
    :answer(_) | :missing | :call(_) => true
    :check(tests, _, next) => tests.size > 0 and is_well_formed(next)
    :switch(_, cases, otherwise) => cases.size > 0
      and are_distinct(cases)
      and is_well_formed(otherwise)
      and every case in cases { is_well_formed(case.body) }
  }
}

pub spec fn are_distinct(cases: [Case]) -> Bool {
  every first in 0..cases.size {
    every second in 0..cases.size {
      first == second or not overlap(cases[first].label, cases[second].label)
    }
  }
}

spec fn overlap(a: Pattern, b: Pattern) -> Bool {
  match b {
    :exactly(value) => accepts(a, value)
    :either_case(letter) => accepts(a, letter) or accepts(a, letter - 32)
  }
}

// Whether the step has at most that many branches inside one another.
pub spec fn nests_within(step: Step, levels: Int) -> Bool {
  match step {
    :answer(_) | :missing | :call(_) => levels >= 0
    :check(_, _, next) => levels >= 1 and nests_within(next, levels)
    :switch(_, cases, otherwise) => levels >= 1
      and nests_within(otherwise, levels)
      and every case in cases { nests_within(case.body, levels - 1) }
  }
}

pub proof fn more_levels(step: Step, fewer: Int, more: Int) {
  about nests_within(step, fewer), nests_within(step, more)
  claim if nests_within(step, fewer) and fewer <= more { nests_within(step, more) }
}

pub spec fn comparison_count(step: Step) -> Int {
  claim result >= 0

  match step {
    :answer(_) | :missing | :call(_) => 0
    :check(tests, _, next) => tests.size + comparison_count(next)
    :switch(_, cases, otherwise) =>
      cases.size + cases.sum(case => comparison_count(case.body)) + comparison_count(otherwise)
  }
}
