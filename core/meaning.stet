// What the generated code does and how large it is, for the claims. None of this is compiled.
import ./steps { Case, Pattern, Program, Step, Subject, Test }

// A fault is a read past the end of the input, or a call of a helper that isn't there.
pub spec type Outcome = answer(Text) | default | fault

// One call of the generated function: its input, and what each helper returns for that input.
pub spec data Run { input: List<u8>, returns: List<Outcome> }

pub spec fn accepts(pattern: Pattern, value: Int) -> Bool {
  match pattern {
    :exactly(expected) => value == expected
    :either_case(letter) => value == letter or value == letter - 32
  }
}

pub spec fn can_read(subject: Subject, input: [u8]) -> Bool {
  match subject {
    :length => true
    :byte(position) => position < input.size
  }
}

pub spec fn selects(label: Pattern, subject: Subject, input: [u8]) -> Bool {
  match subject {
    :length => accepts(label, input.size)
    :byte(position) => position < input.size and accepts(label, input[position])
  }
}

pub spec fn passes(test: Test, input: [u8]) -> Bool {
  test.position < input.size and accepts(test.expected, input[test.position])
}

pub spec fn outcome(step: Step, run: Run) -> Outcome {
  match step {
    :found(result) => :answer(result)
    :missing => :default
    :call(index) => if index < run.returns.size { run.returns[index] } else { :fault }
    :check(tests, next) => match tests.find_where(test => not passes(test, run.input)) {
      some(at) => if tests[at].position < run.input.size { :default } else { :fault }
      none => outcome(next, run)
    }
    :switch(subject, cases, otherwise) => {
      if not can_read(subject, run.input) { return :fault }
      match cases.find_where(case => selects(case.label, subject, run.input)) {
        some(at) => outcome(cases[at].body, run)
        none => outcome(otherwise, run)
      }
    }
  }
}
