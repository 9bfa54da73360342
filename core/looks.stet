// How often the generated code looks at one byte, and how far it reads, for the claims. None of
// this is compiled.
import ./meaning { selects, subject_of }
import ./steps { Program, Step, Subject, Test }

// One call of the generated function, the position that's being watched, and how often each helper
// looks at it.
pub spec data Watch { input: List<u8>, position: Int, by_helpers: List<Int> }

pub spec fn is_watched(subject: Subject, watch: Watch) -> Bool {
  subject is :byte(position) and position == watch.position
}

// A test for a word byte isn't a look.
pub spec fn looks_at(test: Test, watch: Watch) -> Bool {
  test is :byte_is(position, _) and position == watch.position
}

// A switch looks at its subject once. A failed test counts as if the code had gone on past it, so
// this may be too high, but is never too low.
pub spec fn looks(step: Step, watch: Watch) -> Int {
  match step {
    :answer(_) | :missing => 0
    :call(index) => if index < watch.by_helpers.size { watch.by_helpers[index] } else { 0 }
    :check(tests, _, next) => tests.count(test => looks_at(test, watch)) + looks(next, watch)
    :switch(subject, cases, otherwise) => {
      here = if is_watched(subject, watch) { 1 } else { 0 }
      match cases.find_where(case => selects(case.label, subject, watch.input)) {
        some(at) => here + looks(cases[at].body, watch)
        none => here + looks(otherwise, watch)
      }
    }
  }
}

// Works out how often each helper looks, from the first to the last.
pub spec fn watch_on(helpers: [Step], input: [u8], position: Int) -> Watch {
  claim result.input == input and result.position == position
  claim result.by_helpers.size == helpers.size

  last = helpers.last() else return Watch { input, position, by_helpers: [] }
  earlier = watch_on(helpers[..helpers.size - 1], input, position)
  Watch { input, position, by_helpers: earlier.by_helpers + [looks(last, earlier)] }
}

// Whether no call of the generated function looks at any byte twice, even by way of its helpers.
pub spec fn looks_only_once(program: Program) -> Bool {
  every input: List<u8> {
    every position in 0..input.size {
      looks(program.entry, watch_on(program.helpers, input, position)) <= 1
    }
  }
}

// Whether no switch on a byte has more than that many cases.
pub spec fn switches_within(step: Step, width: Int) -> Bool {
  match step {
    :answer(_) | :missing | :call(_) => true
    :check(_, _, next) => switches_within(next, width)
    :switch(subject, cases, otherwise) => (subject is :length or cases.size <= width)
      and switches_within(otherwise, width)
      and every case in cases { switches_within(case.body, width) }
  }
}

pub proof fn more_width(step: Step, narrow: Int, wide: Int) {
  about switches_within(step, narrow), switches_within(step, wide)
  claim if switches_within(step, narrow) and narrow <= wide { switches_within(step, wide) }
}

// Whether the step has no switch or test, of any kind, on a byte beyond the first `count`.
pub spec fn reads_within(step: Step, count: Int) -> Bool {
  match step {
    :answer(_) | :missing | :call(_) => true
    :check(tests, _, next) => reads_within(next, count)
      and every test in tests { is_within(subject_of(test), count) }
    :switch(subject, cases, otherwise) => is_within(subject, count)
      and reads_within(otherwise, count)
      and every case in cases { reads_within(case.body, count) }
  }
}

pub spec fn is_within(subject: Subject, count: Int) -> Bool {
  if subject is :byte(position) { position < count } else { true }
}

pub spec fn program_reads_within(program: Program, count: Int) -> Bool {
  reads_within(program.entry, count)
    and every helper in program.helpers { reads_within(helper, count) }
}

pub proof fn more_bytes(step: Step, fewer: Int, more: Int) {
  about reads_within(step, fewer), reads_within(step, more)
  claim if reads_within(step, fewer) and fewer <= more { reads_within(step, more) }
}
