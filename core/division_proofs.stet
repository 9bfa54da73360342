// The terms and lemmas that division.stet's proofs use.
part of division

// Helpers are only ever added.
spec fn Divider.grew_from(self, before: Divider) -> Bool {
  @limits == before.limits
    and @reach == before.reach
    and before.helpers.size <= @helpers.size
    and every index, helper in before.helpers { @helpers[index] == helper }
}

// Whether the step could be the next function.
spec fn Divider.can_use(self, step: Step) -> Bool {
  fits(step, @limits)
    and calls_only_first(step, @helpers.size)
    and is_well_formed(step)
    and reads_within(step, @reach)
}

// Whether it's also shallow enough to be the body of a case.
spec fn Divider.can_nest(self, step: Step) -> Bool {
  @can_use(step) and nests_within(step, @limits.max_nesting - 1)
}

// Whether the run has what these helpers really return. It may have more helpers after them.
spec fn is_run_of(helpers: [Step], run: Run) -> Bool {
  helpers.size <= run.returns.size
    and every index, helper in helpers { run.returns[index] == outcome(helper, run) }
}

spec fn stands_for(step: Step, original: Step, run: Run) -> Bool {
  outcome(original, run) is :fault or outcome(step, run) == outcome(original, run)
}

spec fn same_cases(a: [Case], b: [Case], run: Run) -> Bool {
  a.size == b.size and every at, case in a {
    case.label == b[at].label and outcome(case.body, run) == outcome(b[at].body, run)
  }
}

// A step's outcome doesn't depend on the helpers that it doesn't call.
proof fn ignores_later_helpers(step: Step, count: Int, a: Run, b: Run) {
  require calls_only_first(step, count), a.input == b.input
  require count <= a.returns.size,
    count <= b.returns.size,
    every index in 0..count { a.returns[index] == b.returns[index] }
  claim outcome(step, a) == outcome(step, b)

  match step {
    :answer(_) | :missing | :call(_) => {}
    :check(_, _, next) => ignores_later_helpers(next, count, a, b)
    :switch(_, cases, otherwise) => {
      ignores_later_helpers(otherwise, count, a, b)
      prove every case in cases { outcome(case.body, a) == outcome(case.body, b) } by {
        ignores_later_helpers(case.body, count, a, b)
      }
    }
  }
}

proof fn runs_agree(helpers: [Step], input: [u8]) {
  require every index, helper in helpers { calls_only_first(helper, index) }
  claim is_run_of(helpers, run_on(helpers, input))

  if helpers.size > 0 {
    earlier = helpers[..helpers.size - 1]
    runs_agree(earlier, input)
    prove every index, helper in helpers {
      outcome(helper, run_on(earlier, input)) == outcome(helper, run_on(helpers, input))
    } by {
      ignores_later_helpers(helper, index, run_on(earlier, input), run_on(helpers, input))
    }
  }
}

// Whether the watch has how often these helpers really look. It may have more helpers after them.
spec fn is_watch_of(helpers: [Step], watch: Watch) -> Bool {
  helpers.size <= watch.by_helpers.size
    and every index, helper in helpers { watch.by_helpers[index] == looks(helper, watch) }
}

spec fn Divider.looks_no_more(self, step: Step, original: Step) -> Bool {
  every watch: Watch {
    if is_watch_of(@helpers, watch) { looks(step, watch) <= looks(original, watch) }
  }
}

// A step's looks don't depend on the helpers that it doesn't call.
proof fn looks_ignore_later_helpers(step: Step, count: Int, a: Watch, b: Watch) {
  require calls_only_first(step, count), a.input == b.input, a.position == b.position
  require count <= a.by_helpers.size,
    count <= b.by_helpers.size,
    every index in 0..count { a.by_helpers[index] == b.by_helpers[index] }
  claim looks(step, a) == looks(step, b)

  match step {
    :answer(_) | :missing | :call(_) => {}
    :check(_, _, next) => looks_ignore_later_helpers(next, count, a, b)
    :switch(_, cases, otherwise) => {
      looks_ignore_later_helpers(otherwise, count, a, b)
      prove every case in cases { looks(case.body, a) == looks(case.body, b) } by {
        looks_ignore_later_helpers(case.body, count, a, b)
      }
    }
  }
}

proof fn watches_agree(helpers: [Step], input: [u8], position: Int) {
  require every index, helper in helpers { calls_only_first(helper, index) }
  claim is_watch_of(helpers, watch_on(helpers, input, position))

  if helpers.size > 0 {
    earlier = helpers[..helpers.size - 1]
    watches_agree(earlier, input, position)
    (before, after) = (watch_on(earlier, input, position), watch_on(helpers, input, position))
    prove every index, helper in helpers { looks(helper, before) == looks(helper, after) } by {
      looks_ignore_later_helpers(helper, index, before, after)
    }
  }
}

// The fewest bytes that the step reads within.
spec fn reach_of(step: Step) -> Int {
  claim 0 <= result <= (1 << 56) + 1 and reads_within(step, result)
  claim every count: Int {
    if count >= 0 and reads_within(step, count) { result <= count }
  }

  match step {
    :answer(_) | :missing | :call(_) => 0
    :check(tests, _, next) =>
      max(reach_of(next), largest(tests.map(test => reach_for(subject_of(test)))))
    :switch(subject, cases, otherwise) => max(
      max(reach_for(subject), reach_of(otherwise)),
      largest(cases.map(case => reach_of(case.body))),
    )
  }
}

spec fn reach_for(subject: Subject) -> Int {
  if subject is :byte(position) { position + 1 } else { 0 }
}

spec fn largest(counts: [Int]) -> Int {
  claim result >= 0 and every count in counts { count <= result }
  claim result == 0 or counts.has(result)

  last = counts.last() else return 0
  max(largest(counts[..counts.size - 1]), last)
}
