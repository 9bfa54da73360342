// Divides a tree of steps among functions that each fit the caller's limits.
part division_proofs

import ./looks {
  Watch, is_watched, is_within, looks, program_reads_within, reads_within, switches_within,
  watch_on,
}
import ./meaning {
  Run, are_distinct, calls_only_first, can_read, comparison_count, is_well_formed, nests_within,
  outcome, passes, program_outcome, run_on, selects, subject_of,
}
import ./steps { Answer, Case, Program, Step, Subject, Test }

pub type Limit = Int where it >= 1

// What one generated function may hold.
pub data Limits {
  // How many branches may be inside one another. A switch is one level, and so is an `if`.
  max_nesting: Limit = 16,
  // Each case of a switch is one comparison, and so is each byte that an `if` tests. In a longest
  // match, so is a test of the length, and a test for a word byte is one for each range of
  // consecutive bytes in the set.
  max_comparisons: Limit = 1000,
}

// The reach is how many bytes the undivided tree may read.
type Divider { limits: Limits, reach: ProofOnly<Int>, helpers: List<Step> = [] }
  claim every index, helper in @helpers {
    fits(helper, @limits) and calls_only_first(helper, index) and is_well_formed(helper)
  }
  claim every helper in @helpers { reads_within(helper, @reach) }

// Whether the step can be the whole of one function.
pub spec fn fits(step: Step, limits: Limits) -> Bool {
  nests_within(step, limits.max_nesting) and comparison_count(step) <= limits.max_comparisons
}

pub fn divide(tree: Step, limits: Limits) -> Program {
  proved require calls_only_first(tree, 0), is_well_formed(tree)
  claim is_well_formed(result.entry) and every helper in result.helpers { is_well_formed(helper) }
  claim fits(result.entry, limits) and every helper in result.helpers { fits(helper, limits) }
  claim every input: List<u8> {
    undivided = outcome(tree, run_on(result.helpers, input))
    undivided is :fault or program_outcome(result, input) == undivided
  }

  claim if fits(tree, limits) { result.entry == tree and result.helpers.is_empty() }

  // Unless a switch is divided, no byte is looked at more often than it was.
  claim if switches_within(tree, limits.max_comparisons) {
    every input: List<u8> {
      every position in 0..input.size {
        watch = watch_on(result.helpers, input, position)
        looks(result.entry, watch) <= looks(tree, watch)
      }
    }
  }

  // Nor is any byte read that's further on.
  claim every count: Int {
    if count >= 0 and reads_within(tree, count) { program_reads_within(result, count) }
  }

  var divider = Divider { limits, reach: proof_only(reach_of(tree)) }
  entry = divider.fit(tree)
  prove every input: List<u8> { is_run_of(divider.helpers, run_on(divider.helpers, input)) } by {
    runs_agree(divider.helpers, input)
  }

  prove every input: List<u8> {
    every position in 0..input.size {
      is_watch_of(divider.helpers, watch_on(divider.helpers, input, position))
    }
  } by {
    watches_agree(divider.helpers, input, position)
  }

  Program { helpers: divider.helpers, entry }
}

// Returns a step that does the same and fits in one function. It works from the leaves up, so that
// each helper takes as much of the tree as it can.
fn Divider.fit(edit self, step: Step) -> Step {
  proved require calls_only_first(step, 0), is_well_formed(step), reads_within(step, @reach)
  claim @grew_from(old self) and @can_use(result)
  claim every run: Run {
    if is_run_of(@helpers, run) { stands_for(result, step, run) }
  }

  claim if switches_within(step, @limits.max_comparisons) { @looks_no_more(result, step) }
  claim if fits(step, @limits) { result == step and @helpers.size == old @helpers.size }

  match step {
    :answer(_) | :missing | :call(_) => step
    :check(tests, fallback, next) => @fit_tests(tests, fallback, @fit(next))
    :switch(subject, cases, otherwise) => {
      var fitted = List<Case>()
      for at, case in cases {
        invariant @grew_from(old self) and fitted.size == at
        invariant every index, each in fitted { each.label == cases[index].label }
        invariant every run: Run {
          if is_run_of(@helpers, run) {
            every index, each in fitted { stands_for(each.body, cases[index].body, run) }
          }
        }

        invariant if switches_within(step, @limits.max_comparisons) {
          every index, each in fitted { @looks_no_more(each.body, cases[index].body) }
        }

        invariant if fits(step, @limits) {
          fitted == cases[..at] and @helpers.size == old @helpers.size
        }

        body = @fit(case.body)
        is_too_deep = nesting(body) >= @limits.max_nesting
        fitted.push(Case {
          label: case.label,
          body: if is_too_deep { @outline(body) } else { body },
        })
      }

      after = @fit(otherwise)
      @fit_cases(subject, fitted, after)
    }
  }
}

// Too many tests for one function become a chain of functions, which is built from its end.
fn Divider.fit_tests(edit self, tests: [Test], fallback: Answer?, take next: Step) -> Step {
  proved require @can_use(next), every test in tests { is_within(subject_of(test), @reach) }
  claim @grew_from(old self) and @can_use(result)
  claim every run: Run {
    if is_run_of(@helpers, run) {
      outcome(result, run) == outcome(:check(tests, fallback, old next), run)
    }
  }

  claim @looks_no_more(result, :check(tests, fallback, old next))
  claim if tests.size > 0 and tests.size + comparison_count(old next) <= @limits.max_comparisons {
    result == :check(tests, fallback, old next) and @helpers.size == old @helpers.size
  }

  var rest = next, end = tests.size
  while end > 0 {
    // The chain so far does the work of the tests from `end` on.
    invariant every run: Run {
      if is_run_of(@helpers, run) {
        outcome(rest, run) == outcome(:check(tests[end..], fallback, old next), run)
      }
    }

    invariant @looks_no_more(rest, :check(tests[end..], fallback, old next))

    start = max(0, end - @limits.max_comparisons)
    after = @leave_room(end - start, rest)
    rest = :check(tests[start..end], fallback, after)
    end = start
  }

  rest
}

// So do too many cases. Each switch goes on to the next if none of its own cases match.
fn Divider.fit_cases(edit self, subject: Subject, cases: [Case], take otherwise: Step) -> Step {
  proved require @can_use(otherwise), every case in cases { @can_nest(case.body) }
  proved require are_distinct(cases), is_within(subject, @reach)
  claim @grew_from(old self) and @can_use(result)
  claim every run: Run {
    if is_run_of(@helpers, run) and can_read(subject, run.input) {
      outcome(result, run) == outcome(:switch(subject, cases, old otherwise), run)
    }
  }

  claim if subject is :length or cases.size <= @limits.max_comparisons {
    @looks_no_more(result, :switch(subject, cases, old otherwise))
  }

  spec whole = Step.switch(subject, cases, old otherwise)
  claim if cases.size > 0 and comparison_count(whole) <= @limits.max_comparisons {
    result == whole and @helpers.size == old @helpers.size
  }

  var rest = otherwise, end = cases.size
  while end > 0 {
    invariant every run: Run {
      if is_run_of(@helpers, run) and can_read(subject, run.input) {
        outcome(rest, run) == outcome(:switch(subject, cases[end..], old otherwise), run)
      }
    }

    invariant if end == cases.size { rest == old otherwise }
    invariant if cases.size <= @limits.max_comparisons { end == 0 or end == cases.size }
    invariant if subject is :length or cases.size <= @limits.max_comparisons {
      @looks_no_more(rest, :switch(subject, cases[end..], old otherwise))
    }

    invariant if comparison_count(whole) <= @limits.max_comparisons {
      @helpers.size == old @helpers.size and (end == cases.size or rest == whole)
    }

    start = max(0, end - @limits.max_comparisons)
    after = @leave_room(end - start, rest)
    room = @limits.max_comparisons - (end - start) - comparisons(after)
    shrunk = @shrink_bodies(cases[start..end], room)
    rest = :switch(subject, shrunk, after)
    end = start
  }

  rest
}

// Moves a step to a helper if it wouldn't fit in one function with that many more comparisons.
fn Divider.leave_room(edit self, needed: Int, take step: Step) -> Step {
  proved require @can_use(step), 0 <= needed <= @limits.max_comparisons
  claim @grew_from(old self) and @can_use(result)
  claim comparison_count(result) + needed <= @limits.max_comparisons
  claim every run: Run {
    if is_run_of(@helpers, run) { outcome(result, run) == outcome(old step, run) }
  }

  claim @looks_no_more(result, old step)
  claim if comparison_count(old step) + needed <= @limits.max_comparisons {
    result == old step and @helpers.size == old @helpers.size
  }

  if comparisons(step) > @limits.max_comparisons - needed { @outline(step) } else { step }
}

// Moves the largest bodies to helpers, until the rest have no more comparisons than there's room
// for.
fn Divider.shrink_bodies(edit self, take cases: List<Case>, room: Int) -> List<Case> {
  proved require room >= 0, every case in cases { @can_nest(case.body) }
  claim @grew_from(old self) and every case in result { @can_nest(case.body) }
  claim result.size == (old cases).size and result.sum(case => comparison_count(case.body)) <= room
  claim every run: Run {
    if is_run_of(@helpers, run) { same_cases(result, old cases, run) }
  }

  claim every at, case in result {
    case.label == (old cases)[at].label and @looks_no_more(case.body, (old cases)[at].body)
  }

  spec has_room = (old cases).sum(case => comparison_count(case.body)) <= room
  claim if has_room { result == old cases and @helpers.size == old @helpers.size }

  var shrunk = cases, sizes = shrunk.map(case => comparisons(case.body))
  while sizes.sum(size => i128(size)) > room {
    decreases sizes.sum()

    // A call can go wherever the body that it replaces could.
    invariant @grew_from(old self) and every case in shrunk { @can_nest(case.body) }
    invariant shrunk.size == (old cases).size
      and sizes == shrunk.map(case => comparison_count(case.body))

    largest = sizes.find_max_by(size => size) else panic("the room is never negative")
    shrunk[largest].body = @outline(replace(edit shrunk[largest].body, :missing))
    sizes[largest] = 0
  }

  shrunk
}

// Makes the step a helper, and returns a call of it.
fn Divider.outline(edit self, take step: Step) -> Step {
  proved require @can_use(step)
  claim @grew_from(old self) and @can_nest(result) and comparison_count(result) == 0
  claim every run: Run {
    if is_run_of(@helpers, run) { outcome(result, run) == outcome(old step, run) }
  }

  claim @looks_no_more(result, old step)

  @helpers.push(step)
  :call(@helpers.size - 1)
}

fn nesting(step: Step) -> Int {
  proved require nests_within(step, Int.max_value())
  claim every levels: Int { nests_within(step, levels) == (result <= levels) }

  match step {
    :answer(_) | :missing | :call(_) => 0
    :check(_, _, next) => max(1, nesting(next))
    :switch(_, cases, otherwise) => {
      var deepest = max(1, nesting(otherwise))
      for case in cases { deepest = max(deepest, 1 + nesting(case.body)) }
      deepest
    }
  }
}

fn comparisons(step: Step) -> Int {
  proved require comparison_count(step) <= Int.max_value()
  claim result == comparison_count(step)

  match step {
    :answer(_) | :missing | :call(_) => 0
    :check(tests, _, next) => tests.size + comparisons(next)
    :switch(_, cases, otherwise) => {
      var total = cases.size + comparisons(otherwise)
      for case in cases { total += comparisons(case.body) }
      total
    }
  }
}
