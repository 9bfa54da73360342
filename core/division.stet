// Divides a tree of steps among functions that each fit the caller's limits.
import ./steps { Case, Program, Step, Subject, Test }

pub type Limit = Int where it >= 1

// What one generated function may hold.
pub data Limits {
  // How many branches may be inside one another. A switch is one level, and so is an `if`.
  max_nesting: Limit = 16,
  // Each case of a switch is one comparison, and so is each byte that an `if` tests.
  max_comparisons: Limit = 1000,
}

type Divider { limits: Limits, helpers: List<Step> = [] }

pub fn divide(tree: Step, limits: Limits) -> Program {
  var divider = Divider { limits }
  entry = divider.fit(tree)
  Program { helpers: divider.helpers, entry }
}

// Returns a step that does the same and fits in one function. It works from the leaves up, so that
// each helper takes as much of the tree as it can.
fn Divider.fit(edit self, step: Step) -> Step {
  match step {
    :found(_) | :missing | :call(_) => step
    :check(tests, next) => @fit_tests(tests, @fit(next))
    :switch(subject, cases, otherwise) => {
      var fitted = List<Case>()
      for case in cases {
        body = @fit(case.body)
        is_too_deep = nesting(body) >= @limits.max_nesting
        fitted.push(Case {
          label: case.label,
          body: if is_too_deep { @outline(body) } else { body },
        })
      }

      @fit_cases(subject, fitted, @fit(otherwise))
    }
  }
}

// Too many tests for one function become a chain of functions, which is built from its end.
fn Divider.fit_tests(edit self, tests: [Test], take next: Step) -> Step {
  var rest = next, end = tests.size
  while end > 0 {
    start = max(0, end - @limits.max_comparisons)
    rest = :check(tests[start..end], @leave_room(end - start, rest))
    end = start
  }

  rest
}

// So do too many cases. Each switch goes on to the next if none of its own cases match.
fn Divider.fit_cases(edit self, subject: Subject, cases: [Case], take otherwise: Step) -> Step {
  var rest = otherwise, end = cases.size
  while end > 0 {
    start = max(0, end - @limits.max_comparisons)
    after = @leave_room(end - start, rest)
    room = @limits.max_comparisons - (end - start) - comparisons(after)
    rest = :switch(subject, @shrink_bodies(cases[start..end], room), after)
    end = start
  }

  rest
}

// Moves a step to a helper if it wouldn't fit in one function with that many more comparisons.
fn Divider.leave_room(edit self, needed: Int, take step: Step) -> Step {
  if comparisons(step) > @limits.max_comparisons - needed { @outline(step) } else { step }
}

// Moves the largest bodies to helpers, until the rest have no more comparisons than there's room
// for.
fn Divider.shrink_bodies(edit self, take cases: List<Case>, room: Int) -> List<Case> {
  var shrunk = cases, sizes = shrunk.map(case => comparisons(case.body))
  while sizes.sum() > room {
    largest = sizes.find_max_by(size => size) else panic("the room is never negative")
    shrunk[largest].body = @outline(replace(edit shrunk[largest].body, :missing))
    sizes[largest] = 0
  }

  shrunk
}

// Makes the step a helper, and returns a call of it.
fn Divider.outline(edit self, take step: Step) -> Step {
  @helpers.push(step)
  :call(@helpers.size - 1)
}

fn nesting(step: Step) -> Int {
  match step {
    :found(_) | :missing | :call(_) => 0
    :check(_, next) => max(1, nesting(next))
    :switch(_, cases, otherwise) => {
      var deepest = max(1, nesting(otherwise))
      for case in cases { deepest = max(deepest, 1 + nesting(case.body)) }
      deepest
    }
  }
}

fn comparisons(step: Step) -> Int {
  match step {
    :found(_) | :missing | :call(_) => 0
    :check(tests, next) => tests.size + comparisons(next)
    :switch(_, cases, otherwise) => {
      var total = cases.size + comparisons(otherwise)
      for case in cases { total += comparisons(case.body) }
      total
    }
  }
}
