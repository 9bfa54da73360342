// The terms and lemmas that tree.stet's proofs use.
part of tree

// There's a candidate, and each has a byte at each of the positions.
spec fn Vocabulary.can_compare(self, candidates: [Size], positions: [Size]) -> Bool {
  candidates.size > 0 and every index in candidates {
    index < @keywords.size and every position in positions { position < @keywords[index].word.size }
  }
}

spec fn Vocabulary.agrees_at(self, index: Size, input: [u8], position: Size) -> Bool {
  index < @keywords.size
    and position < @keywords[index].word.size
    and position < input.size
    and same_byte(@keywords[index].word[position], input[position], @ignore_case)
}

spec fn Vocabulary.agrees(self, index: Size, input: [u8], positions: [Size]) -> Bool {
  index < @keywords.size and every position in positions { @agrees_at(index, input, position) }
}

// Like `recognizes`, but for only some of the keywords, and going by only some of their positions.
spec fn Vocabulary.decides(
  self,
  step: Step,
  candidates: [Size],
  positions: [Size],
  run: Run,
) -> Bool {
  if any position in positions { position >= run.input.size } { return true }

  (every index in candidates {
    if @agrees(index, run.input, positions) { answers(outcome(step, run), @keywords[index]) }
  })
    and (outcome(step, run) is :default or any index in candidates {
      @agrees(index, run.input, positions)
        and names(outcome(step, run), @keywords[index], @ignore_case)
    })
}

// Like `is_conflict`, in the same way.
spec fn Vocabulary.clash(self, conflict: Conflict, candidates: [Size], positions: [Size]) -> Bool {
  candidates.has(conflict.first)
    and candidates.has(conflict.second)
    and conflict.second < @keywords.size
    and @agrees(conflict.first, @keywords[conflict.second].word, positions)
    and @keywords[conflict.first].result != @keywords[conflict.second].result
}

// Whether the test is for a byte that every candidate has, at one of the positions.
spec fn Vocabulary.is_shared(self, test: Test, candidates: [Size], positions: [Size]) -> Bool {
  test is :byte_is(position, expected) and positions.has(position) and every index in candidates {
    index < @keywords.size
      and position < @keywords[index].word.size
      and expected == @pattern(@byte(index, position))
  }
}

// Whether this is the outcome of a case that matches, or the default if none does.
spec fn picks_a_case(picked: Outcome, subject: Subject, cases: [Case], run: Run) -> Bool {
  (any case in cases {
    selects(case.label, subject, run.input) and picked == outcome(case.body, run)
  }) or (picked is :default and every case in cases { not selects(case.label, subject, run.input) })
}

spec fn times_in(positions: [Size], watch: Watch) -> Int {
  positions.count(position => position == watch.position)
}

// Whether the step looks at no byte more often than it's listed, in switches that a byte can fill.
spec fn reads_only(step: Step, positions: [Size]) -> Bool {
  switches_within(step, 256)
    and every watch: Watch { looks(step, watch) <= times_in(positions, watch) }
}

spec fn reads_once(step: Step) -> Bool {
  switches_within(step, 256) and every watch: Watch { looks(step, watch) <= 1 }
}

// Whether that's how often one of the cases looks, or there are no looks.
spec fn looks_in_a_case(count: Int, cases: [Case], watch: Watch) -> Bool {
  count == 0 or any case in cases { count == looks(case.body, watch) }
}

proof fn counts_once(positions: [Size], watch: Watch) {
  require every at, position in positions { position == at }
  claim times_in(positions, watch) == if 0 <= watch.position < positions.size { 1 } else { 0 }

  if positions.size > 0 { counts_once(positions[..positions.size - 1], watch) }
}

proof fn Vocabulary.all_positions(self, step: Step, group: [Size], positions: [Size], run: Run) {
  require positions.size == run.input.size, every at, position in positions { position == at }
  require every index in group {
    index < @keywords.size and @keywords[index].word.size == run.input.size
  }

  require every index in 0..@keywords.size {
    if @keywords[index].word.size == run.input.size { group.has(index) }
  }

  require @decides(step, group, positions, run)
  claim recognizes(step, @keywords, @ignore_case, run)
}

proof fn Vocabulary.tests_first(
  self,
  tests: [Test],
  next: Step,
  candidates: [Size],
  unread: [Size],
  telling: [Size],
  run: Run,
) {
  require @can_compare(candidates, unread), every position in telling { unread.has(position) }
  require every test in tests { @is_shared(test, candidates, unread) }
  require every position in unread {
    telling.has(position)
      or any test in tests { test is :byte_is(tested, _) and tested == position }
  }

  require @decides(next, candidates, telling, run)
  claim @decides(:check(tests, none, next), candidates, unread, run)
}

proof fn Vocabulary.one_more_position(
  self,
  step: Step,
  candidates: [Size],
  group: [Size],
  telling: [Size],
  unread: [Size],
  best: Size,
  byte: u8,
  run: Run,
) {
  require @can_compare(candidates, telling), telling.has(best), group.size > 0
  require unread == telling.filter(position => position != best)
  require every index in group { candidates.has(index) and @byte(index, best) == byte }
  require every index in candidates {
    if @byte(index, best) == byte { group.has(index) }
  }

  require @decides(step, group, unread, run), selects(@pattern(byte), :byte(best), run.input)
  claim @decides(step, candidates, telling, run)

  prove candidates.has(group[0])
}

// Whether the keyword has this byte there, once it's in lower case if case is ignored.
spec fn Vocabulary.has_byte(self, index: Size, position: Size, byte: u8) -> Bool {
  index < @keywords.size
    and position < @keywords[index].word.size
    and @byte(index, position) == byte
}

proof fn Vocabulary.one_more_candidate(self, candidates: [Size], position: Size, byte: u8) {
  require candidates.size > 0, @has_byte(candidates[candidates.size - 1], position, byte)

  spec earlier = candidates[..candidates.size - 1]
  claim @pairs_together(candidates, position)
    == @pairs_together(earlier, position) + earlier.count(other => @has_byte(other, position, byte))
}

proof fn Vocabulary.fewer_pairs(self, candidates: [Size], count: Int, position: Size) {
  require 0 <= count <= candidates.size
  claim @pairs_together(candidates[..count], position) <= @pairs_together(candidates, position)

  if count < candidates.size {
    @fewer_pairs(candidates[..candidates.size - 1], count, position)
  }
}
