// Decides which branches recognize a keyword that's the whole input. They split the list by length,
// and then by whichever position separates the rest best.
part tree_proofs

import ./keyword_list {
  Conflict, Keyword, answer_for, folded, is_conflict, names, pattern_of, same_byte, same_word,
}
import ./looks { Watch, is_watched, looks, looks_at, switches_within }
import ./meaning {
  Run, Outcome, accepts, are_distinct, calls_only_first, can_read, is_well_formed, outcome, passes,
  selects,
}
import ./steps { Case, Pattern, Step, Subject, Test }

// The keywords, how they're compared, and the indexes of those that equal an earlier one.
type Vocabulary { keywords: [Keyword], ignore_case: Bool, repeats: Set<Size> }

// Whether the outcome has the keyword's result.
pub spec fn answers(given: Outcome, keyword: Keyword) -> Bool {
  given is :answer(answer) and answer.result == keyword.result
}

spec fn is_repeat(keywords: [Keyword], index: Int, ignore_case: Bool) -> Bool {
  index < keywords.size and any earlier in 0..index {
    same_word(keywords[earlier].word, keywords[index].word, ignore_case)
  }
}

// Whether the step gives this run's input the result of every keyword that it counts as equal to,
// and names one of those, or else gives the default if there's none.
pub spec fn recognizes(step: Step, keywords: [Keyword], ignore_case: Bool, run: Run) -> Bool {
  (every keyword in keywords {
    if same_word(keyword.word, run.input, ignore_case) { answers(outcome(step, run), keyword) }
  })
    and (outcome(step, run) is :default or any keyword in keywords {
      same_word(keyword.word, run.input, ignore_case)
        and names(outcome(step, run), keyword, ignore_case)
    })
}

// How many pairs of the candidates a switch on this position would leave in the same case.
spec fn Vocabulary.pairs_together(self, candidates: [Size], position: Size) -> Int {
  claim result >= 0

  last = candidates.last() else return 0
  earlier = candidates[..candidates.size - 1]
  word = if last < @keywords.size { @keywords[last].word } else { [] }
  @pairs_together(earlier, position) + earlier.count(index => @agrees_at(index, word, position))
}

pub fn build(keywords: [Keyword], ignore_case: Bool) -> Step fails Conflict {
  claim if succeeds {
    every run: Run { recognizes(result, keywords, ignore_case, run) }
  }

  claim if succeeds { calls_only_first(result, 0) and is_well_formed(result) }
  claim if succeeds { switches_within(result, 256) }
  claim if succeeds {
    every watch: Watch { looks(result, watch) <= 1 }
  }

  claim if fails conflict {
    is_conflict(keywords, conflict.first, conflict.second, ignore_case)
  }

  if keywords.is_empty() { return :missing }

  vocabulary = Vocabulary { keywords, ignore_case, repeats: find_repeats(keywords, ignore_case) }
  var cases = List<Case>()
  indexes = List<Size>.filled_by(keywords.size, index => index)
  prove every index in indexes { index < keywords.size }
  groups = indexes.group_by(index => keywords[index].word.size)
  for length, group in groups {
    invariant every case in cases { reads_once(case.body) }
    invariant every case in cases { case.label is :exactly(done) and not _rest.has(done) }
    invariant every case in cases { calls_only_first(case.body, 0) and is_well_formed(case.body) }
    invariant are_distinct(cases)
    invariant every case in cases {
      every run: Run {
        if selects(case.label, :length, run.input) {
          recognizes(case.body, keywords, ignore_case, run)
        }
      }
    }

    invariant every done, _ in groups {
      _rest.has(done) or any case in cases { case.label == :exactly(done) }
    }

    positions = List<Size>.filled_by(length, position => position)
    prove every index in group {
      index < keywords.size and keywords[index].word.size == length
    }

    body = vocabulary.separate(group, positions)
    prove every run: Run {
      if run.input.size == length { recognizes(body, keywords, ignore_case, run) }
    } by {
      vocabulary.all_positions(body, group, positions, run)
    }

    prove every watch: Watch { times_in(positions, watch) <= 1 } by {
      counts_once(positions, watch)
    }

    cases.push(Case { label: :exactly(length), body })
  }

  switch_on(:length, cases)
}

fn find_repeats(keywords: [Keyword], ignore_case: Bool) -> Set<Size> {
  claim every index in 0..keywords.size {
    result.has(index) == is_repeat(keywords, index, ignore_case)
  }

  var seen = Set<List<u8>>(), repeats = Set<Size>()
  for index, keyword in keywords {
    invariant every done in repeats { done < index }
    invariant every done in 0..index { repeats.has(done) == is_repeat(keywords, done, ignore_case) }
    invariant every done in 0..index { seen.has(folded(keywords[done].word, ignore_case)) }
    invariant every word in seen {
      any done in 0..index { word == folded(keywords[done].word, ignore_case) }
    }

    prove every done in 0..index {
      same_word(keywords[done].word, keyword.word, ignore_case)
        == (folded(keywords[done].word, ignore_case) == folded(keyword.word, ignore_case))
    }

    is_new = seen.add(folded(keyword.word, ignore_case))
    if not is_new { repeats.add(index) }
  }

  repeats
}

// Tells the candidates apart, where they and the input are known to have the same length, and to
// agree everywhere but at the unread positions. Each candidate is an index into the keywords.
fn Vocabulary.separate(self, candidates: [Size], unread: [Size]) -> Step fails Conflict {
  proved require @can_compare(candidates, unread)
  claim terminates
  decreases (unread.size, 1)
  claim if succeeds {
    every run: Run { @decides(result, candidates, unread, run) }
  }

  claim if succeeds { calls_only_first(result, 0) and is_well_formed(result) }
  claim if succeeds { reads_only(result, unread) }
  claim if fails conflict { @clash(conflict, candidates, unread) }

  // A byte that every candidate has is tested once here, and not again in each case below.
  var tests = List<Test>(), telling = List<Size>()
  for at, position in unread {
    invariant every watch: Watch {
      tests.count(test => looks_at(test, watch)) + times_in(telling, watch)
        == times_in(unread[..at], watch)
    }

    byte = @byte(candidates[0], position)
    if candidates.all(index => @byte(index, position) == byte) {
      tests.push(:byte_is(position, @pattern(byte)))
    } else {
      telling.push(position)
    }
  }

  next: Step = if telling.is_empty() {
    word = folded(@keywords[candidates[0]].word, @ignore_case)
    :answer(answer_for(word, @shared_result(candidates)))
  } else {
    // allow(deep-input): a tree that's n switches deep takes over n keywords of n bytes each
    @split(candidates, telling)
  }

  prove every run: Run { @decides(:check(tests, none, next), candidates, unread, run) } by {
    @tests_first(tests, next, candidates, unread, telling, run)
  }

  if tests.is_empty() { next } else { :check(tests, none, next) }
}

// Switches on the position that separates the candidates best.
fn Vocabulary.split(self, candidates: [Size], telling: [Size]) -> Step fails Conflict {
  proved require @can_compare(candidates, telling), telling.size > 0
  decreases (telling.size, 0)
  claim if succeeds {
    every run: Run { @decides(result, candidates, telling, run) }
  }

  claim if succeeds { calls_only_first(result, 0) and is_well_formed(result) }
  claim if succeeds { reads_only(result, telling) }

  spec distinct = candidates.filter(index => not @repeats.has(index))
  claim if succeeds {
    result is :switch(:byte(chosen), _, _) and every position in telling {
      @pairs_together(distinct, chosen) <= @pairs_together(distinct, position)
    }
  }

  claim if fails conflict { @clash(conflict, candidates, telling) }

  // A word that's listed twice counts once. Its repeats stay candidates, in case of a conflict.
  best = @most_telling(candidates.filter(index => not @repeats.has(index)), telling)
  unread = telling.filter(position => position != best)

  var cases = List<Case>()
  groups = candidates.group_by(index => @byte(index, best))
  proof pigeonhole_in_range(groups.keys(), byte => Int(byte), 0, 256)
  for byte, group in groups {
    invariant cases.size + _rest.size() == groups.size
    invariant every case in cases { reads_only(case.body, unread) }
    invariant every case in cases {
      any done, _ in groups { not _rest.has(done) and case.label == @pattern(done) }
    }

    invariant every key, _ in groups { not @ignore_case or key is not 'A'..='Z' }
    invariant every case in cases { calls_only_first(case.body, 0) and is_well_formed(case.body) }
    invariant are_distinct(cases)
    invariant every case in cases {
      every run: Run {
        if selects(case.label, :byte(best), run.input) {
          @decides(case.body, candidates, telling, run)
        }
      }
    }

    invariant every done, _ in groups {
      _rest.has(done) or any case in cases { case.label == @pattern(done) }
    }

    prove every index in group { candidates.has(index) and @byte(index, best) == byte }
    prove every index in candidates {
      if @byte(index, best) == byte { group.has(index) }
    }

    body = @separate(group, unread)
    prove every run: Run {
      if selects(@pattern(byte), :byte(best), run.input) {
        @decides(body, candidates, telling, run)
      }
    } by {
      @one_more_position(body, candidates, group, telling, unread, best, byte, run)
    }

    cases.push(Case { label: @pattern(byte), body })
  }

  switch_on(:byte(best), cases)
}

// Returns a keyword's byte, in lower case if case is ignored.
inline fn Vocabulary.byte(self, index: Size, position: Size) -> u8 {
  byte = @keywords[index].word[position]
  if @ignore_case { byte.lower_ascii() } else { byte }
}

fn Vocabulary.pattern(self, byte: u8) -> Pattern { pattern_of(byte, @ignore_case) }

// The cases are sorted so that the order of the keywords makes no difference to the code.
fn switch_on(subject: Subject, take cases: List<Case>) -> Step {
  claim result is :switch(chosen, _, _) and chosen == subject
  claim if every case in old cases { calls_only_first(case.body, 0) } {
    calls_only_first(result, 0)
  }

  claim if (subject is :length or (old cases).size <= 256)
      and every case in old cases { switches_within(case.body, 256) } {
    switches_within(result, 256)
  }

  claim if (old cases).size > 0
      and are_distinct(old cases)
      and every case in old cases { is_well_formed(case.body) } {
    is_well_formed(result)
  }

  claim every watch: Watch {
    looks_in_a_case(
      looks(result, watch) - if is_watched(subject, watch) { 1 } else { 0 },
      old cases,
      watch,
    )
  }

  claim every run: Run {
    if can_read(subject, run.input) { picks_a_case(outcome(result, run), subject, old cases, run) }
  }

  cases.sort_by_int(case => match case.label {
    :exactly(value) => value
    :either_case(letter) => Int(letter)
  })

  :switch(subject, cases, :missing)
}

// Returns the first of the positions that leave the fewest pairs of candidates in the same case.
fn Vocabulary.most_telling(self, candidates: [Size], positions: [Size]) -> Size {
  proved require candidates.is_empty() or @can_compare(candidates, positions), positions.size > 0
  claim positions.has(result)
  claim every position in positions {
    @pairs_together(candidates, result) <= @pairs_together(candidates, position)
  }

  // Billions of keywords would have more pairs than an Int can count.
  var best = positions[0], fewest = i128.max_value()
  for done, position in positions {
    invariant fewest == if done == 0 { i128.max_value() } else { @pairs_together(candidates, best) }

    var seen = [0; 256], pairs: i128 = 0
    for at, index in candidates {
      invariant pairs <= at * (1 << 56) and every count in seen { 0 <= count <= at }
      invariant pairs == @pairs_together(candidates[..at], position)
      invariant every value: u8 {
        seen[value] == candidates[..at].count(other => @has_byte(other, position, value))
      }

      byte = @byte(index, position)
      proof @one_more_candidate(candidates[..at + 1], position, byte)
      pairs += seen[byte]
      seen[byte] += 1
      proof @fewer_pairs(candidates, at + 1, position)
      if pairs >= fewest { break }
    }

    if pairs < fewest { (best, fewest) = (position, pairs) }
  }

  best
}

// Returns the result of candidates that nothing tells apart.
fn Vocabulary.shared_result(self, candidates: [Size]) -> Text fails Conflict {
  proved require @can_compare(candidates, [])
  claim if succeeds {
    every index in candidates { index < @keywords.size and @keywords[index].result == result }
  }

  claim if fails conflict { @clash(conflict, candidates, []) }

  first = candidates[0]
  for second in candidates {
    if @keywords[second].result != @keywords[first].result { fail Conflict { first, second } }
  }

  @keywords[first].result
}
