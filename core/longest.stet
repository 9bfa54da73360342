// Decides which branches find the longest keyword at the start of the input. They read it from left
// to right and never go back, since each knows which shorter word to return if it gets no further.
part longest_proofs

import ./keyword_list {
  Conflict, Keyword, answer_for, folded, is_conflict, is_consistent, names, pattern_of, same_byte,
  same_word,
}
import ./looks { Watch, looks, looks_at, reads_within, switches_within }
import ./meaning {
  Outcome, Run, accepts, are_distinct, calls_only_first, is_well_formed, answer_or_default, outcome,
  passes, selects,
}
import ./steps { Answer, Case, Step, Test }
import ./word_set { WordBytes, is_word_byte }

// The keywords, in lower case if case is ignored. A candidate is an index into them.
type Matcher { keywords: List<Keyword>, ignore_case: Bool, word_bytes: WordBytes }
  claim every keyword in @keywords {
    every byte in keyword.word { byte == fold(byte, @ignore_case) }
  }
  claim every byte: u8 {
    @word_bytes.has(byte) == @word_bytes.has(fold(byte, @ignore_case))
  }

// What to return if no candidate matches, which may depend on whether the next byte is a word byte.
data Fallbacks { at_word_byte: Answer?, otherwise: Answer? }

// The candidates that have the same byte at some position.
data Group { byte: u8, members: List<Size> }

// Whether the input starts with the word, and the word doesn't run on into the byte after it.
pub spec fn matches_start(word: [u8], input: [u8], ignore_case: Bool, word_bytes: [u8]) -> Bool {
  word.size <= input.size
    and (every at in 0..word.size { same_byte(word[at], input[at], ignore_case) })
    and not (0 < word.size < input.size
      and is_word_byte(word[word.size - 1], word_bytes, ignore_case)
      and is_word_byte(input[word.size], word_bytes, ignore_case))
}

// Whether the keyword matches at the start of the input, and none that's longer does.
pub spec fn is_longest(
  keyword: Keyword,
  keywords: [Keyword],
  input: [u8],
  ignore_case: Bool,
  word_bytes: [u8],
) -> Bool {
  matches_start(keyword.word, input, ignore_case, word_bytes) and every other in keywords {
    if matches_start(other.word, input, ignore_case, word_bytes) {
      other.word.size <= keyword.word.size
    }
  }
}

// Whether the outcome has the keyword's result and its length.
pub spec fn gives(given: Outcome, keyword: Keyword) -> Bool {
  given is :answer(answer)
    and answer.result == keyword.result
    and answer.length == keyword.word.size
}

// Whether the outcome is from a longest keyword that matches, and names it, or is the default and
// none matches.
pub spec fn is_answer(
  given: Outcome,
  keywords: [Keyword],
  input: [u8],
  ignore_case: Bool,
  word_bytes: [u8],
) -> Bool {
  if given is :default {
    every keyword in keywords {
      not matches_start(keyword.word, input, ignore_case, word_bytes)
    }
  } else {
    any keyword in keywords {
      gives(given, keyword)
        and names(given, keyword, ignore_case)
        and is_longest(keyword, keywords, input, ignore_case, word_bytes)
    }
  }
}

pub fn build(keywords: [Keyword], ignore_case: Bool, word_bytes: [u8]) -> Step fails Conflict {
  claim if succeeds {
    every run: Run {
      is_answer(outcome(result, run), keywords, run.input, ignore_case, word_bytes)
    }
  }

  claim if succeeds { is_sound(result, 0, keywords) }
  claim if succeeds { is_consistent(keywords, ignore_case) }
  claim if fails conflict {
    is_conflict(keywords, conflict.first, conflict.second, ignore_case)
  }

  if keywords.is_empty() { return :missing }

  lowered = keywords.map(keyword => Keyword(folded(keyword.word, ignore_case), keyword.result))

  // In lower case, two words count as equal just when they're the same.
  prove every first in 0..keywords.size {
    every second in 0..keywords.size {
      is_conflict(keywords, first, second, ignore_case) == is_clash(lowered, first, second)
    }
  }

  refuse_conflicts(lowered)
  matcher = Matcher {
    keywords: lowered,
    ignore_case,
    word_bytes: WordBytes(word_bytes, ignore_case),
  }

  indexes = List<Size>.filled_by(keywords.size, index => index)
  step = matcher.follow(indexes, 0, 0, none)
  prove every run: Run {
    is_answer(outcome(step, run), keywords, run.input, ignore_case, word_bytes)
  } by {
    matcher.all_keywords(outcome(step, run), indexes, keywords, word_bytes, run.input)
  }

  step
}

// How many bytes at the start of the input can affect the answer.
pub fn reach(keywords: [Keyword]) -> Int {
  claim every keyword in keywords { keyword.word.size < result }
  claim result == 1 or any keyword in keywords { result == keyword.word.size + 1 }

  (keywords.map(keyword => keyword.word.size).max() else 0) + 1
}

fn refuse_conflicts(keywords: [Keyword]) fails Conflict {
  claim if fails conflict { is_clash(keywords, conflict.first, conflict.second) }
  claim if succeeds {
    every first in 0..keywords.size {
      every second in 0..keywords.size { not is_clash(keywords, first, second) }
    }
  }

  var firsts = Map<List<u8>, Size>()
  for second, keyword in keywords {
    invariant every word, first in firsts { first < second and keywords[first].word == word }
    invariant every done in 0..second {
      firsts.get(keywords[done].word) is some(first)
        and first < second
        and keywords[first].result == keywords[done].result
    }

    first = firsts.get_or_insert(keyword.word, second)
    if keywords[first].result != keyword.result { fail Conflict { first, second } }
  }
}

// Finds the longest of the candidates, which are known to agree with the input before `start`, or
// else returns the fallback. The input is known to have at least `known_length` bytes.
fn Matcher.follow(
  self,
  candidates: [Size],
  start: Size,
  known_length: Size,
  fallback: Answer?,
) -> Step {
  proved require candidates.size > 0, @all_reach(candidates, start)
  claim terminates
  decreases ((1 << 56) - start, 2)
  claim is_sound(result, start, @keywords)
  claim every run: Run {
    if run.input.size >= known_length and @all_agree(candidates, start, run.input) {
      @picks(outcome(result, run), candidates, fallback, run.input)
    }
  }

  first = @shortest(candidates)
  shortest = @keywords[first]
  length = shortest.word.size

  // The bytes that all the candidates share need no switch.
  var tests = List<Test>(), end = start
  while end < length and candidates.all(index => @byte(index, end) == shortest.word[end]) {
    invariant start <= end <= length and tests.size == end - start
    invariant @spell(tests, shortest.word, start)
    invariant every watch: Watch {
      tests.count(test => looks_at(test, watch))
        == if start <= watch.position < end { 1 } else { 0 }
    }

    tests.push(:byte_is(end, pattern_of(shortest.word[end], @ignore_case)))
    end += 1
  }

  // allow(deep-input): it goes n levels deep only for n keywords, the longest of at least n bytes
  next = if end < length {
    @branch(candidates, end, length, Fallbacks { at_word_byte: fallback, otherwise: fallback })
  } else {
    @after_word(candidates, first, fallback)
  }

  spec shared = tests
  spec rest = next
  checked = checking(tests, fallback, next)
  prove every run: Run {
    if run.input.size >= length and @all_agree(candidates, start, run.input) {
      @picks(outcome(checked, run), candidates, fallback, run.input)
    }
  } by {
    @shared_first(shared, rest, candidates, shortest.word, start, fallback, run)
  }

  if length <= known_length {
    checked
  } else {
    :check([:length_at_least(length)], fallback, checked)
  }
}

// Goes on from the end of a word that the input starts with, to the candidates that are longer.
fn Matcher.after_word(self, candidates: [Size], shortest: Size, fallback: Answer?) -> Step {
  proved require candidates.has(shortest),
    shortest < @keywords.size,
    @all_reach(candidates, @keywords[shortest].word.size)
  decreases ((1 << 56) - @keywords[shortest].word.size, 1)

  spec length = @keywords[shortest].word.size
  claim is_sound(result, length, @keywords)
  claim every run: Run {
    if @all_agree(candidates, length, run.input) {
      @picks(outcome(result, run), candidates, fallback, run.input)
    }
  }

  keyword = @keywords[shortest]
  answer = answer_for(keyword.word, keyword.result)
  is_bounded = keyword.word.last() is some(last) and @word_bytes.has(last)
  longer = candidates.filter(index => @keywords[index].word.size > answer.length)
  if longer.is_empty() and not is_bounded { return :answer(answer) }

  fallbacks = Fallbacks {
    at_word_byte: if is_bounded { fallback } else { answer },
    otherwise: answer,
  }

  next = @branch(longer, answer.length, answer.length + 1, fallbacks)
  prove every run: Run {
    if @all_agree(candidates, length, run.input) and run.input.size > length {
      @picks(outcome(next, run), candidates, fallback, run.input)
    }
  } by {
    // A longer word wins if one matches, and otherwise this one does, unless it runs on.
    @longer_first(
      outcome(next, run),
      candidates,
      longer,
      shortest,
      fallback,
      @fallback_at(fallbacks, run.input[length]),
      run.input,
    )
  }

  :check([:length_at_least(answer.length + 1)], answer, next)
}

// Switches on a position that the input and all the candidates have. A case knows whether its own
// byte is a word byte, so only a byte that has no case needs a test for that.
fn Matcher.branch(
  self,
  candidates: [Size],
  position: Size,
  known_length: Size,
  fallbacks: Fallbacks,
) -> Step {
  proved require position < known_length,
    @all_reach(candidates, position + 1),
    any keyword in @keywords { position <= keyword.word.size }
  decreases ((1 << 56) - position, 0)
  claim is_sound(result, position, @keywords)
  claim every run: Run {
    if run.input.size >= known_length and @all_agree(candidates, position, run.input) {
      @picks(
        outcome(result, run),
        candidates,
        @fallback_at(fallbacks, run.input[position]),
        run.input,
      )
    }
  }

  groups = @groups_at(candidates, position)
  var cases = List<Case>()
  for at, group in groups {
    invariant cases.size == at
    invariant every done, case in cases {
      case.label == pattern_of(groups[done].byte, @ignore_case)
    }

    invariant every case in cases { is_sound(case.body, position + 1, @keywords) }
    invariant every case in cases {
      every run: Run {
        @serves(case, candidates, position, known_length, fallbacks, run)
      }
    }

    body = @follow(group.members, position + 1, known_length, @fallback_at(fallbacks, group.byte))
    case = Case { label: pattern_of(group.byte, @ignore_case), body }
    prove every run: Run {
      @serves(case, candidates, position, known_length, fallbacks, run)
    } by {
      @one_more_byte(case, candidates, group, position, known_length, fallbacks, run)
    }

    cases.push(case)
  }

  otherwise = @fall_back(position, fallbacks)
  if cases.is_empty() { otherwise } else { :switch(:byte(position), cases, otherwise) }
}

fn Matcher.fallback_at(self, fallbacks: Fallbacks, byte: u8) -> Answer? {
  if @word_bytes.has(byte) { fallbacks.at_word_byte } else { fallbacks.otherwise }
}

// Has the generated code make that choice, for the input's byte at the position.
fn Matcher.fall_back(self, position: Size, fallbacks: Fallbacks) -> Step {
  proved require any keyword in @keywords { position <= keyword.word.size }
  claim is_sound(result, position + 1, @keywords)
  claim every run: Run {
    if position < run.input.size {
      outcome(result, run) == answer_or_default(@fallback_at(fallbacks, run.input[position]))
    }
  }

  last: Step = if fallbacks.otherwise is some(answer) { :answer(answer) } else { :missing }
  if fallbacks.at_word_byte == fallbacks.otherwise { return last }

  tests = @word_bytes.ranges.map(range => Test.byte_outside(position, range))
  checking(tests, fallbacks.at_word_byte, last)
}

fn Matcher.shortest(self, candidates: [Size]) -> Size {
  proved require candidates.size > 0, every index in candidates { index < @keywords.size }
  claim candidates.has(result) and result < @keywords.size
  claim @all_reach(candidates, @keywords[result].word.size)

  candidates.min_by(index => @keywords[index].word.size) else panic("there's a candidate")
}

// The groups are sorted so that the order of the keywords makes no difference to the code.
fn Matcher.groups_at(self, candidates: [Size], position: Size) -> List<Group> {
  proved require every index in candidates {
    index < @keywords.size and position < @keywords[index].word.size
  }

  claim result.size <= 256
  claim every second in 0..result.size {
    every first in 0..second { result[first].byte != result[second].byte }
  }

  claim every group in result { @is_group(group, candidates, position) }
  claim every index in candidates {
    any group in result { group.byte == @byte(index, position) }
  }

  by_byte = candidates.group_by(index => @byte(index, position))
  proof pigeonhole_in_range(by_byte.keys(), byte => Int(byte), 0, 256)
  bytes = by_byte.keys().sorted()
  prove every byte in bytes { by_byte.has(byte) }
  prove every index in candidates { bytes.has(@byte(index, position)) }
  bytes.map(byte => Group { byte, members: by_byte[byte] })
}

inline fn Matcher.byte(self, index: Size, position: Size) -> u8 { @keywords[index].word[position] }

fn checking(take tests: List<Test>, fallback: Answer?, take next: Step) -> Step {
  if tests.is_empty() { next } else { :check(tests, fallback, next) }
}
