// The terms and lemmas that longest.stet's proofs use.
part of longest

spec fn fold(byte: u8, ignore_case: Bool) -> u8 {
  if ignore_case { byte.lower_ascii() } else { byte }
}

// Whether the step can be divided, looks at most once at each byte from `start` on and at none
// before it, and reads at most one byte beyond the longest keyword.
pub spec fn is_sound(step: Step, start: Int, keywords: [Keyword]) -> Bool {
  calls_only_first(step, 0)
    and is_well_formed(step)
    and switches_within(step, 256)
    and (every watch: Watch {
      looks(step, watch) <= if watch.position >= start { 1 } else { 0 }
    })
    and every count: Int {
      if every keyword in keywords { keyword.word.size < count } { reads_within(step, count) }
    }
}

spec fn is_lowered(lowered: [Keyword], keywords: [Keyword], ignore_case: Bool) -> Bool {
  lowered.size == keywords.size and every index, keyword in keywords {
    lowered[index].result == keyword.result
      and lowered[index].word.size == keyword.word.size
      and every at, byte in keyword.word { lowered[index].word[at] == fold(byte, ignore_case) }
  }
}

// Like `is_conflict`, for words that are in lower case already.
spec fn is_clash(keywords: [Keyword], first: Int, second: Int) -> Bool {
  0 <= first < keywords.size
    and 0 <= second < keywords.size
    and keywords[first].word == keywords[second].word
    and keywords[first].result != keywords[second].result
}

// Whether each candidate has at least that many bytes.
spec fn Matcher.all_reach(self, candidates: [Size], count: Int) -> Bool {
  every index in candidates {
    index < @keywords.size and count <= @keywords[index].word.size
  }
}

// Whether the keyword and the input have the same first `count` bytes.
spec fn Matcher.agrees(self, index: Size, count: Int, input: [u8]) -> Bool {
  index < @keywords.size
    and count <= @keywords[index].word.size
    and count <= input.size
    and every at in 0..count { @keywords[index].word[at] == fold(input[at], @ignore_case) }
}

spec fn Matcher.all_agree(self, candidates: [Size], count: Int, input: [u8]) -> Bool {
  every index in candidates { @agrees(index, count, input) }
}

spec fn Matcher.runs_on(self, length: Int, input: [u8]) -> Bool {
  0 < length < input.size and @word_bytes.has(input[length - 1]) and @word_bytes.has(input[length])
}

// Like `matches_start`.
spec fn Matcher.matches(self, index: Size, input: [u8]) -> Bool {
  index < @keywords.size
    and @agrees(index, @keywords[index].word.size, input)
    and not @runs_on(@keywords[index].word.size, input)
}

// Like `gives` and `names`, for a keyword that's in lower case already.
spec fn is_match_of(given: Outcome, keyword: Keyword) -> Bool {
  gives(given, keyword) and given is :answer(answer) and answer.word.value == keyword.word
}

spec fn Matcher.wins(self, index: Size, given: Outcome, candidates: [Size], input: [u8]) -> Bool {
  @matches(index, input) and is_match_of(given, @keywords[index]) and every other in candidates {
    if @matches(other, input) { @keywords[other].word.size <= @keywords[index].word.size }
  }
}

// Like `is_answer`, but for only some of the keywords, and with a fallback in place of the default.
spec fn Matcher.picks(
  self,
  given: Outcome,
  candidates: [Size],
  fallback: Answer?,
  input: [u8],
) -> Bool {
  (given == answer_or_default(fallback)
      and every index in candidates { not @matches(index, input) })
    or any index in candidates { @wins(index, given, candidates, input) }
}

proof fn Matcher.all_keywords(
  self,
  given: Outcome,
  indexes: [Size],
  keywords: [Keyword],
  word_bytes: [u8],
  input: [u8],
) {
  require is_lowered(@keywords, keywords, @ignore_case)
  require indexes.size == keywords.size, every at, index in indexes { index == at }
  require every byte: u8 {
    @word_bytes.has(byte) == is_word_byte(byte, word_bytes, @ignore_case)
  }

  require @picks(given, indexes, none, input)
  claim is_answer(given, keywords, input, @ignore_case, word_bytes)
}

// Whether the tests are for the word's bytes from `start` on, in order.
spec fn Matcher.spell(self, tests: [Test], word: [u8], start: Size) -> Bool {
  start + tests.size <= word.size and every at, test in tests {
    test is :byte_is(position, expected)
      and position == start + at
      and expected == pattern_of(word[position], @ignore_case)
  }
}

spec fn Matcher.all_share(self, candidates: [Size], word: [u8], start: Size, end: Int) -> Bool {
  end <= word.size and @all_reach(candidates, end) and every index in candidates {
    every at in start..end { @keywords[index].word[at] == word[at] }
  }
}

proof fn Matcher.shared_first(
  self,
  tests: [Test],
  next: Step,
  candidates: [Size],
  word: [u8],
  start: Size,
  fallback: Answer?,
  run: Run,
) {
  require tests.size <= Size.max_items()

  spec end = start + tests.size

  require @spell(tests, word, start),
    @all_share(candidates, word, start, end),
    end <= run.input.size
  require every byte in word { byte == fold(byte, @ignore_case) }
  require @all_agree(candidates, start, run.input)
  require if @all_agree(candidates, end, run.input) {
    @picks(outcome(next, run), candidates, fallback, run.input)
  }

  claim @picks(outcome(:check(tests, fallback, next), run), candidates, fallback, run.input)

  prove every at in start..end {
    passes(tests[at - start], run.input) == (word[at] == fold(run.input[at], @ignore_case))
  }
}

// The shortest candidate is the fallback of those that are longer, unless it runs on.
proof fn Matcher.longer_first(
  self,
  given: Outcome,
  candidates: [Size],
  longer: [Size],
  shortest: Size,
  fallback: Answer?,
  inner: Answer?,
  input: [u8],
) {
  require candidates.has(shortest), shortest < @keywords.size

  spec length = @keywords[shortest].word.size

  require @all_agree(candidates, length, input)
  require every index in longer {
    candidates.has(index) and @keywords[index].word.size > length
  }

  require every index in candidates { @keywords[index].word.size == length or longer.has(index) }
  require if @runs_on(length, input) {
    inner == fallback
  } else {
    is_match_of(answer_or_default(inner), @keywords[shortest])
  }

  require @picks(given, longer, inner, input)

  claim @picks(given, candidates, fallback, input)
}

// Whether the group has just the candidates with its byte at the position, and there's one.
spec fn Matcher.is_group(self, group: Group, candidates: [Size], position: Size) -> Bool {
  @all_reach(candidates, position + 1)
    and group.members.size > 0
    and group.byte == fold(group.byte, @ignore_case)
    and (every index in group.members {
      candidates.has(index) and @byte(index, position) == group.byte
    })
    and every index in candidates {
      if @byte(index, position) == group.byte { group.members.has(index) }
    }
}

// Whether the case gives the answer that `branch` has to, if this run selects it.
spec fn Matcher.serves(
  self,
  case: Case,
  candidates: [Size],
  position: Size,
  known_length: Size,
  fallbacks: Fallbacks,
  run: Run,
) -> Bool {
  if run.input.size >= known_length
      and @all_agree(candidates, position, run.input)
      and selects(case.label, :byte(position), run.input) {
    @picks(
      outcome(case.body, run),
      candidates,
      @fallback_at(fallbacks, run.input[position]),
      run.input,
    )
  } else {
    true
  }
}

proof fn Matcher.one_more_byte(
  self,
  case: Case,
  candidates: [Size],
  group: Group,
  position: Size,
  known_length: Size,
  fallbacks: Fallbacks,
  run: Run,
) {
  require @is_group(group, candidates, position), case.label == pattern_of(group.byte, @ignore_case)
  require if run.input.size >= known_length and @all_agree(group.members, position + 1, run.input) {
    @picks(outcome(case.body, run), group.members, @fallback_at(fallbacks, group.byte), run.input)
  }

  claim @serves(case, candidates, position, known_length, fallbacks, run)
}
