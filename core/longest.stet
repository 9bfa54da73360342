// Decides which branches find the longest keyword at the start of the input. They read it from left
// to right and never go back, since each knows which shorter word to return if it gets no further.
import ./steps { Case, Match, Step, Test }
import ./tree { Conflict, Keyword, folded, pattern_of }
import ./word_set { WordBytes }

// The keywords, in lower case if case is ignored. A candidate is an index into them.
type Matcher { keywords: List<Keyword>, ignore_case: Bool, word_bytes: WordBytes }

// What to return if no candidate matches, which may depend on whether the next byte is a word byte.
data Fallbacks { at_word_byte: Match?, otherwise: Match? }

pub fn build(keywords: [Keyword], ignore_case: Bool, word_bytes: [u8]) -> Step fails Conflict {
  if keywords.is_empty() { return :missing }

  lowered = keywords.map(keyword => Keyword(folded(keyword.word, ignore_case), keyword.result))
  refuse_conflicts(lowered)
  matcher = Matcher {
    keywords: lowered,
    ignore_case,
    word_bytes: WordBytes(word_bytes, ignore_case),
  }

  matcher.follow(List<Size>.filled_by(keywords.size, index => index), 0, 0, none)
}

// How many bytes at the start of the input can affect the answer.
pub fn reach(keywords: [Keyword]) -> Int {
  (keywords.map(keyword => keyword.word.size).max() else 0) + 1
}

fn refuse_conflicts(keywords: [Keyword]) fails Conflict {
  var firsts = Map<List<u8>, Size>()
  for second, keyword in keywords {
    first = firsts.get_or_insert(keyword.word, second)
    if keywords[first].result != keyword.result { fail Conflict { first, second } }
  }
}

// Finds the longest of the candidates, which are known to agree with the input before `start`, or
// else returns the fallback. The input is known to have at least `known_length` bytes.
fn Matcher.follow(
  self,
  candidates: [Size],
  start: Size,
  known_length: Size,
  fallback: Match?,
) -> Step {
  first = candidates.min_by(index => @keywords[index].word.size) else panic("there's a candidate")
  shortest = @keywords[first]
  length = shortest.word.size

  // The bytes that all the candidates share need no switch.
  var tests = List<Test>(), end = start
  while end < length and candidates.all(index => @byte(index, end) == shortest.word[end]) {
    tests.push(:byte_is(end, pattern_of(shortest.word[end], @ignore_case)))
    end += 1
  }

  next = if end < length {
    @branch(candidates, end, length, Fallbacks { at_word_byte: fallback, otherwise: fallback })
  } else {
    @after_word(candidates, shortest, fallback)
  }

  checked = checking(tests, fallback, next)
  if length <= known_length {
    checked
  } else {
    :check([:length_at_least(length)], fallback, checked)
  }
}

// Goes on from the end of a word that the input starts with, to the candidates that are longer.
fn Matcher.after_word(self, candidates: [Size], keyword: Keyword, fallback: Match?) -> Step {
  word = match_of(keyword)
  is_bounded = keyword.word.last() is some(last) and @word_bytes.has(last)
  longer = candidates.filter(index => @keywords[index].word.size > word.length)
  if longer.is_empty() and not is_bounded { return :matched(word) }

  fallbacks = Fallbacks { at_word_byte: if is_bounded { fallback } else { word }, otherwise: word }
  next = @branch(longer, word.length, word.length + 1, fallbacks)
  :check([:length_at_least(word.length + 1)], word, next)
}

// Switches on a position that the input and all the candidates have. A case knows whether its own
// byte is a word byte, so only a byte that has no case needs a test for that.
fn Matcher.branch(
  self,
  candidates: [Size],
  position: Size,
  known_length: Size,
  fallbacks: Fallbacks,
) -> Step {
  // The cases are sorted so that the order of the keywords makes no difference to the code.
  groups = candidates.group_by(index => @byte(index, position))
  var cases = List<Case>()
  for byte in groups.keys().sorted() {
    fallback = if @word_bytes.has(byte) { fallbacks.at_word_byte } else { fallbacks.otherwise }
    body = @follow(groups[byte], position + 1, known_length, fallback)
    cases.push(Case { label: pattern_of(byte, @ignore_case), body })
  }

  otherwise = @fall_back(position, fallbacks)
  if cases.is_empty() { otherwise } else { :switch(:byte(position), cases, otherwise) }
}

// Returns one of the fallbacks, going by the input's byte at the position.
fn Matcher.fall_back(self, position: Size, fallbacks: Fallbacks) -> Step {
  last: Step = if fallbacks.otherwise is some(word) { :matched(word) } else { :missing }
  if fallbacks.at_word_byte == fallbacks.otherwise { return last }

  tests = @word_bytes.ranges.map(range => Test.byte_outside(position, range))
  checking(tests, fallbacks.at_word_byte, last)
}

inline fn Matcher.byte(self, index: Size, position: Size) -> u8 { @keywords[index].word[position] }

fn checking(take tests: List<Test>, fallback: Match?, take next: Step) -> Step {
  if tests.is_empty() { next } else { :check(tests, fallback, next) }
}

// In UTF-8, every byte but those from 80 to BF begins a character. So a character that the word has
// only the start of counts as one.
fn match_of(keyword: Keyword) -> Match {
  characters = keyword.word.count(byte => byte is not 0x80..=0xbf)
  Match { result: keyword.result, length: keyword.word.size, characters }
}
