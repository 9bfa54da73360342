// Decides which branches recognize a list of keywords.
import ./steps { Case, Pattern, Step, Subject, Test }

// A string to recognize, and the expression in the target's language that it stands for.
pub data Keyword { word: List<u8>, result: Text }

pub fn Keyword.new(word: [u8], result: Str) -> Keyword { Keyword { word, result } }

// Two keywords count as equal, but their results differ. These are their indexes in the list.
pub data Conflict { first: Size, second: Size }

Conflict is Shown {
  fn text(self) -> Text {
    "the keywords at indexes {@first} and {@second} count as equal, but their results differ"
  }
}

// The keywords, and how they're compared.
type Vocabulary { keywords: [Keyword], ignore_case: Bool }

pub fn build(keywords: [Keyword], ignore_case: Bool) -> Step fails Conflict {
  if keywords.is_empty() { return :missing }

  vocabulary = Vocabulary { keywords, ignore_case }
  var cases = List<Case>()
  indexes = List<Size>.filled_by(keywords.size, index => index)
  for length, group in indexes.group_by(index => keywords[index].word.size) {
    positions = List<Size>.filled_by(length, position => position)
    cases.push(Case { label: :exactly(length), body: vocabulary.separate(group, positions) })
  }

  switch_on(:length, cases)
}

// Tells the candidates apart, where they and the input are known to have the same length, and to
// agree everywhere but at the unread positions. Each candidate is an index into the keywords.
fn Vocabulary.separate(self, candidates: [Size], unread: [Size]) -> Step fails Conflict {
  // A byte that every candidate has is tested once here, and not again in each case below.
  var tests = List<Test>(), telling = List<Size>()
  for position in unread {
    byte = @byte(candidates[0], position)
    if candidates.all(index => @byte(index, position) == byte) {
      tests.push(Test { position, expected: @pattern(byte) })
    } else {
      telling.push(position)
    }
  }

  next: Step = if telling.is_empty() {
    :found(@shared_result(candidates))
  } else {
    @split(candidates, telling)
  }

  if tests.is_empty() { next } else { :check(tests, next) }
}

// Switches on the position that separates the candidates best.
fn Vocabulary.split(self, candidates: [Size], telling: [Size]) -> Step fails Conflict {
  best = @most_telling(candidates, telling)
  unread = telling.filter(position => position != best)

  var cases = List<Case>()
  for byte, group in candidates.group_by(index => @byte(index, best)) {
    cases.push(Case { label: @pattern(byte), body: @separate(group, unread) })
  }

  switch_on(:byte(best), cases)
}

// Returns a keyword's byte, in lower case if case is ignored.
fn Vocabulary.byte(self, index: Size, position: Size) -> u8 {
  byte = @keywords[index].word[position]
  if @ignore_case { byte.lower_ascii() } else { byte }
}

fn Vocabulary.pattern(self, byte: u8) -> Pattern {
  if @ignore_case and byte is 'a'..='z' { :either_case(byte) } else { :exactly(byte) }
}

// The cases are sorted so that the order of the keywords makes no difference to the code.
fn switch_on(subject: Subject, take cases: List<Case>) -> Step {
  cases.sort_by_int(case => match case.label {
    :exactly(value) => value
    :either_case(letter) => Int(letter)
  })

  :switch(subject, cases, :missing)
}

// Returns the first of the positions that leave the fewest pairs of candidates in the same case.
fn Vocabulary.most_telling(self, candidates: [Size], positions: [Size]) -> Size {
  var best = positions[0], fewest = Int.max_value()
  for position in positions {
    var seen = [0; 256], pairs = 0
    for index in candidates {
      byte = @byte(index, position)
      pairs += seen[byte]
      seen[byte] += 1
      if pairs >= fewest { break }
    }

    if pairs < fewest { (best, fewest) = (position, pairs) }
  }

  best
}

// Returns the result of candidates that nothing tells apart.
fn Vocabulary.shared_result(self, candidates: [Size]) -> Text fails Conflict {
  first = candidates[0]
  for second in candidates {
    if @keywords[second].result != @keywords[first].result { fail Conflict { first, second } }
  }

  @keywords[first].result
}
