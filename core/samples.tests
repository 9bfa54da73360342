// What the tests share: small vocabularies, a plain lookup, and a way to run steps.
import ./keyword_list { Keyword }
import ./steps { Answer, Pattern, Step, Test }

// With so few bytes, words often share some. `@` and the backtick differ in the same bit as the two
// cases of a letter do, and so do the last two.
pub table Symbol | byte: u8 {
  small_a        | 'a'
  capital_a      | 'A'
  small_z        | 'z'
  capital_z      | 'Z'
  at_sign        | '@'
  backtick       | '`'
  zero           | 0
  high           | 0xc1
  higher         | 0xe1
}

pub type Word = List<Symbol> where it.size <= 5
pub type SmallLimit = Int where 1 <= it <= 12

// Drawn Words seldom have much in common. These always do, so that their tree is deep.
pub data CrowdedWord { is_letter: [Bool; 4] }

pub fn CrowdedWord.symbols(self) -> Word {
  @is_letter.map(is_letter => if is_letter { Symbol.capital_z } else { Symbol.at_sign })
}

// The words and some of their starts, since drawn words seldom begin with one another.
pub data Family { word: CrowdedWord, tail: Word, has_start: [Bool; 6] }

pub fn words_of(families: [Family]) -> List<Word> {
  var words = List<Word>()
  for family in families {
    whole = family.word.symbols() + family.tail.first_items(1)
    words.push(family.tail)
    for size, is_listed in family.has_start {
      if is_listed { words.push(whole.first_items(size)) }
    }
  }

  words
}

pub type Families = List<Family> where it.size <= 4

pub fn spell(word: Word) -> List<u8> { word.map(symbol => symbol.byte) }

// Gives each word a result that only its equals share.
pub fn vocabulary(words: [Word], ignore_case: Bool) -> List<Keyword> {
  words.map(word => {
    key = if ignore_case { spell(word).lower_ascii() } else { spell(word) }
    Keyword(spell(word), "word{key.map(byte => "_{byte}").join("")}")
  })
}

// Gives each word itself as its result.
pub fn named(words: [Text]) -> List<Keyword> { words.map(word => Keyword(word, word)) }

// What the steps have for one of those, if it's ASCII.
pub fn ascii_answer(word: Str) -> Answer {
  Answer {
    word: Frozen.of(copy word.bytes),
    result: word,
    length: word.size,
    characters: word.size,
  }
}

// The words, in each case, and all that are one byte away from any of them.
pub fn near_misses(keywords: [Keyword]) -> List<List<u8>> {
  var inputs: List<List<u8>> = [[]]
  for keyword in keywords {
    word = keyword.word
    inputs.append([word, word.lower_ascii(), word.upper_ascii()])
    for symbol in Symbol.all { inputs.push(word + [symbol.byte]) }
    for at in 0..word.size {
      inputs.push(word[..at] + word[at + 1..])
      for symbol in Symbol.all { inputs.push(word[..at] + [symbol.byte] + word[at + 1..]) }
    }
  }

  inputs
}

// Those, and each start of a word.
pub fn near_starts(keywords: [Keyword]) -> List<List<u8>> {
  starts = keywords.flat_map(each => List.filled_by(each.word.size, size => copy each.word[..size]))
  near_misses(keywords) + starts
}

pub fn count_as_equal(a: [u8], b: [u8], ignore_case: Bool) -> Bool {
  if ignore_case { a.equals_no_case_ascii(b) } else { a == b }
}

// The model, which searches the list from its start.
pub fn plain_lookup(keywords: [Keyword], input: [u8], ignore_case: Bool) -> Text? {
  keywords.first_where(keyword => count_as_equal(keyword.word, input, ignore_case))?.result
}

// The model of a longest match, which tries every word in the list.
pub fn plain_longest(
  keywords: [Keyword],
  input: [u8],
  ignore_case: Bool,
  word_bytes: [u8],
) -> Keyword? {
  in_word =
    input.map(byte => word_bytes.any(listed => count_as_equal([listed], [byte], ignore_case)))
  matching = keywords.filter(keyword => {
    size = keyword.word.size
    runs_on = 0 < size < input.size and in_word[size - 1] and in_word[size]
    count_as_equal(keyword.word, input.first_items(size), ignore_case) and not runs_on
  })

  matching.max_by(keyword => keyword.word.size)
}

// How the tests write a longest match's answer.
pub fn answer_of(result: Str, length: Size) -> Text { "{result} {length}" }

fn passes(test: Test, input: [u8]) -> Bool {
  match test {
    :byte_is(position, expected) => matches(expected, input[position])
    :byte_outside(position, range) => input[position] < range.low or input[position] > range.high
    :length_at_least(length) => input.size >= length
  }
}

// What a lookup of the whole input would return, or none for the default.
pub fn interpret(step: Step, input: [u8], helpers: [Step] = []) -> Text? {
  follow(step, input, helpers)?.result
}

// What a longest match would return, or none for the default.
pub fn interpret_longest(step: Step, input: [u8], helpers: [Step] = []) -> Text? {
  follow(step, input, helpers).map(answer => answer_of(answer.result, answer.length))
}

// Does what the generated code would. A read past the end of the input panics.
fn follow(step: Step, input: [u8], helpers: [Step]) -> Answer? {
  match step {
    :answer(answer) => answer
    :missing => none
    :call(index) => follow(helpers[index], input, helpers[..index])
    :check(tests, fallback, next) => {
      if tests.any(test => not passes(test, input)) { return fallback }
      follow(next, input, helpers)
    }
    :switch(subject, cases, otherwise) => {
      value: Int = match subject {
        :length => input.size
        :byte(position) => input[position]
      }

      matching = cases.filter(case => matches(case.label, value))
      expect matching.size <= 1
      if matching.is_empty() {
        follow(otherwise, input, helpers)
      } else {
        follow(matching[0].body, input, helpers)
      }
    }
  }
}

pub fn matches(pattern: Pattern, value: Int) -> Bool {
  match pattern {
    :exactly(expected) => value == expected
    :either_case(letter) => value == letter or value == letter.upper_ascii()
  }
}
