// What the tests share: small vocabularies, a plain lookup, and a way to run steps.
import ./steps { Step }
import ./tree { Keyword }

// With so few bytes, words often share some. `@` and the backtick differ in the same bit as the two
// cases of a letter do, and so do the last two.
pub table Symbol | byte: u8 {
  small_a        | 'a'
  capital_a      | 'A'
  small_z        | 'z'
  capital_z      | 'Z'
  at_sign        | '@'
  backtick       | '`'
  zero           | 0
  high           | 0xc1
  higher         | 0xe1
}

pub type Word = List<Symbol> where it.size <= 5

pub fn spell(word: Word) -> List<u8> { word.map(symbol => symbol.byte) }

// Gives each word a result that only its equals share.
pub fn vocabulary(words: [Word]) -> List<Keyword> {
  words.map(word => Keyword(spell(word), "word{spell(word).map(byte => "_{byte}").join("")}"))
}

// Gives each word itself as its result.
pub fn named(words: [Text]) -> List<Keyword> { words.map(word => Keyword(word, word)) }

// The words, and all that are one byte away from any of them.
pub fn near_misses(keywords: [Keyword]) -> List<List<u8>> {
  var inputs: List<List<u8>> = [[]]
  for keyword in keywords {
    word = keyword.word
    inputs.push(word)
    for symbol in Symbol.all { inputs.push(word + [symbol.byte]) }
    for at in 0..word.size {
      inputs.push(word[..at] + word[at + 1..])
      for symbol in Symbol.all { inputs.push(word[..at] + [symbol.byte] + word[at + 1..]) }
    }
  }

  inputs
}

// The model, which searches the list from its start.
pub fn plain_lookup(keywords: [Keyword], input: [u8]) -> Text? {
  keywords.first_where(keyword => keyword.word == input)?.result
}

// Does what the generated code would. A read past the end of the input panics.
pub fn interpret(step: Step, input: [u8]) -> Text? {
  match step {
    :found(result) => result
    :missing => none
    :check(tests, next) => {
      if tests.any(test => input[test.position] != test.expected) { return none }
      interpret(next, input)
    }
    :switch(subject, cases, otherwise) => {
      value: Int = match subject {
        :length => input.size
        :byte(position) => input[position]
      }

      matching = cases.filter(case => case.label == value)
      expect matching.size <= 1
      if matching.is_empty() {
        interpret(otherwise, input)
      } else {
        interpret(matching[0].body, input)
      }
    }
  }
}
