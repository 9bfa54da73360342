// What both kinds of lookup share: the caller's keywords, when two of them count as equal, and what
// stands for one in the steps.
import ./meaning { Outcome }
import ./steps { Answer, Pattern }

// A string to recognize, and the expression in the target's language that it stands for.
pub data Keyword { word: List<u8>, result: Text }

pub fn Keyword.new(word: [u8], result: Str) -> Keyword { Keyword { word, result } }

// Two keywords count as equal, but their results differ. These are their indexes in the list.
pub data Conflict { first: Size, second: Size }

Conflict is Shown {
  fn text(self) -> Text {
    "the keywords at indexes {@first} and {@second} count as equal, but their results differ"
  }
}

// Whether two strings count as equal.
pub spec fn same_word(a: [u8], b: [u8], ignore_case: Bool) -> Bool {
  a.size == b.size and every at in 0..a.size { same_byte(a[at], b[at], ignore_case) }
}

pub spec fn same_byte(a: u8, b: u8, ignore_case: Bool) -> Bool {
  a == b
    or (ignore_case and (('A' <= a <= 'Z' and b == a + 32) or ('A' <= b <= 'Z' and a == b + 32)))
}

// Whether that's how the word is shown: as it is, or with A to Z in lower case if case is ignored.
pub spec fn is_shown_as(word: [u8], shown: [u8], ignore_case: Bool) -> Bool {
  shown.size == word.size and every at, byte in word {
    shown[at] == if ignore_case and 'A' <= byte <= 'Z' { byte + 32 } else { byte }
  }
}

// Whether the outcome, in either kind of lookup, is from a place that names the keyword's word.
pub spec fn names(given: Outcome, keyword: Keyword, ignore_case: Bool) -> Bool {
  given is :answer(answer) and is_shown_as(keyword.word, answer.word.value, ignore_case)
}

// Whether the two keywords count as equal, and have different results.
pub spec fn is_conflict(keywords: [Keyword], first: Int, second: Int, ignore_case: Bool) -> Bool {
  0 <= first < keywords.size
    and 0 <= second < keywords.size
    and same_word(keywords[first].word, keywords[second].word, ignore_case)
    and keywords[first].result != keywords[second].result
}

pub spec fn is_consistent(keywords: [Keyword], ignore_case: Bool) -> Bool {
  every first in 0..keywords.size {
    every second in 0..keywords.size { not is_conflict(keywords, first, second, ignore_case) }
  }
}

pub fn folded(word: [u8], ignore_case: Bool) -> List<u8> {
  if ignore_case { word.lower_ascii() } else { word }
}

// Returns what matches a byte of a folded word.
pub fn pattern_of(byte: u8, ignore_case: Bool) -> Pattern {
  if ignore_case and byte is 'a'..='z' { :either_case(byte) } else { :exactly(byte) }
}

// In UTF-8, every byte but those from 80 to BF begins a character. So a character that the word has
// only the start of counts as one.
pub fn answer_for(take word: List<u8>, take value: Text) -> Answer {
  claim result.word.value == old word and result.result == old value
  claim result.length == (old word).size

  (length, characters) = (word.size, word.count(byte => byte is not 0x80..=0xbf))
  Answer { word: Frozen.of(word), result: value, length, characters }
}
