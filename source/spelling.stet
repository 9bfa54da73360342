// Spells a word, which may be any bytes, so that it can stand in a comment.
import ./breakers { Breaker }

pub type Speller {
  // What goes before an escaped byte's two hex digits.
  pub readonly escape: Text,
  breakers: List<Breaker>,
}
  claim is_one_line(@escape)

// Whether there's no byte that ends a line, or a C string.
spec fn is_one_line(text: [u8]) -> Bool {
  every byte in text { byte is not '\n' | '\r' | 0 }
}

// The escape is `\x`, with as many more x's as it takes to be in none of the words. So an escaped
// word is never taken for one that's written as it is.
pub fn Speller.new(words: [List<u8>], take breakers: List<Breaker>) -> Speller {
  claim every word in words { not word.contains(result.escape) }

  var escape = `\x`
  while words.any(word => word.contains(escape)) {
    decreases words.sum(word => word.size) - escape.size

    escape.push('x')
  }

  Speller { escape, breakers }
}

// Returns the word as it is, but for the bytes that have to be escaped.
pub fn Speller.spell(self, word: [u8]) -> Text {
  // No word can get out of its comment by starting a new line.
  claim is_one_line(result)

  var spelled = "", at = 0
  while at < word.size {
    decreases word.size - at

    if word.decode_char(at) is some((character, size))
        and is_harmless(character)
        and not @breakers.any(breaker => breaker.ends_at(word, at + size)) {
      spelled.push_char(character)
      at += size
    } else {
      spelled.add("{@escape}{word[at].hex(2)}")
      at += 1
    }
  }

  spelled
}

// The others end a line, make a compiler refuse the file, or change how the line is displayed.
table is_harmless(character: Char) -> Bool {
  '\t'                                   => true
  '\0'..='\u{1f}' or '\u{7f}'..='\u{9f}' => false              // Control characters
  '\u{2028}' or '\u{2029}'               => false              // Line and paragraph separators
  '\u{202a}'..='\u{202e}' or '\u{2066}'..='\u{2069}' => false  // Changes of direction
  '\u{feff}'                             => false              // A byte order mark
  else                                   => true
}
