import codec
import ./breakers { breakers_in }

const listed: List<Text> = ["\\\n", "??/\n", "*/"]
const counted = breakers_in(`// ${word}`, listed)

fn spelled(word: [u8]) -> Text { Speller([copy word], counted).spell(word) }

test "a word that's harmless is written as it is" {
  word = each(
    "",
    "is not",
    " a ",
    "a\tb",
    `"'`,
    "≤",
    "e\u{301}",
    "\u{1f469}\u{200d}\u{1f4bb}",
    `\n`,
    `\x0a`,
    "??/x",
    "/*",
    `${word}`,
  )
  expect spelled(word) == word
}

test "only the bytes at fault are escaped" {
  (word, expected) = each(
    ("a\r\nb", `a\x0d\x0ab`),
    ("\0\u{1b}\u{7f}", `\x00\x1b\x7f`),
    ("\u{85}\u{2028}", `\xc2\x85\xe2\x80\xa8`),
    ("é\u{202e}\u{2066}", `é\xe2\x80\xae\xe2\x81\xa6`),
    ("\u{feff}≤", `\xef\xbb\xbf≤`),
    (`\a\`, `\a\x5c`),
    ("\\ \t", `\ \x09`),
    ("??/??/", `??/??\x2f`),
    ("a*/b*/", `a*\x2fb*\x2f`),
  )
  expect spelled(word) == expected
}

expect spelled([0xe2, 0x89, 'a', 0xff]) == `\xe2\x89a\xff`
expect spelled([0xed, 0xa0, 0x80]) == `\xed\xa0\x80`
expect Speller([], []).spell(`*/\`) == `*/\`

test "an escape is never spelled like a part of a word" {
  speller = Speller([copy `\x0a`.bytes, copy `a\xxb`.bytes], [])
  expect speller.spell("\n") == `\xxx0a` and speller.spell(`\x0a`) == `\x0a`
}

// Words that are made of these often look like escapes, or have breakers.
table Part   | text: Str {
  backslash  | `\`
  x          | "x"
  digits     | "0a"
  line_break | "\n"
  space      | " "
  trigraph   | "??/"
  star       | "*"
  slash      | "/"
  accented   | "é"
}

fn read_back(text: Str, escape: Str) -> List<u8> {
  parts = text.split_text(escape)
  var word = copy parts[0].bytes
  for part in parts[1..] {
    word.extend(codec.from_hex(part[..2]) else panic("an escape has two hex digits"))
    word.extend(part[2..])
  }

  word
}

test "each word can be read back from its spelling, which has no breaker" (
  crowded: List<List<Part>>,
  others: List<List<u8>>,
) {
  words = crowded.map(parts => concat(parts.map(part => part.text.bytes))) + others
  speller = Speller(words, counted)
  for word in words {
    text = speller.spell(word)
    expect read_back(text, speller.escape) == word
    expect not listed.any(breaker => "{text.trim_end()}\n".contains(breaker))
  }
}
