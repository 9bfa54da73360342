// The lists, limits and inputs that the real compilers are tried on.
import keywords { Limits }
import random
import ./fixtures { tightest }

pub const all_limits: List<Limits> = [
  Limits {},
  Limits { max_nesting: 2, max_comparisons: 9 },
  tightest,
]

// Words of up to three pieces. Their characters have each width in UTF-8, and include ones that an
// encoder might fold, join, drop or refuse.
fn drawn_texts(edit rng: random.Rng) -> List<List<u8>> {
  scalars = "kK\u{212a}s\u{17f}e\u{301}\u{e9}\u{c9}? \0\u{fffd}\u{feff}\u{1f600}"

  // U+DC80, and then U+D83D and U+DE00, which would be U+1F600 in UTF-16.
  surrogates: List<List<u8>> = [[0xed, 0xb2, 0x80], [0xed, 0xa0, 0xbd, 0xed, 0xb8, 0x80]]
  pieces = scalars.char_list().map(scalar => "{scalar}".into_bytes()) + surrogates
  List.filled_by(
    80,
    _ => List.filled_by(rng.below(4), _ => pieces[rng.below(pieces.size)]).join([]),
  )
}

pub fn vocabularies() -> List<List<List<u8>>> {
  reserved = "if in int for do double else enum extern float goto long short signed sizeof static struct switch"
  headers = "Accept Accept-Charset Accept-Encoding Accept-Language Content-Length Content-Type Date ETag Host"
  awkward = [
    "",
    "'",
    "\"",
    "\\",
    "\\n",
    "\n",
    "\0",
    "a\0",
    "??/",
    "*/",
    "@[",
    "`\{",
    `${body}`,
    "é",
    "É",
    "\u{212a}",
    "k",
  ]
  var rng = random.new(1)
  crowded =
    List.filled_by(120, _ => List.filled_by(rng.below(7), _ => "aAbB@`".bytes[rng.below(6)]))
  [
    [],
    reserved.words().map(word => copy word.bytes),
    headers.words().map(word => copy word.bytes),
    awkward.map(word => copy word.bytes),
    crowded,
    drawn_texts(edit rng),
    // Every byte as a case, and every byte in a test.
    List.filled_by(256, byte => [u8(byte)]) + [List.filled_by(256, byte => u8(byte))],
    // Each switch can tell only one of these from the rest, so the tree is as deep as it can be.
    List.filled_by(24, odd => List.filled_by(24, at => u8(if at == odd { 'y' } else { 'x' }))),
  ]
}

// Words that could end a comment, hide the line after it, or mislead a compiler or its tools. With
// each byte by itself, they have every ASCII character and much that isn't UTF-8.
pub fn hard_to_comment() -> List<List<u8>> {
  texts = [
    "",
    `a\`,
    "\\ ",
    "\\\t",
    `\\`,
    "??/",
    "??/ ",
    "???/",
    "??=",
    "*/",
    "/*",
    "\r\n",
    "a\nb",
    "a\rb",
    `\n`,
    `\x0a`,
    "≤",
    "\u{85}a",
    "\u{2028}a",
    "\u{feff}",
    "\u{202e}",
    "\u{2066}",
    "\u{2069}",
    "\u{200d}",
    "\u{ffff}",
    "\"\"\"",
    "coding: none",
    "! a",
    "/ a",
  ]

  // What Go's tools look for in a comment, alone and with more around it.
  directives = [
    "+build", "go:build", "go:embed", "go:generate", "go:debug", "line", "export",
  ].flat_map(name => ["{name}", "{name} a", "{name} a:1", " {name}", "\t{name}\t!a", "//{name}"])
  texts.map(text => copy text.bytes)
    + directives.map(text => copy text.bytes)
    + List.filled_by(256, byte => [u8(byte)])
}

// Every input of one byte, and each word in each case, cut short, extended and with a bit flipped.
pub fn inputs_near(words: [List<u8>]) -> List<List<u8>> {
  var inputs: List<List<u8>> = List.filled_by(256, byte => [u8(byte)]) + [[]]
  for word in words {
    inputs.append([word, word.lower_ascii(), word.upper_ascii(), word + [0]])
    for at, byte in word {
      inputs.push(word[..at])
      for bit in [u8(1), 32, 128] { inputs.push(word[..at] + [byte ^ bit] + word[at + 1..]) }
    }
  }

  inputs
}
