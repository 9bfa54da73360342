// The generated code, before it's put in any target's syntax.

// What a switch looks at: the input's length, or its byte at a position.
pub type Subject = length | byte(Size)

pub type SmallLetter = u8 where 'a' <= it <= 'z'

// What a length or a byte is compared with.
pub type Pattern = exactly(Int) | either_case(SmallLetter)

// The bytes from one to another, including both.
pub data ByteRange { low: u8, high: u8 }

// What has to be true of the input for a check to go on.
pub type Test = byte_is(Size, Pattern) | byte_outside(Size, ByteRange) | length_at_least(Size)

pub data Case { label: Pattern, body: Step }

// A word that's the whole input, and its result. Here and in a Match, the word is in lower case if
// case is ignored.
pub data Found { word: List<u8>, result: Text }

// A word that the input starts with, its result, and how long it is in bytes and in characters. The
// word is shared, since a long one may be the fallback of a great many checks.
pub data Match { word: Frozen<List<u8>>, result: Text, length: Size, characters: Size }

// Every step ends by returning from the generated function, so no case falls through to the next.
pub type Step =
  | found(Found)
  | matched(Match)
  | missing
  // Goes on to the step unless a test fails. Then it returns the match, or with none the default.
  | check(List<Test>, Match?, Step)
  // Goes on to the step if no case matches.
  | switch(Subject, List<Case>, Step)
  // Returns what the helper at this index returns.
  | call(Size)

// A function calls only the helpers that come before it, so none needs a forward declaration.
pub data Program { helpers: List<Step>, entry: Step }
