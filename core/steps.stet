// The generated code, before it's put in any target's syntax.

// What a switch looks at: the input's length, or its byte at a position.
pub type Subject = length | byte(Size)

pub type SmallLetter = u8 where 'a' <= it <= 'z'

// What a length or a byte is compared with.
pub type Pattern = exactly(Int) | either_case(SmallLetter)

// The bytes from one to another, including both.
pub data ByteRange { low: u8, high: u8 }

// What has to be true of the input for a check to go on.
pub type Test = byte_is(Size, Pattern) | byte_outside(Size, ByteRange) | length_at_least(Size)

pub data Case { label: Pattern, body: Step }

// A listed word that the input is, or starts with, as both kinds of lookup answer with it. Only a
// longest match writes the word's length, which is here in bytes and in characters. The word is in
// lower case if case is ignored. It's shared, since a long one may be the fallback of a great many
// checks.
pub data Answer { word: Frozen<List<u8>>, result: Text, length: Size, characters: Size }

// Every step ends by returning from the generated function, so no case falls through to the next.
pub type Step =
  | answer(Answer)
  // Returns the default.
  | missing
  // Goes on to the step unless a test fails. Then it returns the answer, or with none the default.
  | check(List<Test>, Answer?, Step)
  // Goes on to the step if no case matches.
  | switch(Subject, List<Case>, Step)
  // Returns what the helper at this index returns.
  | call(Size)

// A function calls only the helpers that come before it, so none needs a forward declaration.
pub data Program { helpers: List<Step>, entry: Step }
