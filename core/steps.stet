// The generated code, before it's put in any target's syntax.

// What a switch looks at: the input's length, or its byte at a position.
pub type Subject = length | byte(Size)

pub type SmallLetter = u8 where 'a' <= it <= 'z'

// What a length or a byte is compared with.
pub type Pattern = exactly(Int) | either_case(SmallLetter)

pub data Test { position: Size, expected: Pattern }
pub data Case { label: Pattern, body: Step }

// Every step ends by returning from the generated function, so no case falls through to the next.
pub type Step =
  | found(Text)
  | missing
  // Returns the default if a test fails, and otherwise goes on to the step.
  | check(List<Test>, Step)
  // Goes on to the step if no case matches.
  | switch(Subject, List<Case>, Step)
  // Returns what the helper at this index returns.
  | call(Size)

// A function calls only the helpers that come before it, so none needs a forward declaration.
pub data Program { helpers: List<Step>, entry: Step }
