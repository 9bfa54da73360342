// How a target language writes each part of a lookup.
import ./template { BadTemplate, Template, parse }

// Each field is a template, in which a placeholder such as `${body}` is filled in, and `$${` stands
// for a plain `${`. The templates choose the names of the input's parameters.
pub data Syntax {
  // All of the output, around `${functions}`. It may use `${name}`.
  file: Text = "$\{functions}\n",
  // The lookup's own function, around `${body}`. It may use `${name}` and `${type}`.
  function: Text,
  // A helper with its `${number}`, around `${body}`. It may use `${name}` and `${type}`.
  helper: Text,
  // An expression that passes the input to the helper with this `${number}`. It may use `${name}`.
  call: Text,
  // A statement that returns `${value}`.
  answer: Text,
  // An expression for the input's length in bytes.
  length: Text,
  // An expression for the byte at `${position}`, which counts from 0. It has to give 0 to 255.
  byte: Text,
  // A literal that's equal to the byte of a printable ASCII `${character}`, which is never a quote
  // or a backslash. If this is none, every byte is written as a decimal number.
  character: Text? = none,
  // A statement around `${cases}`, which may use `${subject}`. If no case matches, it has to go on
  // to the next statement.
  switch: Text,
  // Runs `${body}` if the subject is `${value}`. It may use `${subject}`. A body always returns.
  case: Text,
  // Runs `${body}` if the subject is the letter `${lower}` or `${upper}`. It may use `${subject}`.
  letter_case: Text,
  // A statement that runs `${body}` if `${condition}` is true.
  guard: Text,
  // A condition that `${subject}` isn't `${value}`.
  differs: Text,
  // A condition that `${subject}` is neither `${lower}` nor `${upper}`. It needn't use both.
  letter_differs: Text,
  // What goes between two conditions, for one that's true if either is.
  either: Text,
}

// A Syntax whose templates have been read and checked.
pub data Templates {
  file: Template,
  function: Template,
  helper: Template,
  call: Template,
  answer: Template,
  length: Template,
  byte: Template,
  character: Template?,
  switch: Template,
  case: Template,
  letter_case: Template,
  guard: Template,
  differs: Template,
  letter_differs: Template,
  either: Template,
}

pub fn read_templates(syntax: Syntax) -> Templates fails BadTemplate {
  Templates {
    file: parse("file", syntax.file, [:functions], [:name]),
    function: parse("function", syntax.function, [:body], [:name, :type]),
    helper: parse("helper", syntax.helper, [:number, :body], [:name, :type]),
    call: parse("call", syntax.call, [:number], [:name]),
    answer: parse("answer", syntax.answer, [:value]),
    length: parse("length", syntax.length, []),
    byte: parse("byte", syntax.byte, [:position]),
    character: syntax.character.map(text => parse("character", text, [:character])),
    switch: parse("switch", syntax.switch, [:cases], [:subject]),
    case: parse("case", syntax.case, [:value, :body], [:subject]),
    letter_case: parse("letter_case", syntax.letter_case, [:body], [:subject, :lower, :upper]),
    guard: parse("guard", syntax.guard, [:condition, :body]),
    differs: parse("differs", syntax.differs, [:subject, :value]),
    letter_differs: parse("letter_differs", syntax.letter_differs, [:subject], [:lower, :upper]),
    either: parse("either", syntax.either, []),
  }
}
