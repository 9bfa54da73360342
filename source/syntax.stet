// How a target language writes each part of a lookup.
import ./breakers { Preset }
import ./template { BadTemplate, Slot, Template, parse }

// Each field is a template, in which a placeholder such as `${body}` is filled in, and `$${` stands
// for a plain `${`. The templates choose the names of the input's parameters and of the helpers. So
// that those hide none of the caller's, make them with `${fresh}`, which any template may use. It's
// a name that's nowhere in the lookup's own code.
pub data Syntax {
  // All of the output, around `${functions}`. It may use `${name}`.
  file: Text = "$\{functions}\n",
  // The lookup's own function, around `${body}`. It may use `${name}` and `${type}`.
  function: Text,
  // A helper with its `${number}`, around `${body}`. It may use `${name}` and `${type}`.
  helper: Text,
  // An expression that passes the input to the helper with this `${number}`. It may use `${name}`.
  call: Text,
  // A statement that returns `${value}`.
  answer: Text,
  // An expression for the input's length in bytes.
  length: Text,
  // An expression for the byte at `${position}`, which counts from 0. It has to give 0 to 255.
  byte: Text,
  // A literal that's equal to the byte of a printable ASCII `${character}`, which is never a quote
  // or a backslash. If this is none, every byte is written as a decimal number.
  character: Text? = none,
  // A statement around `${cases}`. If it doesn't use `${subject}`, each case has to. If no case
  // matches, it has to go on to the next statement.
  switch: Text,
  // Runs `${body}` if the subject is `${value}`. It may use `${subject}`. A body always returns.
  case: Text,
  // Runs `${body}` if the subject is the letter `${lower}` or `${upper}`. It may use `${subject}`.
  letter_case: Text,
  // A statement that runs `${body}` if `${condition}` is true.
  guard: Text,
  // A condition that `${subject}` isn't `${value}`.
  differs: Text,
  // A condition that `${subject}` is neither `${lower}` nor `${upper}`. It needn't use both.
  letter_differs: Text,
  // What goes between two conditions, for one that's true if either is.
  either: Text,

  // A comment that names a `${word}`, for the end of a line. It's needed only for comments.
  comment: Text = "",
  // The texts that a comment can't hold. Where a word has one, its last byte is escaped. One that
  // ends in a line feed counts only at the very end of the line, but for C's two, a `\` and a `??/`
  // there, which count with final blanks after them too. Those two are the default. The whole rule
  // is in breakers.stet.
  comment_breakers: List<Text> = Preset.unknown.comment_breakers,
  // More breakers, with the same rule for line feeds and final blanks, which a target sets for its
  // language. They're apart from the others so that a syntax that starts from the target keeps
  // them, whatever `comment_breakers` it gives.
  target_breakers: List<Text> = Preset.unknown.target_breakers,

  // The rest are only for a longest match, and a syntax that's never used for one can leave them
  // out.

  // These three take the place of `function`, `helper` and `call`, and pass a length back too. The
  // first may use `${reach}`, which is how many of the input's bytes can affect the answer.
  longest_function: Text = "",
  longest_helper: Text = "",
  longest_call: Text = "",
  // A statement that returns `${value}` and its `${length}`. It may use `${name}`. What a helper
  // gave is still returned by `answer`.
  longest_answer: Text = "",
  // For a target that counts some inputs in characters, an expression for a match's length, which
  // is `${length}` bytes or that many `${characters}`. It's used only where those differ.
  text_length: Text? = none,
  // A condition that the length, which is `${subject}`, is less than `${value}`.
  shorter: Text = "",
  // A condition that the byte `${subject}` is from `${low}` to `${high}`, including both.
  between: Text = "",
}

// The templates of a Syntax for one kind of lookup, which have been read and checked.
pub type Templates {
  pub readonly file: Template,
  pub readonly function: Template,
  pub readonly helper: Template,
  pub readonly call: Template,
  // Returns a word's result or the default. Like the three above, it depends on the kind of lookup.
  pub readonly answer: Template,
  // Returns what a helper gave, just as it is. It's the syntax's `answer` in both kinds.
  pub readonly pass_on: Template,
  pub readonly length: Template,
  pub readonly byte: Template,
  pub readonly character: Template?,
  pub readonly switch: Template,
  pub readonly case: Template,
  pub readonly letter_case: Template,
  pub readonly guard: Template,
  pub readonly differs: Template,
  pub readonly letter_differs: Template,
  pub readonly either: Template,
  pub readonly text_length: Template?,
  pub readonly shorter: Template,
  pub readonly between: Template,
}
  // The printer has a value for a number, and the two cases of a letter, but never both.
  claim @case.uses_only([:subject, :value, :body]) and @differs.uses_only([:subject, :value])
  claim @letter_case.uses_only([:subject, :lower, :upper, :body])
    and @letter_differs.uses_only([:subject, :lower, :upper])

pub fn read_templates(syntax: Syntax) -> Templates fails BadTemplate {
  // Each case has to name the subject if the switch doesn't.
  switch = parse("switch", syntax.switch, [:cases], [:subject])
  in_each_case: List<Slot> = if switch.has(:subject) { [:body] } else { [:subject, :body] }

  Templates {
    file: parse("file", syntax.file, [:functions], [:name]),
    function: parse("function", syntax.function, [:body], [:name, :type]),
    helper: parse("helper", syntax.helper, [:number, :body], [:name, :type]),
    call: parse("call", syntax.call, [:number], [:name]),
    answer: parse("answer", syntax.answer, [:value]),
    pass_on: parse("answer", syntax.answer, [:value]),
    length: parse("length", syntax.length, []),
    byte: parse("byte", syntax.byte, [:position]),
    character: syntax.character.map(text => parse("character", text, [:character])),
    switch,
    case: parse("case", syntax.case, in_each_case + [:value], [:subject]),
    letter_case: parse_for_letter("letter_case", syntax.letter_case, in_each_case),
    guard: parse("guard", syntax.guard, [:condition, :body]),
    differs: parse("differs", syntax.differs, [:subject, :value]),
    letter_differs: parse_for_letter("letter_differs", syntax.letter_differs, [:subject]),
    either: parse("either", syntax.either, []),
    // A lookup of the whole input has no use for the rest.
    text_length: none,
    shorter: Template.blank(),
    between: Template.blank(),
  }
}

pub fn read_longest_templates(syntax: Syntax) -> Templates fails BadTemplate {
  Templates {
    ..read_templates(syntax),
    function: parse("longest_function", syntax.longest_function, [:body], [:name, :type, :reach]),
    helper: parse("longest_helper", syntax.longest_helper, [:number, :body], [:name, :type]),
    call: parse("longest_call", syntax.longest_call, [:number], [:name]),
    answer: parse("longest_answer", syntax.longest_answer, [:value, :length], [:name]),
    text_length: syntax.text_length.map(
      text => parse("text_length", text, [:characters], [:length])
    ),
    shorter: parse("shorter", syntax.shorter, [:subject, :value]),
    between: parse("between", syntax.between, [:subject, :low, :high]),
  }
}

pub fn read_comment(syntax: Syntax) -> Template fails BadTemplate {
  parse("comment", syntax.comment, [:word])
}

// One of the letter's two cases is enough, since a target can fold the subject to that one.
fn parse_for_letter(field: Str, text: Str, required: [Slot]) -> Template fails BadTemplate {
  template = parse(field, text, required, [:subject, :lower, :upper])
  if not template.has(:lower) and not template.has(:upper) {
    fail BadTemplate { field, problem: :lacks("lower") }
  }

  template
}
