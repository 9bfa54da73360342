// The syntax of some common languages. To change a part of one, copy the rest, as in
// `Syntax { ..targets.c, character: none }`.
//
// Every name that these declare has `${fresh}` in it, so that it hides no name that a result uses.

pub module

import ./keywords { Syntax }
import ./source/breakers { Preset }

// For C99 or C++: `type name(const char *text, size_t size)`. The text needs no NUL at its end.
// The parameters end in _, because a macro can paste together a name like kw_size that's in no
// result. A longest match takes a `size_t *length` too.
pub const c: Syntax = Syntax {
  file: `
    #include <stddef.h>

    ${functions}

    `,
  function: `
    ${type} ${name}(const char *${fresh}_text_, size_t ${fresh}_size_) {
      const unsigned char *${fresh} = (const unsigned char *)${fresh}_text_;
      (void)${fresh}, (void)${fresh}_size_;
      ${body}
    }
    `,
  helper: `
    static ${type} ${name}_${fresh}_part${number}(const unsigned char *${fresh}, size_t ${fresh}_size_) {
      (void)${fresh}, (void)${fresh}_size_;
      ${body}
    }
    `,
  call: `${name}_${fresh}_part${number}(${fresh}, ${fresh}_size_)`,
  answer: `return ${value};`,
  length: `${fresh}_size_`,
  byte: `${fresh}[${position}]`,
  character: `'${character}'`,
  switch: `
    switch (${subject}) {
    ${cases}
    }
    `,
  case: `
    case ${value}:
      ${body}
    `,
  letter_case: `
    case ${lower}: case ${upper}:
      ${body}
    `,
  guard: `if (${condition}) ${body}`,
  differs: `${subject} != ${value}`,
  letter_differs: `(${subject} | 32) != ${lower}`,
  either: " || ",
  comment: `// ${word}`,
  comment_breakers: Preset.c.comment_breakers,
  target_breakers: Preset.c.target_breakers,
  longest_function: `
    ${type} ${name}(const char *${fresh}_text_, size_t ${fresh}_size_, size_t *${fresh}_length_) {
      const unsigned char *${fresh} = (const unsigned char *)${fresh}_text_;
      (void)${fresh}, (void)${fresh}_size_;
      ${body}
    }
    `,
  longest_helper: `
    static ${type} ${name}_${fresh}_part${number}(const unsigned char *${fresh}, size_t ${fresh}_size_, size_t *${fresh}_length_) {
      (void)${fresh}, (void)${fresh}_size_;
      ${body}
    }
    `,
  longest_call: `${name}_${fresh}_part${number}(${fresh}, ${fresh}_size_, ${fresh}_length_)`,
  longest_answer: `{ *${fresh}_length_ = ${length}; return ${value}; }`,
  shorter: `${subject} < ${value}`,
  // Two plain comparisons would get a warning for a range that has 0 or 255.
  between: `(unsigned)(${subject} - ${low}) <= ${high} - ${low}`,
}

// For Go: `func name(text string) type`. The package clause is the caller's to add. A longest
// match takes a `length *int` too, since the type may already be several values.
pub const go: Syntax = Syntax {
  function: "func $\{name}($\{fresh} string) $\{type} \{\n\t$\{body}\n}",
  // The name doesn't come first, or an exported lookup's helpers would be exported too.
  helper: "func $\{fresh}$\{name}Part$\{number}($\{fresh} string) $\{type} \{\n\t$\{body}\n}",
  call: `${fresh}${name}Part${number}(${fresh})`,
  answer: `return ${value}`,
  length: `len(${fresh})`,
  byte: `${fresh}[${position}]`,
  character: `'${character}'`,
  switch: "switch $\{subject} \{\n$\{cases}\n}",
  case: "case $\{value}:\n\t$\{body}",
  letter_case: "case $\{lower}, $\{upper}:\n\t$\{body}",
  guard: "if $\{condition} \{\n\t$\{body}\n}",
  differs: `${subject} != ${value}`,
  letter_differs: `${subject}|32 != ${lower}`,
  either: " || ",
  comment: `// ${word}`,
  comment_breakers: Preset.go.comment_breakers,
  target_breakers: Preset.go.target_breakers,
  longest_function: "func $\{name}($\{fresh} string, $\{fresh}Length *int) $\{type} \{\n\t$\{body}\n}",
  longest_helper: "func $\{fresh}$\{name}Part$\{number}($\{fresh} string, $\{fresh}Length *int) $\{type} \{\n\t$\{body}\n}",
  longest_call: `${fresh}${name}Part${number}(${fresh}, ${fresh}Length)`,
  longest_answer: "*$\{fresh}Length = $\{length}\nreturn $\{value}",
  shorter: `${subject} < ${value}`,
  between: `${subject}-${low} <= ${high}-${low}`,
}

// For Rust: `pub fn name(text: &[u8]) -> type`. The warnings that it allows come from a switch with
// all 256 cases, and from an empty list. A longest match returns `(type, usize)`, since with a
// second reference for the length, a type like `&str` would need its lifetime written.
pub const rust: Syntax = Syntax {
  function: `
    #[allow(unreachable_patterns, unused_variables)]
    pub fn ${name}(${fresh}: &[u8]) -> ${type} {
        ${body}
    }
    `,
  helper: `
    #[allow(unreachable_patterns)]
    fn ${name}_${fresh}_part${number}(${fresh}: &[u8]) -> ${type} {
        ${body}
    }
    `,
  call: `${name}_${fresh}_part${number}(${fresh})`,
  answer: `return ${value};`,
  length: `${fresh}.len()`,
  byte: `${fresh}[${position}]`,
  character: `b'${character}'`,
  switch: `
    match ${subject} {
        ${cases}
        _ => {}
    }
    `,
  case: `
    ${value} => {
        ${body}
    }
    `,
  letter_case: `
    ${lower} | ${upper} => {
        ${body}
    }
    `,
  guard: `if ${condition} { ${body} }`,
  differs: `${subject} != ${value}`,
  letter_differs: `(${subject} | 32) != ${lower}`,
  either: " || ",
  comment: `// ${word}`,
  comment_breakers: Preset.rust.comment_breakers,
  target_breakers: Preset.rust.target_breakers,
  // Each result is the body of a function that returns the caller's type, as it is in a lookup of
  // the whole input. Written straight into the tuple, it couldn't use `?` or `return`.
  longest_function: `
    #[allow(unreachable_patterns, unused_variables)]
    pub fn ${name}(${fresh}: &[u8]) -> (${type}, usize) {
        ${body}
    }

    fn ${name}_${fresh}_answer<T${fresh}>(${fresh}: fn() -> T${fresh}, ${fresh}_length: usize) -> (T${fresh}, usize) {
        (${fresh}(), ${fresh}_length)
    }
    `,
  longest_helper: `
    #[allow(unreachable_patterns)]
    fn ${name}_${fresh}_part${number}(${fresh}: &[u8]) -> (${type}, usize) {
        ${body}
    }
    `,
  longest_call: `${name}_${fresh}_part${number}(${fresh})`,
  longest_answer: `return ${name}_${fresh}_answer(|| ${value}, ${length});`,
  shorter: `${subject} < ${value}`,
  between: `${subject}.wrapping_sub(${low}) <= ${high} - ${low}`,
}

// For Python 3.10 or later: `def name(text: str | bytes | bytearray | memoryview) -> type`. A str
// stands for its UTF-8 bytes, and a view for `bytes(view)`. A longest match takes a
// `start: int = 0` too, and returns `(result, length)`.
//
// The caller's module may have its own `len`, `str` or `TypeError`, such as a token or the lookup
// itself, so the annotation is quoted and no statement names a built-in.
pub const python: Syntax = Syntax {
  function: `
    def ${name}(${fresh}: "str | bytes | bytearray | memoryview") -> ${type}:
        TYPE_TEST
        ${body}
    `.replace("TYPE_TEST", whole_type_test),
  helper: `
    def _${name}_${fresh}_part${number}(${fresh}: bytes) -> ${type}:
        ${body}
    `,
  call: `_${name}_${fresh}_part${number}(${fresh})`,
  answer: `return ${value}`,
  length: `${fresh}.__len__()`,
  byte: `${fresh}[${position}]`,
  switch: `
    match ${subject}:
        ${cases}
    `,
  case: `
    case ${value}:
        ${body}
    `,
  letter_case: `
    case ${lower} | ${upper}:
        ${body}
    `,
  guard: `
    if ${condition}:
        ${body}
    `,
  differs: `${subject} != ${value}`,
  letter_differs: `(${subject} | 32) != ${lower}`,
  either: " or ",
  comment: `# ${word}`,
  comment_breakers: Preset.python.comment_breakers,
  target_breakers: Preset.python.target_breakers,
  // Only the part of the text that's within reach is copied and encoded. The type has three quotes
  // around it, since it may have quotes of its own.
  longest_function: `
    def ${name}(${fresh}: "str | bytes | bytearray | memoryview", ${fresh}_start: "int" = 0) -> """tuple[${type}, int]""":
        if ${fresh}_start < 0:
            ${fresh}_start = 0 if ${fresh}_start < -${fresh}.__len__() else ${fresh}_start + ${fresh}.__len__()
        ${fresh} = ${fresh}[${fresh}_start:${fresh}_start + ${reach}]
        ${fresh}_is_str = False
        TYPE_TEST
        ${body}
    `.replace("TYPE_TEST", longest_type_test),
  longest_helper: `
    def _${name}_${fresh}_part${number}(${fresh}: bytes, ${fresh}_is_str: "bool") -> """tuple[${type}, int]""":
        ${body}
    `,
  longest_call: `_${name}_${fresh}_part${number}(${fresh}, ${fresh}_is_str)`,
  // The result has a line to itself, so that a pair with no parentheses stays one value.
  longest_answer: `
    ${fresh}_result = ${value}
    return ${fresh}_result, ${length}
    `,
  text_length: `(${length}, ${characters})[${fresh}_is_str]`,
  shorter: `${subject} < ${value}`,
  between: `${low} <= ${subject} <= ${high}`,
}

// A whole input may be large, so a view is copied only if it has a step, which `cast` refuses.
const whole_type_test =
  python_type_test(`${fresh}.cast("B") if ${fresh}.c_contiguous else ${fresh}.tobytes()`)

// A longest match has already cut its input down to what's within reach, so a copy costs little.
const longest_type_test = python_type_test(`${fresh}.tobytes()`, [`${fresh}_is_str = True`])

// The statement in a Python function's body that makes its input's items the bytes 0 to 255. It
// takes an expression for a view's bytes, and any statements to run once a str has been encoded.
//
// `not a == b` only means `a != b`. It's kept so that no caller's generated code changes.
fn python_type_test(view_bytes: Str, after_encoding: [Str] = []) -> Text {
  encoding: List<Text> = [
    // A literal's class stands for the built-in's name. Plain bytes and a plain str are told first,
    // by the tests that cost least, and `__instancecheck__` is `isinstance`, for a subclass of str.
    `if ${fresh}.__class__ is b"".__class__:`,
    `    pass`,
    `elif ${fresh}.__class__ is "".__class__ or "".__class__.__instancecheck__(${fresh}):`,
    // A lone surrogate gets its three bytes, where it would otherwise raise an error.
    `    ${fresh} = ${fresh}.encode("utf-8", "surrogatepass")`,
  ]

  viewing: List<Text> = [
    // A view has no literal, and no subclass, so its class is told by name. Anything else is
    // indexed as it is.
    `elif not ${fresh}.__class__.__name__ == "memoryview":`,
    `    pass`,
    `elif not ${fresh}.ndim == ${fresh}.itemsize == 1:`,
    // A function knows the real built-ins, whatever names its module has.
    `    raise (lambda: 0).__builtins__["TypeError"]("a view needs 1 dimension and 1-byte items")`,
    // Other formats give items that are signed, or aren't numbers.
    `elif not ${fresh}.format == "B":`,
    "    $\{fresh} = {view_bytes}",
  ]

  (encoding + after_encoding.map(statement => "    {statement}") + viewing).join("\n    ")
}
