// The syntax of some common languages. To change a part of one, copy the rest, as in
// `Syntax { ..targets.c, character: none }`.
//
// The parameters' names begin with kw, so that they don't hide a name that a result uses.

pub module

import ./keywords { Syntax }

// For C99 or C++: `type name(const char *text, size_t size)`. The text needs no NUL at its end.
pub const c: Syntax = Syntax {
  file: `
    #include <stddef.h>

    ${functions}

    `,
  function: `
    ${type} ${name}(const char *kw_text, size_t kw_size) {
      const unsigned char *kw = (const unsigned char *)kw_text;
      (void)kw, (void)kw_size;
      ${body}
    }
    `,
  helper: `
    static ${type} ${name}_part${number}(const unsigned char *kw, size_t kw_size) {
      (void)kw, (void)kw_size;
      ${body}
    }
    `,
  call: `${name}_part${number}(kw, kw_size)`,
  answer: `return ${value};`,
  length: "kw_size",
  byte: `kw[${position}]`,
  character: `'${character}'`,
  switch: `
    switch (${subject}) {
    ${cases}
    }
    `,
  case: `
    case ${value}:
      ${body}
    `,
  letter_case: `
    case ${lower}: case ${upper}:
      ${body}
    `,
  guard: `if (${condition}) ${body}`,
  differs: `${subject} != ${value}`,
  letter_differs: `(${subject} | 32) != ${lower}`,
  either: " || ",
}

// For Go: `func name(text string) type`. The package clause is the caller's to add.
pub const go: Syntax = Syntax {
  function: "func $\{name}(kw string) $\{type} \{\n\t$\{body}\n}",
  // The name doesn't come first, or an exported lookup's helpers would be exported too.
  helper: "func kw$\{name}Part$\{number}(kw string) $\{type} \{\n\t$\{body}\n}",
  call: `kw${name}Part${number}(kw)`,
  answer: `return ${value}`,
  length: "len(kw)",
  byte: `kw[${position}]`,
  character: `'${character}'`,
  switch: "switch $\{subject} \{\n$\{cases}\n}",
  case: "case $\{value}:\n\t$\{body}",
  letter_case: "case $\{lower}, $\{upper}:\n\t$\{body}",
  guard: "if $\{condition} \{\n\t$\{body}\n}",
  differs: `${subject} != ${value}`,
  letter_differs: `${subject}|32 != ${lower}`,
  either: " || ",
}

// For Rust: `pub fn name(text: &[u8]) -> type`. The warnings that it allows come from a switch with
// all 256 cases, and from an empty list.
pub const rust: Syntax = Syntax {
  function: `
    #[allow(unreachable_patterns, unused_variables)]
    pub fn ${name}(kw: &[u8]) -> ${type} {
        ${body}
    }
    `,
  helper: `
    #[allow(unreachable_patterns)]
    fn ${name}_part${number}(kw: &[u8]) -> ${type} {
        ${body}
    }
    `,
  call: `${name}_part${number}(kw)`,
  answer: `return ${value};`,
  length: "kw.len()",
  byte: `kw[${position}]`,
  character: `b'${character}'`,
  switch: `
    match ${subject} {
        ${cases}
        _ => {}
    }
    `,
  case: `
    ${value} => {
        ${body}
    }
    `,
  letter_case: `
    ${lower} | ${upper} => {
        ${body}
    }
    `,
  guard: `if ${condition} { ${body} }`,
  differs: `${subject} != ${value}`,
  letter_differs: `(${subject} | 32) != ${lower}`,
  either: " || ",
}

// For Python 3.10 or later: `def name(text: bytes) -> type`. Encode a str before you pass it.
pub const python: Syntax = Syntax {
  function: `
    def ${name}(kw: bytes) -> ${type}:
        ${body}
    `,
  helper: `
    def _${name}_part${number}(kw: bytes) -> ${type}:
        ${body}
    `,
  call: `_${name}_part${number}(kw)`,
  answer: `return ${value}`,
  length: "len(kw)",
  byte: `kw[${position}]`,
  switch: `
    match ${subject}:
        ${cases}
    `,
  case: `
    case ${value}:
        ${body}
    `,
  letter_case: `
    case ${lower} | ${upper}:
        ${body}
    `,
  guard: `
    if ${condition}:
        ${body}
    `,
  differs: `${subject} != ${value}`,
  letter_differs: `(${subject} | 32) != ${lower}`,
  either: " or ",
}
