// The syntax of some common languages. To change a part of one, copy the rest, as in
// `Syntax { ..targets.c, character: none }`.
//
// The parameters' names begin with kw, so that they don't hide a name that a result uses.

pub module

import ./keywords { Syntax }

// For C99 or C++: `type name(const char *text, size_t size)`. The text needs no NUL at its end.
pub const c: Syntax = Syntax {
  file: `
    #include <stddef.h>

    ${functions}

    `,
  function: `
    ${type} ${name}(const char *kw_text, size_t kw_size) {
      const unsigned char *kw = (const unsigned char *)kw_text;
      (void)kw, (void)kw_size;
      ${body}
    }
    `,
  helper: `
    static ${type} ${name}_part${number}(const unsigned char *kw, size_t kw_size) {
      (void)kw, (void)kw_size;
      ${body}
    }
    `,
  call: `${name}_part${number}(kw, kw_size)`,
  answer: `return ${value};`,
  length: "kw_size",
  byte: `kw[${position}]`,
  character: `'${character}'`,
  switch: `
    switch (${subject}) {
    ${cases}
    }
    `,
  case: `
    case ${value}:
      ${body}
    `,
  letter_case: `
    case ${lower}: case ${upper}:
      ${body}
    `,
  guard: `if (${condition}) ${body}`,
  differs: `${subject} != ${value}`,
  letter_differs: `(${subject} | 32) != ${lower}`,
  either: " || ",
}
