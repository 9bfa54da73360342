// A caller's own syntax, which is written from nothing, and a lookup for it.
import keywords { Keyword, Lookup, Syntax }
import ../test/shared/fixtures { lookup_of }

// A made-up language with no switch, whose positions count from 1.
pub const basic = Syntax {
  file: "module $\{name}\n  $\{functions}\nend\n",
  function: "function $\{name}(s): $\{type}\n  $\{body}\nend",
  helper: "local function $\{name}$\{number}(s): $\{type}\n  $\{body}\nend",
  call: `${name}${number}(s)`,
  answer: `return ${value}`,
  length: "#s",
  byte: `s[${position}+1]`,
  character: `'${character}'`,
  switch: `${cases}`,
  case: "if $\{subject} = $\{value}\n  $\{body}",
  letter_case: "if $\{subject} in $\{lower}$\{upper}\n  $\{body}",
  guard: `if ${condition} then ${body}`,
  differs: `${subject} <> ${value}`,
  letter_differs: `${subject} not in ${lower}${upper}`,
  either: " or ",
}

pub const basic_longest = Syntax {
  ..basic,
  longest_function: "function $\{name}(s): $\{type}, size\n  $\{body}\nend",
  longest_helper: "local function $\{name}$\{number}(s): $\{type}, size\n  $\{body}\nend",
  longest_call: `both ${name}${number}(s)`,
  longest_answer: `return ${value} and ${length}`,
  shorter: `${subject} < ${value}`,
  between: `${subject} in ${low}..${high}`,
}

pub fn token_lookup(take listed: List<Keyword>, ignore_case: Bool = false) -> Lookup {
  Lookup { ..lookup_of(listed, ignore_case, default: "other"), result_type: "Token" }
}
