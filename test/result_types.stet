// Builds divided lookups whose results aren't small integers, with each target's real compiler, and
// checks that every result comes through the helpers whole.
import io
import keywords { Keyword, Limits, Lookup, Syntax }
import ./shared/fixtures { Target }
import ./shared/toolchains { Toolchain }

data WrongOutput { target: Text, output: Text }

// Each driver prints what its four lookups give for "yes", and then for "yet". The integer is too
// large for 32 bits or a double, and 0.1 isn't the same as a float.
const expected = """
  9007199254740993 0.10000000000000001 a "b" 1 2
  -9007199254740993 -2.50000000000000000 none 3 4

  """

fn main() {
  io.with_temp_folder(folder => {
    for toolchain in Toolchain.all {
      program = toolchain.driver("result_types").replace("GENERATED", lookups(toolchain.target))
      output = toolchain.run(folder, program)
      if output != expected { fail WrongOutput { target: toolchain.title, output } }
      Console.print("{toolchain.title} kept its results whole")
    }
  })
}

// The target's names for a wide integer, a double, a string and a pair.
table types_of(target: Target) -> [Str; 4] {
  :c      => ["long long", "double", "const char *", "Pair"]
  :go     => ["int64", "float64", "string", "[2]int"]
  :rust   => ["i64", "f64", "&'static str", "(u8, u8)"]
  :python => ["int", "float", "str", "tuple"]
}

fn lookups(target: Target) -> Text {
  (syntax, types) = (target.syntax, types_of(target))
  [
    divided(syntax, "whole", types[0], "9007199254740993", "-9007199254740993"),
    divided(syntax, "fraction", types[1], "0.1", "-2.5"),
    divided(syntax, "text", types[2], `"a \"b\""`, `"none"`),
    divided(syntax, "pair", types[3], "pair_of(1, 2)", "pair_of(3, 4)"),
  ].join("\n")
}

// With one comparison to a function, both answers are returned through three helpers.
fn divided(syntax: Syntax, name: Str, result_type: Str, result: Str, default: Str) -> Text {
  lookup = Lookup { name, result_type, keywords: [Keyword("yes", result)], default }
  keywords.generate(lookup, syntax, Limits { max_comparisons: 1 })
}
