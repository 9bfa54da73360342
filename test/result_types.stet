// Builds divided lookups whose results aren't small integers, with each target's real compiler, and
// checks that every result comes through the helpers whole.
import exec
import io
import keywords { Keyword, Limits, Lookup, Syntax }
import ../targets

data WrongOutput { target: Text, output: Text }

const c_driver: [u8] = embed "drivers/result_types.c"
const go_driver: [u8] = embed "drivers/result_types.go"
const rust_driver: [u8] = embed "drivers/result_types.rs"
const python_driver: [u8] = embed "drivers/result_types.py"

// Each driver prints what its four lookups give for "yes", and then for "yet". The integer is too
// large for 32 bits or a double, and 0.1 isn't the same as a float.
const expected = """
  9007199254740993 0.10000000000000001 a "b" 1 2
  -9007199254740993 -2.50000000000000000 none 3 4

  """

fn main() {
  io.with_temp_folder(folder => {
    start = exec.Start { folder }

    c = lookups(targets.c, ["long long", "double", "const char *", "Pair"])
    io.save("{folder}/main.c", c_driver.replace("GENERATED", c))
    _ = exec.output("gcc -std=c99 -pedantic -Wall -Wextra -Werror main.c -o c", start)
    grade("C", exec.output("env ./c", start))
    _ = exec.output("g++ -x c++ -Wall -Wextra -Werror main.c -o cpp", start)
    grade("C++", exec.output("env ./cpp", start))

    go = lookups(targets.go, ["int64", "float64", "string", "[2]int"])
    io.save("{folder}/main.go", go_driver.replace("GENERATED", go))
    grade("Go", exec.output("go run main.go", start))

    rust = lookups(targets.rust, ["i64", "f64", "&'static str", "(u8, u8)"])
    io.save("{folder}/main.rs", rust_driver.replace("GENERATED", rust))
    _ = exec.output("rustc --edition 2021 -D warnings main.rs -o rust", start)
    grade("Rust", exec.output("env ./rust", start))

    python = lookups(targets.python, ["int", "float", "str", "tuple"])
    io.save("{folder}/main.py", python_driver.replace("GENERATED", python))
    grade("Python", exec.output("python3 main.py", start))
  })
}

// The types are the target's names for a wide integer, a double, a string and a pair.
fn lookups(syntax: Syntax, types: [Str; 4]) -> Text {
  [
    divided(syntax, "whole", types[0], "9007199254740993", "-9007199254740993"),
    divided(syntax, "fraction", types[1], "0.1", "-2.5"),
    divided(syntax, "text", types[2], `"a \"b\""`, `"none"`),
    divided(syntax, "pair", types[3], "pair_of(1, 2)", "pair_of(3, 4)"),
  ].join("\n")
}

// With one comparison to a function, both answers are returned through three helpers.
fn divided(syntax: Syntax, name: Str, result_type: Str, result: Str, default: Str) -> Text {
  lookup = Lookup { name, result_type, keywords: [Keyword("yes", result)], default }
  keywords.generate(lookup, syntax, Limits { max_comparisons: 1 })
}

fn grade(target: Str, output: Str) {
  if output != expected { fail WrongOutput { target, output } }
  Console.print("{target} kept its results whole")
}
