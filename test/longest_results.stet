// Builds longest matches with each kind of type and result that a target has, whole and divided.
// Each driver fails unless a result comes through whole, and is the only one that's evaluated.
import exec
import io
import keywords { Keyword, Limits, Lookup, Syntax }
import ../targets

// A lookup's name, its type, and its results, in which # stands for the word's number.
type Shape = (Str, Str, Str)

const c_driver: [u8] = embed "drivers/longest_results.c"
const go_driver: [u8] = embed "drivers/longest_results.go"
const rust_driver: [u8] = embed "drivers/longest_results.rs"
const python_driver: [u8] = embed "drivers/longest_results.py"

fn main() {
  io.with_temp_folder(folder => {
    for limits in [Limits {}, Limits { max_nesting: 1, max_comparisons: 1 }] {
      try_c(folder, limits)
      try_go(folder, limits)
      try_rust(folder, limits)
      try_python(folder, limits)
    }
  })

  Console.print("each target's longest match kept its results whole")
}

fn try_c(folder: Path, limits: Limits) {
  shapes: List<Shape> = [
    ("noted", "int", "note(#)"),
    ("pair", "Pair", "pair_of(#, 10 * #)"),
    ("wide", "long long", "9007199254740993#"),
    ("text", "const char *", `"word #"`),
    ("named", "int", "# + TOKEN(length) + length"),
  ]
  io.save("{folder}/main.c", program(c_driver, targets.c, limits, shapes))
  run(folder, "gcc -std=c99 -pedantic -Wall -Wextra -Werror main.c -o c")
  run(folder, "env ./c")
  run(folder, "g++ -x c++ -Wall -Wextra -Werror main.c -o cpp")
  run(folder, "env ./cpp")
}

fn try_go(folder: Path, limits: Limits) {
  shapes: List<Shape> = [
    ("noted", "int", "note(#)"),
    ("pair", "(int, int)", "#, 10 * #"),
    ("called", "(int, int)", "two(#)"),
    ("labeled", "(first, second int)", "#, 10 * #"),
    ("array", "[2]int", "[2]int\{#, 10 * #}"),
    ("wide", "int64", "9007199254740993#"),
    ("named", "int", "# + kwLength + length"),
  ]
  io.save("{folder}/main.go", program(go_driver, targets.go, limits, shapes))
  run(folder, "go run main.go")
}

fn try_rust(folder: Path, limits: Limits) {
  shapes: List<Shape> = [
    ("noted", "i32", "note(#)"),
    ("pair", "(u8, u8)", "(#, 10 * #)"),
    ("wide", "i64", "9007199254740993#"),
    ("text", "&str", `"word #"`),
    ("boxed", "Box<dyn Display>", `if # > 0 { Box::new(#) } else { Box::new("none") }`),
    ("tried", "Option<u8>", "Some(2u8.checked_sub(#)?)"),
    ("named", "i32", "# + kw_length()"),
  ]
  io.save("{folder}/main.rs", program(rust_driver, targets.rust, limits, shapes))
  run(folder, "rustc --edition 2021 -D warnings main.rs -o rust")
  run(folder, "env ./rust")
}

fn try_python(folder: Path, limits: Limits) {
  shapes: List<Shape> = [
    ("noted", "int", "note(#)"),
    ("pair", "tuple", "(#, 10 * #)"),
    ("bare", "tuple", "#, 10 * #"),
    ("chosen", `"Parity"`, `"odd" if # % 2 else "even"`),
    ("named", "int", "# + kw_start + kw_result + start + max"),
  ]
  io.save("{folder}/main.py", program(python_driver, targets.python, limits, shapes))
  run(folder, "python3 main.py")
}

// The words' numbers count from 1, and the default's is 0.
fn program(driver: [u8], syntax: Syntax, limits: Limits, shapes: [Shape]) -> List<u8> {
  words = ["<", "<<", "<<=", "<="]
  sources = shapes.map(((name, result_type, result)) => {
    listed = List.filled_by(4, index => Keyword(words[index], result.replace("#", "{index + 1}")))
    lookup = Lookup { name, result_type, keywords: listed, default: result.replace("#", "0") }
    keywords.generate_longest(lookup, syntax, limits)
  })

  driver.replace("GENERATED", sources.join("\n"))
}

fn run(folder: Path, command: exec.Command) { _ = exec.output(command, exec.Start { folder }) }
