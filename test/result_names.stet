// Builds lookups whose results use names that the generated code might want for itself, with each
// target's real compiler, and checks that each result still means what its caller declared.
import exec
import io
import keywords { Keyword, Limits, Lookup, Syntax }
import ../targets

type Target = c | go | rust | python

// Something that the caller declares, and a result that uses it. Each result comes to 7.
data Trial { target: Target, declaration: Text, result: Text }

const trials: List<Trial> = [
  Trial { target: :c, declaration: "enum \{ kw_size = 7 };", result: "kw_size" },
  Trial { target: :c, declaration: "enum \{ kw_text = 7 };", result: "kw_text" },
  Trial { target: :c, declaration: "enum \{ divided_part1 = 7 };", result: "divided_part1" },
  Trial {
    target: :c,
    declaration: "#define TOKEN(word) kw_##word\nenum \{ kw_size = 3, kw_text = 4 };",
    result: "TOKEN(size) + TOKEN(text)",
  },
  Trial { target: :go, declaration: `const kw = "keyword"`, result: "len(kw)" },
  Trial { target: :rust, declaration: "fn kw() -> i32 \{ 7 }", result: "kw()" },
  Trial { target: :python, declaration: "class kw:\n    join = 7", result: "kw.join" },
  Trial { target: :python, declaration: "_divided_part1 = 7", result: "_divided_part1" },
  Trial { target: :python, declaration: "str = bytes = isinstance = type = 7", result: "str" },
]

const c_driver: [u8] = embed "drivers/result_names.c"
const go_driver: [u8] = embed "drivers/result_names.go"
const rust_driver: [u8] = embed "drivers/result_names.rs"
const python_driver: [u8] = embed "drivers/result_names.py"

data WrongOutput { result: Text, output: Text }

fn main() {
  io.with_temp_folder(folder => {
    for trial in trials {
      output = trial.run(folder)
      if output != "7 7\n" { fail WrongOutput { result: trial.result, output } }
      Console.print("{trial.result} kept its meaning in {trial.target}")
    }
  })
}

fn Trial.run(self, folder: Path) -> Text {
  start = exec.Start { folder }
  match @target {
    :c => {
      io.save("{folder}/main.c", @program(c_driver, targets.c, "int"))
      _ = exec.output("gcc -std=c99 -pedantic -Wall -Wextra -Werror main.c -o c", start)
      exec.output("env ./c", start)
    }
    :go => {
      io.save("{folder}/main.go", @program(go_driver, targets.go, "int"))
      exec.output("go run main.go", start)
    }
    :rust => {
      io.save("{folder}/main.rs", @program(rust_driver, targets.rust, "i32"))
      _ = exec.output("rustc --edition 2021 -D warnings main.rs -o rust", start)
      exec.output("env ./rust", start)
    }
    :python => {
      io.save("{folder}/main.py", @program(python_driver, targets.python, "int"))
      exec.output("python3 main.py", start)
    }
  }
}

// Has the result in two lookups, one that's a single function and one that's divided.
fn Trial.program(self, driver: [u8], syntax: Syntax, result_type: Str) -> List<u8> {
  lookup = Lookup { name: "whole", result_type, keywords: [Keyword("size", @result)], default: "0" }
  whole = keywords.generate(lookup, syntax)
  divided =
    keywords.generate(Lookup { ..lookup, name: "divided" }, syntax, Limits { max_comparisons: 1 })
  driver.replace("DECLARATION", @declaration).replace("GENERATED", "{whole}\n{divided}")
}
