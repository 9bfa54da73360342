// Builds and runs the scripts' programs with each target's real tools. All of their commands and
// flags are here.
import exec
import io
import ./fixtures { Target }

pub table Toolchain | title: Str | target: Target | extension: Str {
  c                 | "C"        | :c             | "c"
  cpp               | "C++"      | :c             | "c"
  go                | "Go"       | :go            | "go"
  rust              | "Rust"     | :rust          | "rs"
  python            | "Python"   | :python        | "py"
}

const drivers = embed "../drivers/"

// The program in drivers/ that has a script's name, in this language.
pub fn Toolchain.driver(self, script: Str) -> List<u8> {
  (_, source) = drivers.first_where(((name, _)) => name == "{script}.{@extension}")
    else panic("the script has a driver in each language that it runs")
  source
}

// Builds a program in the folder, with any warning as an error, and returns what it prints. It
// fails unless the program exits with 0.
pub fn Toolchain.run(self, folder: Path, program: [u8], input: Str = "") -> Text {
  io.save("{folder}/main.{@extension}", program)
  match self {
    :c | :cpp => {
      _ = output(folder, "{@c_compiler()} main.c")
      _ = output(folder, "{@c_linker()} main.o")
      output(folder, "env ./main", input)
    }
    :go => output(folder, "go run main.go", input)
    :rust => {
      _ = output(folder, "{rustc()} main.rs")
      output(folder, "env ./main", input)
    }
    // With no cache of bytecode, a module that's saved twice in one second is still read again.
    :python => output(folder, "python3 -B main.py", input)
  }
}

// What the last C program that was run in the folder exports.
pub fn c_program_exports(folder: Path) -> Text {
  output(folder, "nm --extern-only --defined-only --just-symbols main.o")
}

fn Toolchain.c_compiler(self) -> exec.Command {
  if self is :cpp {
    "g++ -x c++ -Wall -Wextra -Werror -c"
  } else {
    "gcc -std=c99 -pedantic -Wall -Wextra -Werror -c"
  }
}

fn Toolchain.c_linker(self) -> exec.Command {
  if self is :cpp { "g++ -o main" } else { "gcc -o main" }
}

fn rustc() -> exec.Command { "rustc --edition 2021 -D warnings" }

fn output(folder: Path, command: exec.Command, input: Str = "") -> Text {
  exec.output(command, exec.Start { folder, input_permit: exec.any_input() }, input: input)
}
