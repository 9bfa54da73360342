// Builds and runs the scripts' programs with each target's real tools. All of their commands and
// flags are here.
import exec
import io
import ./fixtures { Target }

pub table Toolchain | title: Str | target: Target | extension: Str {
  c                 | "C"        | :c             | "c"
  cpp               | "C++"      | :c             | "c"
  go                | "Go"       | :go            | "go"
  rust              | "Rust"     | :rust          | "rs"
  python            | "Python"   | :python        | "py"
}

data NotJustCode { symbol: Text }

const drivers = embed "../drivers/"

// The program in drivers/ that has a script's name, in this language.
pub fn Toolchain.driver(self, script: Str) -> List<u8> {
  (_, source) = drivers.first_where(((name, _)) => name == "{script}.{@extension}")
    else panic("the script has a driver in each language that it runs")
  source
}

// Builds a program in the folder, with any warning as an error, and returns what it prints. It
// fails unless the program exits with 0.
pub fn Toolchain.run(self, folder: Path, program: [u8], input: Str = "") -> Text {
  io.save("{folder}/main.{@extension}", program)
  match self {
    :c | :cpp => {
      _ = output(folder, "{@c_compiler()} main.c")
      _ = output(folder, "{@c_linker()} main.o")
      output(folder, "env ./main", input)
    }
    :go => output(folder, "go run main.go", input)
    :rust => {
      _ = output(folder, "rustc --edition 2021 -D warnings main.rs")
      output(folder, "env ./main", input)
    }
    // With no cache of bytecode, a module that's saved twice in one second is still read again.
    :python => output(folder, "python3 -B main.py", input)
  }
}

// What the last C program that was run in the folder exports.
pub fn c_program_exports(folder: Path) -> Text {
  output(folder, "nm --extern-only --defined-only --just-symbols main.o")
}

// Builds the source by itself, as a library called `lookups`, and returns the names that it
// exports.
pub fn Toolchain.build_library(self, folder: Path, source: Str) -> List<Text> {
  match self {
    :c | :cpp => {
      io.save("{folder}/lookups.c", source)
      _ = output(folder, "{@c_compiler()} lookups.c")
      exported_code(output(folder, "nm --demangle lookups.o"))
    }
    :go => {
      io.make_folders("{folder}/go/lookups")
      io.save("{folder}/go/go.mod", "module exam\n\ngo 1.18\n")
      io.save("{folder}/go/lookups/all.go", "package lookups\n\n{source}")

      // Each line is like `func Find0(kw string) int`.
      listing = output(folder, "go -C go doc -short ./lookups")
      listing.lines().map(line => "{line.trim_prefix("func ").cut('(').0}")
    }
    :rust => {
      io.save("{folder}/lookups.rs", "#![no_std]\n{source}")
      _ = output(folder, "rustc --edition 2021 -D warnings --crate-type lib lookups.rs")

      // The object has no bitcode, which nm may be too old to read. Nor can it unwind, for which
      // rustc would add a symbol of its own wherever there's a closure.
      _ = output(
        folder,
        "rustc --edition 2021 --crate-type lib --emit obj -C embed-bitcode=no -C panic=abort lookups.rs",
      )
      listing =
        output(folder, "nm --demangle --extern-only --defined-only --just-symbols lookups.o")
      listing.lines().map(line => "{line.trim_prefix("lookups::")}")
    }
    :python => {
      io.save("{folder}/lookups.py", source)
      listing = @run(folder, @driver("toolchains"))
      listing.lines().map(line => "{line}")
    }
  }
}

// Reads what `nm` lists. Code that's exported is a T, and code that isn't is a t. Any other letter
// would be a table, a variable, or something that a library has to provide.
fn exported_code(listing: Str) -> List<Text> {
  var exported = List<Text>()
  for line in listing.lines() {
    match line.words().list() {
      [_, "T", name, ..] => exported.push(name.cut('(').0)
      [_, "t", _, ..] => {}
      else => fail NotJustCode { symbol: line }
    }
  }

  exported
}

// Like `run`, for a program that calls the library that was built in the folder.
pub fn Toolchain.run_with_library(self, folder: Path, program: [u8], input: Str) -> Text {
  match self {
    :c | :cpp => {
      io.save("{folder}/main.c", program)
      _ = output(folder, "{@c_compiler()} main.c")
      _ = output(folder, "{@c_linker()} main.o lookups.o")
      output(folder, "env ./main", input)
    }
    :go => {
      io.save("{folder}/go/main.go", program)
      output(folder, "go -C go run .", input)
    }
    :rust => {
      io.save("{folder}/main.rs", program)
      _ = output(
        folder,
        "rustc --edition 2021 -D warnings --extern lookups=liblookups.rlib main.rs",
      )
      output(folder, "env ./main", input)
    }
    :python => @run(folder, program, input)
  }
}

// Fails if `go vet` objects to the library that was built in the folder, and lets gofmt rewrite it.
pub fn vet_and_format_go_library(folder: Path) {
  _ = output(folder, "go -C go vet ./lookups")
  _ = output(folder, "gofmt -w go/lookups")
}

fn Toolchain.c_compiler(self) -> exec.Command {
  if self is :cpp {
    "g++ -x c++ -Wall -Wextra -Werror -c"
  } else {
    "gcc -std=c99 -pedantic -Wall -Wextra -Werror -c"
  }
}

fn Toolchain.c_linker(self) -> exec.Command {
  if self is :cpp { "g++ -o main" } else { "gcc -o main" }
}

fn output(folder: Path, command: exec.Command, input: Str = "") -> Text {
  exec.output(command, exec.Start { folder, input_permit: exec.any_input() }, input: input)
}
