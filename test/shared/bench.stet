// Builds lookups with each target's real compiler, and grades their answers. The lookups are built
// apart from the driver that calls them, so they can't lean on its imports, and have to export just
// what it needs.
import exec
import io
import keywords { Limits, Lookup, Syntax }
import ../../targets

// A longest match has its word bytes.
pub type Kind = whole | longest(List<u8>)

// The breakers are the caller's, for a syntax that starts from each target.
pub data Trial { lookup: Lookup, limits: Limits, kind: Kind = :whole, breakers: List<Text>? = none }

// What every driver is asked, and what it has to answer, with a line for each input.
pub data Exam { questions: Text, answers: Text }

// The programs that read the questions and call the lookups, which they know as NAMES.
pub data Drivers { c: [u8], go: [u8], rust: [u8], python: [u8] }

// The folder that the programs are built in, and what they're tried on.
data Bench { folder: Path, trials: [Trial], exam: Exam, drivers: Drivers }

data WrongAnswer { target: Text, question: Text, expected: Text, answer: Text? }
data WrongExports { target: Text, exported: Text }
data NotJustCode { target: Text, symbol: Text }

const python_exports: [u8] = embed "../drivers/bench.py"

pub fn try_all(trials: [Trial], take exam: Exam, drivers: Drivers) {
  io.with_temp_folder(folder => {
    bench = Bench { folder, trials, exam, drivers }
    bench.try_c()
    bench.try_go()
    bench.try_rust()
    bench.try_python()
  })
}

fn Bench.try_c(self) {
  names = @names("find")
  io.save("{@folder}/lookups.c", @sources(names, targets.c, "int"))
  io.save("{@folder}/main.c", with_names(@drivers.c, names))

  _ = @run("gcc -std=c99 -pedantic -Wall -Wextra -Werror -c lookups.c main.c")
  check_symbols("C", @run("nm lookups.o"), names)
  _ = @run("gcc main.o lookups.o -o c")
  @grade("C", "env ./c")

  _ = @run("g++ -x c++ -Wall -Wextra -Werror -c lookups.c main.c")
  check_symbols("C++", @run("nm --demangle lookups.o"), names)
  _ = @run("g++ main.o lookups.o -o cpp")
  @grade("C++", "env ./cpp")
}

fn Bench.try_go(self) {
  names = @names("Find")
  io.make_folders("{@folder}/go/lookups")
  io.save("{@folder}/go/go.mod", "module exam\n\ngo 1.18\n")
  io.save("{@folder}/go/lookups/all.go", "package lookups\n\n{@sources(names, targets.go, "int")}")
  io.save("{@folder}/go/main.go", with_names(@drivers.go, names))

  // Each line is like `func Find0(kw string) int`.
  exported = @run("go -C go doc -short ./lookups")
  check_exports("Go", exported.lines().map(line => line.trim_prefix("func ").cut('(').0), names)
  @grade("Go", "go -C go run .")

  // Go's other tools take some comments for directives, where its compiler doesn't.
  _ = @run("go -C go vet ./lookups")
  _ = @run("gofmt -w go/lookups")
  @grade("Formatted Go", "go -C go run .")
}

fn Bench.try_rust(self) {
  names = @names("find")
  io.save("{@folder}/lookups.rs", "#![no_std]\n{@sources(names, targets.rust, "i32")}")
  io.save("{@folder}/main.rs", with_names(@drivers.rust, names))

  _ = @run("rustc --edition 2021 -D warnings --crate-type lib lookups.rs")

  // The object has no bitcode, which nm may be too old to read. Nor can it unwind, for which rustc
  // would add a symbol of its own wherever there's a closure.
  _ = @run(
    "rustc --edition 2021 --crate-type lib --emit obj -C embed-bitcode=no -C panic=abort lookups.rs"
  )
  exported = @run("nm --demangle --extern-only --defined-only --just-symbols lookups.o")
  check_exports("Rust", exported.lines().map(line => line.trim_prefix("lookups::")), names)
  _ = @run("rustc --edition 2021 -D warnings --extern lookups=liblookups.rlib main.rs -o rust")
  @grade("Rust", "env ./rust")
}

fn Bench.try_python(self) {
  names = @names("find")
  io.save("{@folder}/lookups.py", @sources(names, targets.python, "int"))
  io.save("{@folder}/main.py", with_names(@drivers.python, names))
  io.save("{@folder}/exports.py", python_exports)

  check_exports("Python", @run("python3 exports.py").lines(), names)
  @grade("Python", "python3 main.py")
}

// A name for each trial's function.
fn Bench.names(self, prefix: Str) -> List<Text> {
  List.filled_by(@trials.size, index => "{prefix}{index}")
}

fn Bench.sources(self, names: [Text], target: Syntax, result_type: Str) -> Text {
  var all = ""
  for index, trial in @trials {
    lookup = Lookup { ..copy trial.lookup, name: names[index], result_type }
    syntax = Syntax {
      ..copy target,
      comment_breakers: copy (trial.breakers else target.comment_breakers),
    }

    all.add(match trial.kind {
      :whole => keywords.generate(lookup, syntax, trial.limits)
      :longest(word_bytes) => keywords.generate_longest(lookup, syntax, trial.limits, word_bytes)
    })

    all.add("\n")
  }

  all
}

fn with_names(driver: [u8], names: [Text]) -> List<u8> { driver.replace("NAMES", names.join(", ")) }

fn Bench.run(self, command: exec.Command, input: Str = "") -> Text {
  exec.output(command, exec.Start { folder: @folder, input_permit: exec.any_input() }, input: input)
}

// Reads what `nm` lists. Code that's exported is a T, and code that isn't is a t. Any other letter
// would be a table, a variable, or something that a library has to provide.
fn check_symbols(target: Str, listing: Str, names: [Text]) {
  var exported = List<Str>()
  for line in listing.lines() {
    match line.words().list() {
      [_, "T", name, ..] => exported.push(name.cut('(').0)
      [_, "t", _, ..] => {}
      else => fail NotJustCode { target, symbol: line }
    }
  }

  check_exports(target, exported, names)
}

// Each lookup is exported, and none of its helpers is.
fn check_exports(target: Str, exported: [Str], names: [Text]) {
  if exported.sorted().join(" ") != names.sorted().join(" ") {
    fail WrongExports { target, exported: exported.join(" ") }
  }
}

fn Bench.grade(self, target: Str, driver: exec.Command) {
  output = @run(driver, @exam.questions)
  (questions, answers) = (@exam.questions.lines(), output.lines())
  for index, expected in @exam.answers.lines() {
    answer = answers.get(index)
    if answer != expected {
      fail WrongAnswer { target, question: questions[index], expected, answer }
    }
  }

  Console.print("{target} gave {answers.size} right answers")
}
