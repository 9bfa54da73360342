// Generates lookups for each target, builds them with its real compiler, and compares their answers
// with a search of the list. The lookups are built apart from the driver that calls them, so they
// can't lean on its imports, and have to export just what it needs.
import codec
import exec
import io
import keywords { Keyword, Limits, Lookup, Syntax }
import random
import ../targets

data Trial { lookup: Lookup, limits: Limits }

// What every driver is asked, and what it has to answer, with a line for each input.
data Exam { questions: Text, answers: Text }

// The folder that the programs are built in, and what they're tried on.
data Bench { folder: Path, trials: [Trial], exam: Exam }

data WrongAnswer { target: Text, question: Text, expected: Text, answer: Text? }
data WrongExports { target: Text, exported: Text }
data NotJustCode { target: Text, symbol: Text }

const c_driver: [u8] = embed "drivers/main.c"
const go_driver: [u8] = embed "drivers/main.go"
const rust_driver: [u8] = embed "drivers/main.rs"
const python_driver: [u8] = embed "drivers/main.py"
const python_exports: [u8] = embed "drivers/exports.py"

fn main() {
  trials = all_trials()
  exam = exam_for(trials)
  io.with_temp_folder(folder => {
    bench = Bench { folder, trials, exam }
    bench.try_c()
    bench.try_go()
    bench.try_rust()
    bench.try_python()
  })
}

fn Bench.try_c(self) {
  names = @names("find")
  io.save("{@folder}/lookups.c", @sources(names, targets.c, "int"))
  io.save("{@folder}/main.c", with_names(c_driver, names))

  _ = @run("gcc -std=c99 -pedantic -Wall -Wextra -Werror -c lookups.c main.c")
  check_symbols("C", @run("nm lookups.o"), names)
  _ = @run("gcc main.o lookups.o -o c")
  @grade("C", "env ./c")

  _ = @run("g++ -x c++ -Wall -Wextra -Werror -c lookups.c main.c")
  check_symbols("C++", @run("nm --demangle lookups.o"), names)
  _ = @run("g++ main.o lookups.o -o cpp")
  @grade("C++", "env ./cpp")
}

fn Bench.try_go(self) {
  names = @names("Find")
  io.make_folders("{@folder}/go/lookups")
  io.save("{@folder}/go/go.mod", "module exam\n\ngo 1.18\n")
  io.save("{@folder}/go/lookups/all.go", "package lookups\n\n{@sources(names, targets.go, "int")}")
  io.save("{@folder}/go/main.go", with_names(go_driver, names))

  // Each line is like `func Find0(kw string) int`.
  exported = @run("go -C go doc -short ./lookups")
  check_exports("Go", exported.lines().map(line => line.trim_prefix("func ").cut('(').0), names)
  @grade("Go", "go -C go run .")
}

fn Bench.try_rust(self) {
  names = @names("find")
  io.save("{@folder}/lookups.rs", "#![no_std]\n{@sources(names, targets.rust, "i32")}")
  io.save("{@folder}/main.rs", with_names(rust_driver, names))

  _ = @run("rustc --edition 2021 -D warnings --crate-type lib lookups.rs")

  // The object has no bitcode, which nm may be too old to read.
  _ = @run("rustc --edition 2021 --crate-type lib --emit obj -C embed-bitcode=no lookups.rs")
  exported = @run("nm --demangle --extern-only --defined-only --just-symbols lookups.o")
  check_exports("Rust", exported.lines().map(line => line.trim_prefix("lookups::")), names)
  _ = @run("rustc --edition 2021 -D warnings --extern lookups=liblookups.rlib main.rs -o rust")
  @grade("Rust", "env ./rust")
}

fn Bench.try_python(self) {
  names = @names("find")
  io.save("{@folder}/lookups.py", @sources(names, targets.python, "int"))
  io.save("{@folder}/main.py", with_names(python_driver, names))
  io.save("{@folder}/exports.py", python_exports)

  check_exports("Python", @run("python3 exports.py").lines(), names)
  @grade("Python", "python3 main.py")
}

// Words of up to three pieces. Their characters have each width in UTF-8, and include ones that an
// encoder might fold, join, drop or refuse.
fn drawn_texts(edit rng: random.Rng) -> List<List<u8>> {
  scalars = "kK\u{212a}s\u{17f}e\u{301}\u{e9}\u{c9}? \0\u{fffd}\u{feff}\u{1f600}"

  // U+DC80, and then U+D83D and U+DE00, which would be U+1F600 in UTF-16.
  surrogates: List<List<u8>> = [[0xed, 0xb2, 0x80], [0xed, 0xa0, 0xbd, 0xed, 0xb8, 0x80]]
  pieces = scalars.char_list().map(scalar => "{scalar}".into_bytes()) + surrogates
  List.filled_by(
    80,
    _ => List.filled_by(rng.below(4), _ => pieces[rng.below(pieces.size)]).join([]),
  )
}

fn vocabularies() -> List<List<List<u8>>> {
  reserved = "if in int for do double else enum extern float goto long short signed sizeof static struct switch"
  headers = "Accept Accept-Charset Accept-Encoding Accept-Language Content-Length Content-Type Date ETag Host"
  awkward = [
    "",
    "'",
    "\"",
    "\\",
    "\\n",
    "\n",
    "\0",
    "a\0",
    "??/",
    "*/",
    "@[",
    "`\{",
    `${body}`,
    "é",
    "É",
    "\u{212a}",
    "k",
  ]
  var rng = random.new(1)
  crowded =
    List.filled_by(120, _ => List.filled_by(rng.below(7), _ => "aAbB@`".bytes[rng.below(6)]))
  [
    [],
    reserved.words().map(word => copy word.bytes),
    headers.words().map(word => copy word.bytes),
    awkward.map(word => copy word.bytes),
    crowded,
    drawn_texts(edit rng),
    // Every byte as a case, and every byte in a test.
    List.filled_by(256, byte => [u8(byte)]) + [List.filled_by(256, byte => u8(byte))],
    // Each switch can tell only one of these from the rest, so the tree is as deep as it can be.
    List.filled_by(24, odd => List.filled_by(24, at => u8(if at == odd { 'y' } else { 'x' }))),
  ]
}

fn all_trials() -> List<Trial> {
  all_limits = [
    Limits {},
    Limits { max_nesting: 2, max_comparisons: 9 },
    Limits { max_nesting: 1, max_comparisons: 1 },
  ]
  var trials = List<Trial>()
  for words in vocabularies() {
    for ignore_case in [false, true] {
      // A word's result is the index of the first word that counts as equal to it.
      listed = words.map(word => Keyword(word, "{find(words, word, ignore_case)}"))
      for limits in all_limits {
        lookup = Lookup { name: "", result_type: "", keywords: listed, default: "-1", ignore_case }

        trials.push(Trial { lookup, limits })
      }
    }
  }

  trials
}

fn find(words: [List<u8>], input: [u8], ignore_case: Bool) -> Int {
  words.find_where(word => word == input or (ignore_case and word.equals_no_case_ascii(input)))
    else -1
}

fn exam_for(trials: [Trial]) -> Exam {
  var exam = Exam { questions: "", answers: "" }
  for index, trial in trials {
    words = trial.lookup.keywords.map(keyword => keyword.word)
    for input in inputs_near(words) {
      exam.questions.add("{index}:{codec.hex(input)}\n")
      exam.answers.add("{find(words, input, trial.lookup.ignore_case)}\n")
    }
  }

  exam
}

// Every input of one byte, and each word in each case, cut short, extended and with a bit flipped.
fn inputs_near(words: [List<u8>]) -> List<List<u8>> {
  var inputs: List<List<u8>> = List.filled_by(256, byte => [u8(byte)]) + [[]]
  for word in words {
    inputs.append([word, word.lower_ascii(), word.upper_ascii(), word + [0]])
    for at, byte in word {
      inputs.push(word[..at])
      for bit in [u8(1), 32, 128] { inputs.push(word[..at] + [byte ^ bit] + word[at + 1..]) }
    }
  }

  inputs
}

// A name for each trial's function.
fn Bench.names(self, prefix: Str) -> List<Text> {
  List.filled_by(@trials.size, index => "{prefix}{index}")
}

fn Bench.sources(self, names: [Text], syntax: Syntax, result_type: Str) -> Text {
  var all = ""
  for index, trial in @trials {
    lookup = Lookup { ..copy trial.lookup, name: names[index], result_type }
    all.add("{keywords.generate(lookup, syntax, trial.limits)}\n")
  }

  all
}

fn with_names(driver: [u8], names: [Text]) -> List<u8> { driver.replace("NAMES", names.join(", ")) }

fn Bench.run(self, command: exec.Command, input: Str = "") -> Text {
  exec.output(command, exec.Start { folder: @folder, input_permit: exec.any_input() }, input: input)
}

// Reads what `nm` lists. Code that's exported is a T, and code that isn't is a t. Any other letter
// would be a table, a variable, or something that a library has to provide.
fn check_symbols(target: Str, listing: Str, names: [Text]) {
  var exported = List<Str>()
  for line in listing.lines() {
    match line.words().list() {
      [_, "T", name, ..] => exported.push(name.cut('(').0)
      [_, "t", _, ..] => {}
      else => fail NotJustCode { target, symbol: line }
    }
  }

  check_exports(target, exported, names)
}

// Each lookup is exported, and none of its helpers is.
fn check_exports(target: Str, exported: [Str], names: [Text]) {
  if exported.sorted().join(" ") != names.sorted().join(" ") {
    fail WrongExports { target, exported: exported.join(" ") }
  }
}

fn Bench.grade(self, target: Str, driver: exec.Command) {
  output = @run(driver, @exam.questions)
  (questions, answers) = (@exam.questions.lines(), output.lines())
  for index, expected in @exam.answers.lines() {
    answer = answers.get(index)
    if answer != expected {
      fail WrongAnswer { target, question: questions[index], expected, answer }
    }
  }

  Console.print("{target} gave {answers.size} right answers")
}
