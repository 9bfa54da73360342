// Generates lookups for each target, builds them with its real compiler, and compares their answers
// with a search of the list.
import codec
import exec
import io
import keywords { Keyword, Limits, Lookup, Syntax }
import random
import ../targets

data Trial { lookup: Lookup, limits: Limits }

// What every driver is asked, and what it has to answer, with a line for each input.
data Exam { questions: Text, answers: Text }

data WrongAnswer { target: Text, question: Text, expected: Text, answer: Text? }

const c_driver: [u8] = embed "drivers/main.c"
const go_driver: [u8] = embed "drivers/main.go"
const rust_driver: [u8] = embed "drivers/main.rs"
const python_driver: [u8] = embed "drivers/main.py"

fn main() {
  trials = all_trials()
  exam = exam_for(trials)
  io.with_temp_folder(folder => {
    start = exec.Start { folder, input_permit: exec.any_input() }

    io.save("{folder}/main.c", program(c_driver, targets.c, "int", trials))
    _ = exec.output("gcc -std=c99 -pedantic -Wall -Wextra -Werror main.c -o c", start)
    grade("C", exam, exec.output("env ./c", start, input: exam.questions))
    _ = exec.output("g++ -x c++ -Wall -Wextra -Werror main.c -o cpp", start)
    grade("C++", exam, exec.output("env ./cpp", start, input: exam.questions))

    io.save("{folder}/main.go", program(go_driver, targets.go, "int", trials))
    grade("Go", exam, exec.output("go run main.go", start, input: exam.questions))

    io.save("{folder}/main.rs", program(rust_driver, targets.rust, "i32", trials))
    _ = exec.output("rustc --edition 2021 -D warnings main.rs -o rust", start)
    grade("Rust", exam, exec.output("env ./rust", start, input: exam.questions))

    io.save("{folder}/main.py", program(python_driver, targets.python, "int", trials))
    grade("Python", exam, exec.output("python3 main.py", start, input: exam.questions))
  })
}

fn vocabularies() -> List<List<List<u8>>> {
  reserved = "if in int for do double else enum extern float goto long short signed sizeof static struct switch"
  headers = "Accept Accept-Charset Accept-Encoding Accept-Language Content-Length Content-Type Date ETag Host"
  awkward = [
    "",
    "'",
    "\"",
    "\\",
    "\\n",
    "\n",
    "\0",
    "a\0",
    "??/",
    "*/",
    "@[",
    "`\{",
    `${body}`,
    "é",
    "É",
    "\u{212a}",
    "k",
  ]
  var rng = random.new(1)
  crowded =
    List.filled_by(120, _ => List.filled_by(rng.below(7), _ => "aAbB@`".bytes[rng.below(6)]))
  [
    [],
    reserved.words().map(word => copy word.bytes),
    headers.words().map(word => copy word.bytes),
    awkward.map(word => copy word.bytes),
    crowded,
    // Every byte as a case, and every byte in a test.
    List.filled_by(256, byte => [u8(byte)]) + [List.filled_by(256, byte => u8(byte))],
    // Each switch can tell only one of these from the rest, so the tree is as deep as it can be.
    List.filled_by(24, odd => List.filled_by(24, at => u8(if at == odd { 'y' } else { 'x' }))),
  ]
}

fn all_trials() -> List<Trial> {
  all_limits = [
    Limits {},
    Limits { max_nesting: 2, max_comparisons: 9 },
    Limits { max_nesting: 1, max_comparisons: 1 },
  ]
  var trials = List<Trial>()
  for words in vocabularies() {
    for ignore_case in [false, true] {
      // A word's result is the index of the first word that counts as equal to it.
      listed = words.map(word => Keyword(word, "{find(words, word, ignore_case)}"))
      for limits in all_limits {
        lookup = Lookup {
          name: "find{trials.size}",
          result_type: "",
          keywords: listed,
          default: "-1",
          ignore_case,
        }

        trials.push(Trial { lookup, limits })
      }
    }
  }

  trials
}

fn find(words: [List<u8>], input: [u8], ignore_case: Bool) -> Int {
  words.find_where(word => word == input or (ignore_case and word.equals_no_case_ascii(input)))
    else -1
}

fn exam_for(trials: [Trial]) -> Exam {
  var exam = Exam { questions: "", answers: "" }
  for index, trial in trials {
    words = trial.lookup.keywords.map(keyword => keyword.word)
    for input in inputs_near(words) {
      exam.questions.add("{index}:{codec.hex(input)}\n")
      exam.answers.add("{find(words, input, trial.lookup.ignore_case)}\n")
    }
  }

  exam
}

// Every input of one byte, and each word in each case, cut short, extended and with a bit flipped.
fn inputs_near(words: [List<u8>]) -> List<List<u8>> {
  var inputs: List<List<u8>> = List.filled_by(256, byte => [u8(byte)]) + [[]]
  for word in words {
    inputs.append([word, word.lower_ascii(), word.upper_ascii(), word + [0]])
    for at, byte in word {
      inputs.push(word[..at])
      for bit in [u8(1), 32, 128] { inputs.push(word[..at] + [byte ^ bit] + word[at + 1..]) }
    }
  }

  inputs
}

// Puts the lookups in a driver.
fn program(driver: [u8], syntax: Syntax, result_type: Str, trials: [Trial]) -> List<u8> {
  sources = trials.map(
    trial => keywords.generate(Lookup { ..trial.lookup, result_type }, syntax, trial.limits)
  )
  driver
    .replace("NAMES", trials.map(trial => trial.lookup.name).join(", "))
    .replace("GENERATED", sources.join("\n"))
}

fn grade(target: Str, exam: Exam, output: Str) {
  (questions, answers) = (exam.questions.lines(), output.lines())
  for index, expected in exam.answers.lines() {
    answer = answers.get(index)
    if answer != expected {
      fail WrongAnswer { target, question: questions[index], expected, answer }
    }
  }

  Console.print("{target} gave {answers.size} right answers")
}
