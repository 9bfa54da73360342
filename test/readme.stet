// Follows README.md's steps, with the code that it shows, in a project that adds this package.
// Builds each static function in one file with its caller, and runs the loop that splits a line.
import exec
import io
import random

// The words, whose results count from 1, and the code for the limits.
data Trial { words: List<Text>, limits: Text, is_divided: Bool }

data Mismatch { subject: Text, expected: Text, found: Text }

const readme: Str = embed "../README.md"
const driver: [u8] = embed "drivers/readme_whole.c"
const longest_driver: [u8] = embed "drivers/readme_longest.c"
const methods: List<Text> = ["GET", "PUT", "POST"]

fn main() {
  var rng = random.new(1)
  many = List.filled_by(160, _ => List.filled_by(8, _ => u8('a' + rng.below(26))).utf8_lossy())
  trials = [
    Trial { words: methods, limits: "\{}", is_divided: false },
    Trial { words: methods, limits: "\{ max_comparisons: 4 }", is_divided: true },
    Trial { words: many, limits: "\{}", is_divided: true },
  ]

  package = io.real_path(".")
  io.with_temp_folder(folder => {
    io.save("{folder}/package.stet", io.read("package.stet"))
    _ = exec.output("stet add {exec.any_argument(package)} local/keywords", exec.Start { folder })
    for trial in trials { trial.run(folder) }
    try_static_longest(folder, "\{}")
    try_static_longest(folder, "\{ max_nesting: 1, max_comparisons: 1 }")
    try_tokens(folder)
  })

  Console.print("the README's static functions built, whole and divided, and its loop ran")
}

// The first block in that language under this heading.
fn shown_under(heading: Str, language: Str = "stet") -> Str {
  (_, some(section)) = readme.cut_text("{heading}\n") else panic("the README has that heading")
  (_, some(code)) = section.cut_text("```{language}\n") else panic("the section shows some code")
  code.cut_text("```").0
}

fn keywords_code(words: [Text]) -> Text {
  List.filled_by(words.size, index => "Keyword(\"{words[index]}\", \"{index + 1}\")").join(", ")
}

// The first example, with these words and this call.
fn static_program(words: [Text], call: Str) -> Text {
  example = shown_under("# keywords")
    .replace(keywords_code(methods), keywords_code(words))
    .replace("generate(lookup, targets.c)", call)
  "{example}\n{shown_under("## A private function in C")}"
}

fn output_of(folder: Path, program: Str) -> Text {
  io.save("{folder}/generate.stet", program)
  exec.output("stet run generate.stet", exec.Start { folder })
}

// Builds the program ./c, which has to export only its main.
fn build_static(folder: Path, source: [u8]) {
  start = exec.Start { folder }
  io.save("{folder}/main.c", source)
  _ = exec.output("gcc -std=c99 -pedantic -Wall -Wextra -Werror -c main.c", start)
  compare(
    "exports",
    "main\n",
    exec.output("nm --extern-only --defined-only --just-symbols main.o", start),
  )

  _ = exec.output("gcc main.o -o c", start)
}

fn Trial.run(self, folder: Path) {
  source = output_of(
    folder,
    static_program(@words, "generate(lookup, static_c, keywords.Limits {@limits})"),
  )
  compare("is divided", "{@is_divided}", "{source.contains("_part1(")}")
  build_static(folder, driver.replace("GENERATED", source))

  // Each word gets its result, and gets the default if its last byte is wrong.
  start = exec.Start { folder, input_permit: exec.any_input() }
  questions = @words.map(word => "{word}\n{word[..word.size - 1]}?\n").join("")
  answers = List.filled_by(@words.size, index => "{index + 1}\n0\n").join("")
  compare("answers", answers, exec.output("env ./c", start, input: questions))
}

fn try_static_longest(folder: Path, limits: Str) {
  letters = "abcdefghijklmnopqrstuvwxyz"
  word_bytes = "{letters}{letters.upper_ascii()}0123456789_"
  call = "generate_longest(lookup, static_c, keywords.Limits {limits}, \"{word_bytes}\")"
  source = output_of(folder, static_program(["in", "int", "is", "is not", "+"], call))
  build_static(folder, longest_driver.replace("GENERATED", source))
  compare("the longest match", "2 3\n", exec.output("env ./c", exec.Start { folder }))
}

fn try_tokens(folder: Path) {
  heading = "## A longest match"
  io.save("{folder}/tokens.py", output_of(folder, shown_under(heading)))
  io.save("{folder}/split.py", shown_under(heading, "python"))
  compare(
    "tokens",
    shown_under(heading, "text"),
    exec.output("python3 split.py", exec.Start { folder }),
  )
}

fn compare(subject: Str, expected: Str, found: Str) {
  if found != expected { fail Mismatch { subject, expected, found } }
}
