// Follows README.md's steps for a static function in C, with the code that it shows, in a project
// that adds this package. Then builds what that prints in one file with its caller.
import exec
import io
import random

// The words, whose results count from 1, and the code for the limits.
data Trial { words: List<Text>, limits: Text, is_divided: Bool }

data Mismatch { subject: Text, expected: Text, found: Text }

const readme: Str = embed "../README.md"
const driver: [u8] = embed "drivers/static.c"
const methods: List<Text> = ["GET", "PUT", "POST"]

fn main() {
  var rng = random.new(1)
  many = List.filled_by(160, _ => List.filled_by(8, _ => u8('a' + rng.below(26))).utf8_lossy())
  trials = [
    Trial { words: methods, limits: "\{}", is_divided: false },
    Trial { words: methods, limits: "\{ max_comparisons: 4 }", is_divided: true },
    Trial { words: many, limits: "\{}", is_divided: true },
  ]

  package = io.real_path(".")
  io.with_temp_folder(folder => {
    io.save("{folder}/package.stet", io.read("package.stet"))
    _ = exec.output("stet add {exec.any_argument(package)} local/keywords", exec.Start { folder })
    for trial in trials { trial.run(folder) }
  })

  Console.print("the README's static function built, whole and divided")
}

// The first block of Stet under this heading.
fn shown_under(heading: Str) -> Str {
  (_, some(section)) = readme.cut_text("{heading}\n") else panic("the README has that heading")
  (_, some(code)) = section.cut_text("```stet\n") else panic("the section shows some code")
  code.cut_text("```").0
}

fn keywords_code(words: [Text]) -> Text {
  List.filled_by(words.size, index => "Keyword(\"{words[index]}\", \"{index + 1}\")").join(", ")
}

fn Trial.program(self) -> Text {
  example = shown_under("# keywords")
    .replace(keywords_code(methods), keywords_code(@words))
    .replace("targets.c", "static_c, keywords.Limits {@limits}")
  "{example}\n{shown_under("## A private function in C")}"
}

fn Trial.run(self, folder: Path) {
  start = exec.Start { folder, input_permit: exec.any_input() }
  io.save("{folder}/generate.stet", @program())
  source = exec.output("stet run generate.stet", start)
  compare("is divided", "{@is_divided}", "{source.contains("_part1(")}")

  io.save("{folder}/main.c", driver.replace("GENERATED", source))
  _ = exec.output("gcc -std=c99 -pedantic -Wall -Wextra -Werror -c main.c", start)
  compare(
    "exports",
    "main\n",
    exec.output("nm --extern-only --defined-only --just-symbols main.o", start),
  )

  // Each word gets its result, and gets the default if its last byte is wrong.
  _ = exec.output("gcc main.o -o c", start)
  questions = @words.map(word => "{word}\n{word[..word.size - 1]}?\n").join("")
  answers = List.filled_by(@words.size, index => "{index + 1}\n0\n").join("")
  compare("answers", answers, exec.output("env ./c", start, input: questions))
}

fn compare(subject: Str, expected: Str, found: Str) {
  if found != expected { fail Mismatch { subject, expected, found } }
}
