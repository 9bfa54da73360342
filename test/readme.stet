// Follows README.md's steps, with the code that it shows, in a project that adds this package.
// Runs the first example, builds each static function in one file with its caller, and runs the
// loop that splits a line.
import exec
import io
import keywords { Limits }
import random
import ./shared/fixtures { default_and_tightest }
import ./shared/toolchains { Toolchain, c_program_exports }

// The words' results count from 1.
data StaticLookup { words: List<Text>, limits: Limits, is_divided: Bool }

data Mismatch { subject: Text, expected: Text, found: Text }

const readme: Str = embed "../README.md"
const first_heading = "## Generating a lookup"
const methods: List<Text> = ["GET", "PUT", "POST"]

fn main() {
  var rng = random.new(1)
  many = List.filled_by(160, _ => List.filled_by(8, _ => u8('a' + rng.below(26))).utf8_lossy())
  lookups = [
    StaticLookup { words: methods, limits: Limits {}, is_divided: false },
    StaticLookup { words: methods, limits: Limits { max_comparisons: 4 }, is_divided: true },
    StaticLookup { words: many, limits: Limits {}, is_divided: true },
  ]

  package = io.real_path(".")
  io.with_temp_folder(folder => {
    io.save("{folder}/package.stet", io.read("package.stet"))
    _ = exec.output("stet add {exec.any_argument(package)} local/keywords", exec.Start { folder })
    try_first_example(folder)
    for lookup in lookups { lookup.run(folder) }
    for limits in default_and_tightest { try_static_longest(folder, limits) }
    try_tokens(folder)
  })

  Console.print("the README's examples ran, and its static functions built, whole and divided")
}

// The first block in that language under this heading.
fn shown_under(heading: Str, language: Str = "stet") -> Str {
  (_, some(section)) = readme.cut_text("{heading}\n") else panic("the README has that heading")
  (_, some(code)) = section.cut_text("```{language}\n") else panic("the section shows some code")
  code.cut_text("```").0
}

fn keywords_code(words: [Text]) -> Text {
  List.filled_by(words.size, index => "Keyword(\"{words[index]}\", \"{index + 1}\")").join(", ")
}

// The first example, with these words and this call.
fn static_program(words: [Text], call: Str) -> Text {
  example = shown_under(first_heading)
    .replace(keywords_code(methods), keywords_code(words))
    .replace("generate(lookup, targets.c)", call)
  "{example}\n{shown_under("### A private function in C")}"
}

fn output_of(folder: Path, program: Str) -> Text {
  io.save("{folder}/generate.stet", program)
  exec.output("stet run generate.stet", exec.Start { folder })
}

fn try_first_example(folder: Path) {
  // `Console.print` adds a line break to the one that the source ends in.
  expected = "{shown_under(first_heading, "c")}\n"
  compare("the first example", expected, output_of(folder, shown_under(first_heading)))
}

// Runs the lookup in one file with its driver, which has to export only its main.
fn run_static(folder: Path, driver: Str, source: Str, input: Str = "") -> Text {
  output = Toolchain.c.run(folder, Toolchain.c.driver(driver).replace("GENERATED", source), input)
  compare("exports", "main\n", c_program_exports(folder))
  output
}

fn StaticLookup.run(self, folder: Path) {
  source =
    output_of(folder, static_program(@words, "generate(lookup, static_c, keywords.{@limits})"))
  compare("is divided", "{@is_divided}", "{source.contains("_part1(")}")

  // Each word gets its result, and gets the default if its last byte is wrong.
  questions = @words.map(word => "{word}\n{word[..word.size - 1]}?\n").join("")
  answers = List.filled_by(@words.size, index => "{index + 1}\n0\n").join("")
  compare("answers", answers, run_static(folder, "readme_whole", source, questions))
}

fn try_static_longest(folder: Path, limits: Limits) {
  letters = "abcdefghijklmnopqrstuvwxyz"
  word_bytes = "{letters}{letters.upper_ascii()}0123456789_"
  call = "generate_longest(lookup, static_c, keywords.{limits}, \"{word_bytes}\")"
  source = output_of(folder, static_program(["in", "int", "is", "is not", "+"], call))
  compare("the longest match", "2 3\n", run_static(folder, "readme_longest", source))
}

fn try_tokens(folder: Path) {
  heading = "## A longest match"
  io.save("{folder}/tokens.py", output_of(folder, shown_under(heading)))
  printed = Toolchain.python.run(folder, shown_under(heading, "python"))
  compare("tokens", shown_under(heading, "text"), printed)
}

fn compare(subject: Str, expected: Str, found: Str) {
  if found != expected { fail Mismatch { subject, expected, found } }
}
