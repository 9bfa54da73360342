// Builds lookups with each target's real compiler, and grades their answers. The lookups are built
// apart from the driver that calls them, so they can't lean on its imports, and have to export just
// what it needs.
import io
import keywords { Limits, Lookup, Syntax }
import ./fixtures { Kind, Target }
import ./toolchains { Toolchain, vet_and_format_go_library }

// The breakers are the caller's, for a syntax that starts from each target.
pub data Trial { lookup: Lookup, limits: Limits, kind: Kind = :whole, breakers: List<Text>? = none }

// What every driver is asked, and what it has to answer, with a line for each input.
pub data Exam { questions: Text, answers: Text }

data WrongAnswer { target: Text, question: Text, expected: Text, answer: Text? }
data WrongExports { target: Text, exported: Text }

// The script's drivers read the questions and call the lookups, which they know as NAMES. In place
// of LONGEST_WORDS they get the size of each lookup's longest word.
pub fn try_all(script: Str, trials: [Trial], exam: Exam) {
  sizes = trials.map(trial => "{trial.lookup.keywords.map(each => each.word.size).max() else 0}")
  io.with_temp_folder(folder => {
    for toolchain in Toolchain.all {
      // Go exports only a name that begins with a capital.
      prefix = if toolchain is :go { "Find" } else { "find" }
      names = List.filled_by(trials.size, index => "{prefix}{index}")
      exported = toolchain.build_library(folder, sources(trials, names, toolchain.target))
      check_exports(toolchain.title, exported, names)

      driver = toolchain.driver(script)
        .replace("NAMES", names.join(", "))
        .replace("LONGEST_WORDS", sizes.join(", "))
      exam.grade(toolchain.title, toolchain.run_with_library(folder, driver, exam.questions))

      // Go's other tools take some comments for directives, where its compiler doesn't.
      if toolchain is :go {
        vet_and_format_go_library(folder)
        exam.grade("Formatted Go", toolchain.run_with_library(folder, driver, exam.questions))
      }
    }
  })
}

fn sources(trials: [Trial], names: [Text], target: Target) -> Text {
  var all = ""
  for index, trial in trials {
    lookup = Lookup { ..copy trial.lookup, name: names[index], result_type: target.int_type }
    syntax = Syntax {
      ..copy target.syntax,
      comment_breakers: copy (trial.breakers else target.syntax.comment_breakers),
    }

    all.add("{trial.kind.generate(lookup, syntax, trial.limits)}\n")
  }

  all
}

// Each lookup is exported, and none of its helpers is.
fn check_exports(target: Str, exported: [Text], names: [Text]) {
  if exported.sorted() != names.sorted() {
    fail WrongExports { target, exported: exported.join(" ") }
  }
}

fn Exam.grade(self, target: Str, output: Str) {
  (questions, answers) = (@questions.lines(), output.lines())
  for index, expected in @answers.lines() {
    answer = answers.get(index)
    if answer != expected {
      fail WrongAnswer { target, question: questions[index], expected, answer }
    }
  }

  Console.print("{target} gave {answers.size} right answers")
}
