// Generates lookups for each target, builds them with its real compiler, and compares their answers
// with a search of the list.
import codec
import keywords { Keyword, Lookup }
import ./shared/bench { Drivers, Exam, Trial }
import ./shared/lists { all_limits, hard_to_comment, inputs_near, vocabularies }

const c: [u8] = embed "drivers/main.c"
const go: [u8] = embed "drivers/main.go"
const rust: [u8] = embed "drivers/main.rs"
const python: [u8] = embed "drivers/main.py"

fn main() {
  trials = all_trials()
  bench.try_all(trials, exam_for(trials), Drivers { c, go, rust, python })
}

fn all_trials() -> List<Trial> {
  var trials = List<Trial>()
  lists = vocabularies().map(words => (words, false)) + [(hard_to_comment(), true)]
  for (words, comments) in lists {
    for ignore_case in [false, true] {
      // A word's result is the index of the first word that counts as equal to it.
      listed = words.map(word => Keyword(word, "{find(words, word, ignore_case)}"))
      for limits in all_limits {
        lookup = Lookup {
          name: "",
          result_type: "",
          keywords: listed,
          default: "-1",
          ignore_case,
          comments,
        }

        trials.push(Trial { lookup, limits })
      }
    }
  }

  trials
}

fn find(words: [List<u8>], input: [u8], ignore_case: Bool) -> Int {
  words.find_where(word => word == input or (ignore_case and word.equals_no_case_ascii(input)))
    else -1
}

fn exam_for(trials: [Trial]) -> Exam {
  var exam = Exam { questions: "", answers: "" }
  for index, trial in trials {
    words = trial.lookup.keywords.map(keyword => keyword.word)
    for input in inputs_near(words) {
      exam.questions.add("{index}:{codec.hex(input)}\n")
      exam.answers.add("{find(words, input, trial.lookup.ignore_case)}\n")
    }
  }

  exam
}
