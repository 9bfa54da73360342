// Generates lookups for each target, builds them with its real compiler, and compares their answers
// with a search of the list.
import codec
import keywords { Keyword }
import ./shared/bench { Exam, Trial }
import ./shared/fixtures { lookup_of }
import ./shared/lists { all_limits, hard_to_comment, inputs_near, vocabularies }

fn main() {
  trials = all_trials()
  bench.try_all("compilers", trials, exam_for(trials))
}

data Listing { words: List<List<u8>>, comments: Bool = false, breakers: List<Text>? = none }

fn all_trials() -> List<Trial> {
  var trials = List<Trial>()
  commented = [
    Listing { words: hard_to_comment(), comments: true },
    Listing {
      words: [`\`, "]", "TODO"].map(word => copy word.bytes),
      comments: true,
      breakers: ["TODO"],
    },
    Listing {
      words: ["+build", "+build linux", "go:build"].map(word => copy word.bytes),
      comments: true,
      breakers: ["TODO"],
    },
  ]

  for Listing { words, comments, breakers } in vocabularies().map(words => Listing { words })
      + commented {
    for ignore_case in [false, true] {
      // A word's result is the index of the first word that counts as equal to it.
      listed = words.map(word => Keyword(word, "{find(words, word, ignore_case)}"))
      lookup = lookup_of(listed, ignore_case, comments, default: "-1")
      for limits in all_limits { trials.push(Trial { lookup, limits, breakers }) }
    }
  }

  trials
}

fn find(words: [List<u8>], input: [u8], ignore_case: Bool) -> Int {
  words.find_where(word => word == input or (ignore_case and word.equals_no_case_ascii(input)))
    else -1
}

fn exam_for(trials: [Trial]) -> Exam {
  var exam = Exam { questions: "", answers: "" }
  for index, trial in trials {
    words = trial.lookup.keywords.map(keyword => keyword.word)
    for input in inputs_near(words) {
      exam.questions.add("{index}:{codec.hex(input)}\n")
      exam.answers.add("{find(words, input, trial.lookup.ignore_case)}\n")
    }
  }

  exam
}
