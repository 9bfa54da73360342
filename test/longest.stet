// Generates longest matches for each target, builds them with its real compiler, and compares their
// answers with some that were worked out by hand, and with a search of the list.
import codec
import keywords { Keyword, Lookup }
import ./shared/bench { Drivers, Exam, Trial }
import ./shared/lists { all_limits, inputs_near, vocabularies }

const c: [u8] = embed "drivers/longest.c"
const go: [u8] = embed "drivers/longest.go"
const rust: [u8] = embed "drivers/longest.rs"
const python: [u8] = embed "drivers/longest.py"

// An input, with the result and the length that it has to get.
type Question = (List<u8>, Int, Size)

data Example { listed: List<Keyword>, ignore_case: Bool = false, questions: List<Question> }

fn main() {
  var trials = List<Trial>(), exam = Exam { questions: "", answers: "" }
  for example in worked_by_hand() + searched() {
    lookup = Lookup {
      name: "",
      result_type: "",
      keywords: example.listed,
      default: "0",
      ignore_case: example.ignore_case,
    }

    for limits in all_limits {
      for (input, result, length) in example.questions {
        exam.questions.add("{trials.size}:{codec.hex(input)}\n")
        exam.answers.add("{result} {length}\n")
      }

      trials.push(Trial { lookup, limits, kind: :longest })
    }
  }

  sizes = trials.map(trial => "{trial.lookup.keywords.map(each => each.word.size).max() else 0}")
  c_with_sizes = c.replace("LONGEST_WORDS", sizes.join(", "))
  bench.try_all(trials, exam, Drivers { c: c_with_sizes, go, rust, python })
}

// The results count from 1.
fn numbered(words: [Str]) -> List<Keyword> {
  List.filled_by(words.size, index => Keyword(words[index], "{index + 1}"))
}

fn asking(questions: [(Str, Int, Size)]) -> List<Question> {
  questions.map(((input, result, length)) => (copy input.bytes, result, length))
}

fn worked_by_hand() -> List<Example> {
  dots = numbered([".", "...", "%", "%:", "%:%:"])
  phrases = numbered(["in", "int", "is", "is not", "+"])
  [
    Example {
      listed: numbered(["<", "<<", "<<=", "<="]),
      questions: asking([
        ("<<=x", 3, 3),
        ("<<x", 2, 2),
        ("<<", 2, 2),
        ("<=<", 4, 2),
        ("<", 1, 1),
        ("x<", 0, 0),
        ("", 0, 0),
      ]),
    },
    Example {
      listed: dots,
      questions: asking([
        ("..", 1, 1),
        ("..x", 1, 1),
        ("....", 2, 3),
        ("%:%", 4, 2),
        ("%:%x", 4, 2),
      ]),
    },
    Example {
      listed: dots + [Keyword("", "9")],
      questions: asking([("x", 9, 0), ("", 9, 0), ("..", 1, 1)]),
    },
    Example { listed: [], questions: asking([("x", 0, 0)]) },
    Example { listed: phrases, questions: asking([("into", 2, 3), ("is nothing", 4, 6)]) },
  ]
}

fn searched() -> List<Example> {
  punctuators = """
    [ ] ( ) \{ } . -> ++ -- & * + - ~ ! / % << >> < > <= >= == != ^ | && || ? : ; ... = *= /= %= +=
    -= <<= >>= &= ^= |= , # ## <: :> <% %> %: %:%:
    """
  var examples = List<Example>()
  for words in vocabularies() + [punctuators.words().map(word => copy word.bytes)] {
    for ignore_case in [false, true] {
      var example = Example { listed: [], ignore_case, questions: [] }
      for word in words {
        example.listed.push(Keyword(word, "{example.search(words, word).1}"))
      }

      followed = words.flat_map(word => ["x", " ", "=="].map(next => word + next.bytes))
      example.questions = (inputs_near(words) + followed).map(input => example.search(words, input))
      examples.push(example)
    }
  }

  examples
}

// The result is the place of the first of the longest words that match, counting from 1.
fn Example.search(self, words: [List<u8>], input: [u8]) -> Question {
  var result = 0, length = 0
  for index, word in words {
    start = input.first_items(word.size)
    is_match = word == start or (@ignore_case and word.equals_no_case_ascii(start))
    if is_match and (result == 0 or word.size > length) {
      (result, length) = (index + 1, word.size)
    }
  }

  (input, result, length)
}
