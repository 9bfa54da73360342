// Generates longest matches for each target, builds them with its real compiler, and compares their
// answers with some that were worked out by hand, and with a search of the list.
import codec
import keywords { Keyword }
import ./shared/bench { Exam, Trial }
import ./shared/fixtures { lookup_of, numbered }
import ./shared/lists { all_limits, hard_to_comment, inputs_near, vocabularies }

// An input, with the result and the length that it has to get.
type Question = (List<u8>, Int, Size)

const letters = "abcdefghijklmnopqrstuvwxyz"
const name_bytes: List<u8> = concat([letters, letters.upper_ascii(), "0123456789_"])

data Example {
  listed: List<Keyword>,
  ignore_case: Bool = false,
  word_bytes: List<u8> = [],
  comments: Bool = false,
  breakers: List<Text>? = none,
  questions: List<Question>,
}

fn main() {
  var trials = List<Trial>(), exam = Exam { questions: "", answers: "" }
  for example in worked_by_hand() + searched() {
    lookup = lookup_of(example.listed, example.ignore_case, example.comments)
    for limits in all_limits {
      for (input, result, length) in example.questions {
        exam.questions.add("{trials.size}:{codec.hex(input)}\n")
        exam.answers.add("{result} {length}\n")
      }

      trials.push(Trial {
        lookup,
        limits,
        kind: :longest(example.word_bytes),
        breakers: example.breakers,
      })
    }
  }

  bench.try_all("longest", trials, exam)
}

fn asking(questions: [(Str, Int, Size)]) -> List<Question> {
  questions.map(((input, result, length)) => (copy input.bytes, result, length))
}

fn worked_by_hand() -> List<Example> {
  dots = numbered([".", "...", "%", "%:", "%:%:"])
  phrases = numbered(["in", "int", "is", "is not", "+"])
  [
    Example {
      listed: numbered(["<", "<<", "<<=", "<="]),
      questions: asking([
        ("<<=x", 3, 3),
        ("<<x", 2, 2),
        ("<<", 2, 2),
        ("<=<", 4, 2),
        ("<", 1, 1),
        ("x<", 0, 0),
        ("", 0, 0),
      ]),
    },
    Example {
      listed: dots,
      questions: asking([
        ("..", 1, 1),
        ("..x", 1, 1),
        ("....", 2, 3),
        ("%:%", 4, 2),
        ("%:%x", 4, 2),
      ]),
    },
    Example {
      listed: dots + [Keyword("", "9")],
      questions: asking([("x", 9, 0), ("", 9, 0), ("..", 1, 1)]),
    },
    Example { listed: [], questions: asking([("x", 0, 0)]) },
    Example { listed: phrases, questions: asking([("into", 2, 3), ("is nothing", 4, 6)]) },
    Example {
      listed: phrases,
      word_bytes: name_bytes,
      questions: asking([
        ("in x", 1, 2),
        ("int", 2, 3),
        ("int(", 2, 3),
        ("is not x", 4, 6),
        ("is nothing", 3, 2),
        ("+x", 5, 1),
        ("into", 0, 0),
        ("index", 0, 0),
        ("in_", 0, 0),
        ("in2", 0, 0),
      ]),
    },
    Example {
      listed: numbered(["order", "order by", "["]),
      ignore_case: true,
      word_bytes: letters.bytes,
      questions: asking([
        ("ORDER By x", 2, 8),
        ("Order BYTE", 1, 5),
        ("order1", 1, 5),
        ("[a", 3, 1),
        ("orderS", 0, 0),
        ("\{", 0, 0),
      ]),
    },
    Example {
      listed: [
        Keyword("<", "101"),
        Keyword("<<", "102"),
        Keyword("<<=", "103"),
        Keyword("is", "104"),
        Keyword("is not", "105"),
      ],
      word_bytes: letters.bytes,
      comments: true,
      questions: asking([("<<x", 102, 2), ("is nothing", 104, 2)]),
    },
    Example {
      listed: numbered([`\`, "]", "TODO"]),
      comments: true,
      breakers: ["TODO"],
      questions: asking([(`\`, 1, 1), ("]", 2, 1), ("TODO", 3, 4)]),
    },
    Example {
      listed: numbered(["+build", "+build linux", "go:build"]),
      comments: true,
      questions: asking([("+build", 1, 6), ("+build linux", 2, 12), ("go:build", 3, 8)]),
    },
  ]
}

fn searched() -> List<Example> {
  punctuators = """
    [ ] ( ) \{ } . -> ++ -- & * + - ~ ! / % << >> < > <= >= == != ^ | && || ? : ; ... = *= /= %= +=
    -= <<= >>= &= ^= |= , # ## <: :> <% %> %: %:%:
    """
  var examples = List<Example>()
  for words in vocabularies() + [punctuators.words().map(word => copy word.bytes)] {
    inputs = inputs_near(words)
      + words.flat_map(word => ["x", "A", " ", "==", "é"].map(next => word + next.bytes))
    examples.push(Example.searched(words, false, [], inputs))
    examples.push(Example.searched(words, true, concat([letters, "@", [0xa9, 0xc3]]), inputs))
  }

  // Every byte follows a word, for sets that have the lowest and highest bytes and awkward ones.
  all_bytes = List.filled_by(256, byte => u8(byte))
  words: List<List<u8>> = [[], ['a'], ['a', 'a'], [0xff]]
  inputs = words.flat_map(word => all_bytes.map(byte => word + [byte]))
  sets = [all_bytes, all_bytes.filter(byte => byte % 2 == 1), concat(["\0a'\\", [0xff]])]
  for word_bytes in sets {
    for ignore_case in [false, true] {
      examples.push(Example.searched(words, ignore_case, word_bytes, inputs))
    }
  }

  // No word's comment changes an answer, or stops the code from building.
  hard = hard_to_comment()
  examples.push(Example {
    ..Example.searched(hard, false, letters, inputs_near(hard)),
    comments: true,
  })

  examples
}

fn Example.searched(
  words: [List<u8>],
  ignore_case: Bool,
  word_bytes: [u8],
  inputs: [List<u8>],
) -> Example {
  var example = Example { listed: [], ignore_case, word_bytes, questions: [] }
  for word in words {
    example.listed.push(Keyword(word, "{example.search(words, word).1}"))
  }

  example.questions = inputs.map(input => example.search(words, input))
  example
}

fn Example.same(self, a: [u8], b: [u8]) -> Bool {
  a == b or (@ignore_case and a.equals_no_case_ascii(b))
}

fn Example.is_word_byte(self, byte: u8?) -> Bool {
  byte is some(value) and @word_bytes.any(listed => @same([listed], [value]))
}

// The result is the place of the first of the longest words that match, counting from 1.
fn Example.search(self, words: [List<u8>], input: [u8]) -> Question {
  var result = 0, length = 0
  for index, word in words {
    is_match = @same(word, input.first_items(word.size))
      and not (@is_word_byte(word.last()) and @is_word_byte(input.get(word.size)))
    if is_match and (result == 0 or word.size > length) {
      (result, length) = (index + 1, word.size)
    }
  }

  (input, result, length)
}
