// Calls Python lookups with a str, as a lexer would, both whole and divided as far as they go.
import exec
import io
import keywords { Keyword, Limits, Lookup }
import ../targets

// Each call is a Python expression for the input, and the answer that it has to get.
data Trial { listed: List<Keyword>, ignore_case: Bool = false, calls: List<(Text, Int)> }

data WrongAnswer { input: Text, limits: Limits, expected: Int, answer: Text? }

const driver: [u8] = embed "drivers/python_strings.py"

const reserved = """
  False None True and as assert async await break class continue def del elif else except finally
  for from global if import in is lambda nonlocal not or pass raise return try while with yield
  """

fn all_trials() -> List<Trial> {
  words = reserved.words().list()
  methods = [Keyword("GET", "1"), Keyword("PUT", "2"), Keyword("POST", "3")]
  [
    Trial {
      listed: List.filled_by(words.size, index => Keyword(words[index], "{index + 1}")),
      calls: List.filled_by(words.size, index => ("'{words[index]}'", index + 1)),
    },
    Trial {
      listed: methods,
      calls: [
        (`"GET"`, 1),
        (`"POST"`, 3),
        (`"get"`, 0),
        (`"GE"`, 0),
        (`"GETS"`, 0),
        (`""`, 0),
        (`b"PUT"`, 2),
        (`bytearray(b"PUT")`, 2),
        (`memoryview(b"PUT")`, 2),
      ],
    },
    Trial {
      listed: methods,
      ignore_case: true,
      calls: [(`"GET"`, 1), (`"get"`, 1), (`"pOsT"`, 3), (`"nope"`, 0), (`"PO\u017fT"`, 0)],
    },
    Trial {
      listed: [Keyword([0xc3, 0xa9], "1"), Keyword([0xe9], "2")],
      ignore_case: true,
      calls: [(`"\u00e9"`, 1), (`"\u00c9"`, 0), (`b"\xe9"`, 2)],
    },
    Trial {
      listed: [Keyword([0xed, 0xa0, 0x80], "1"), Keyword([0x80], "2")],
      calls: [(`"\ud800"`, 1), (`"\udc80"`, 0), (`"a\ud800"`, 0)],
    },
    Trial { listed: [Keyword("", "5")], calls: [(`""`, 5), (`"a"`, 0)] },
    Trial { listed: [], calls: [(`""`, 0), (`"a"`, 0)] },
  ]
}

fn main() {
  io.with_temp_folder(folder => {
    io.save("{folder}/main.py", driver)
    for trial in all_trials() {
      trial.run(folder, Limits {})
      trial.run(folder, Limits { max_nesting: 1, max_comparisons: 1 })
    }
  })

  Console.print("Python gave each str its answer")
}

fn Trial.run(self, folder: Path, limits: Limits) {
  lookup = Lookup {
    name: "find",
    result_type: "int",
    keywords: @listed,
    default: "0",
    ignore_case: @ignore_case,
  }

  io.save("{folder}/lookup.py", keywords.generate(lookup, targets.python, limits))
  io.save("{folder}/inputs.txt", @calls.map(call => call.0).join("\n"))

  output = exec.output("python3 main.py", exec.Start { folder })
  answers = output.lines()
  for index, (input, expected) in @calls {
    answer = answers.get(index)
    if answer != "{expected}" { fail WrongAnswer { input, limits, expected, answer } }
  }
}
