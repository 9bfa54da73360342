// Calls Python lookups with a str, as a lexer would, both whole and divided as far as they go.
import io
import keywords { Keyword, Limits }
import ../targets
import ./shared/fixtures { default_and_tightest, lookup_of, numbered }
import ./shared/toolchains { Toolchain }

// Each call is a Python expression for the input, and the answer that it has to get.
data CalledList { listed: List<Keyword>, ignore_case: Bool = false, calls: List<(Text, Int)> }

data WrongAnswer { input: Text, limits: Limits, expected: Int, answer: Text? }

const reserved = """
  False None True and as assert async await break class continue def del elif else except finally
  for from global if import in is lambda nonlocal not or pass raise return try while with yield
  """

fn all_lists() -> List<CalledList> {
  words = reserved.words().list()
  methods = [Keyword("GET", "1"), Keyword("PUT", "2"), Keyword("POST", "3")]
  [
    CalledList {
      listed: numbered(words),
      calls: List.filled_by(words.size, index => ("'{words[index]}'", index + 1)),
    },
    CalledList {
      listed: methods,
      calls: [
        (`"GET"`, 1),
        (`"POST"`, 3),
        (`"get"`, 0),
        (`"GE"`, 0),
        (`"GETS"`, 0),
        (`""`, 0),
        (`b"PUT"`, 2),
        (`bytearray(b"PUT")`, 2),
        (`memoryview(b"PUT")`, 2),
      ],
    },
    CalledList {
      listed: methods,
      ignore_case: true,
      calls: [(`"GET"`, 1), (`"get"`, 1), (`"pOsT"`, 3), (`"nope"`, 0), (`"PO\u017fT"`, 0)],
    },
    CalledList {
      listed: [Keyword([0xc3, 0xa9], "1"), Keyword([0xe9], "2")],
      ignore_case: true,
      calls: [(`"\u00e9"`, 1), (`"\u00c9"`, 0), (`b"\xe9"`, 2)],
    },
    CalledList {
      listed: [Keyword([0xed, 0xa0, 0x80], "1"), Keyword([0x80], "2")],
      calls: [(`"\ud800"`, 1), (`"\udc80"`, 0), (`"a\ud800"`, 0)],
    },
    CalledList { listed: [Keyword("", "5")], calls: [(`""`, 5), (`"a"`, 0)] },
    CalledList { listed: [], calls: [(`""`, 0), (`"a"`, 0)] },
  ]
}

fn main() {
  io.with_temp_folder(folder => {
    for list in all_lists() {
      for limits in default_and_tightest { list.run(folder, limits) }
    }
  })

  Console.print("Python gave each str its answer")
}

fn CalledList.run(self, folder: Path, limits: Limits) {
  lookup = lookup_of(@listed, @ignore_case)
  io.save("{folder}/lookup.py", keywords.generate(lookup, targets.python, limits))
  io.save("{folder}/inputs.txt", @calls.map(call => call.0).join("\n"))

  output = Toolchain.python.run(folder, Toolchain.python.driver("python_strings"))
  answers = output.lines()
  for index, (input, expected) in @calls {
    answer = answers.get(index)
    if answer != "{expected}" { fail WrongAnswer { input, limits, expected, answer } }
  }
}
