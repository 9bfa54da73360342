// Runs both kinds of Python lookup where the lookup or its module has a built-in's name.
import exec
import io
import keywords { Keyword, Limits, Lookup }
import ../targets

// Python that goes before the lookup, and that checks it afterward. There, `answer(result, length)`
// is what this kind of lookup returns, and `is_longest` says which kind it is.
data Trial { before: Text = "", name: Text, listed: List<Keyword>, checks: Text }

const driver: [u8] = embed "drivers/python_builtins.py"

const trials: List<Trial> = [
  Trial {
    name: "len",
    listed: [Keyword("GET", "1")],
    checks: `assert len("GET") == len(b"GET") == answer(1, 3) and len("GE") == answer(0, 0)`,
  },
  Trial {
    before: "len = 7",
    name: "find",
    listed: [Keyword("len", "len"), Keyword("cap", "2")],
    checks: `
      assert find("len") == answer(7, 3) and find("cap") == answer(2, 3)
      assert not is_longest or find("a cap", -3) == (2, 3)
      `,
  },
]

fn main() {
  io.with_temp_folder(folder => {
    for limits in [Limits {}, Limits { max_nesting: 1, max_comparisons: 1 }] {
      for is_longest in [false, true] {
        for trial in trials { trial.run(folder, limits, is_longest) }
        try_every_name(folder, limits, is_longest)
      }
    }
  })

  Console.print("Python's lookups worked with the names of its built-ins")
}

fn source_of(name: Str, listed: [Keyword], limits: Limits, is_longest: Bool) -> Text {
  lookup = Lookup { name, result_type: "int", keywords: listed, default: "0" }
  if is_longest {
    keywords.generate_longest(lookup, targets.python, limits)
  } else {
    keywords.generate(lookup, targets.python, limits)
  }
}

fn Trial.run(self, folder: Path, limits: Limits, is_longest: Bool) {
  program = """
    is_longest = {if is_longest { "True" } else { "False" }}
    answer = lambda result, length: (result, length) if is_longest else result
    {@before}
    {source_of(@name, @listed, limits, is_longest)}
    {@checks}
    """
  io.save("{folder}/main.py", program)
  _ = exec.output("python3 main.py", exec.Start { folder })
}

// Names a lookup after each built-in that Python lets a function be named after.
fn try_every_name(folder: Path, limits: Limits, is_longest: Bool) {
  start = exec.Start { folder }
  io.save("{folder}/main.py", "import builtins\nprint(*dir(builtins))")
  io.make_folders("{folder}/named")
  for name in exec.output("python3 main.py", start).words() {
    if name is "False" | "None" | "True" | "__debug__" { continue }
    io.save("{folder}/named/{name}", source_of(name, [Keyword("é", "1")], limits, is_longest))
  }

  io.save("{folder}/main.py", driver)
  _ = exec.output(
    if is_longest { "python3 main.py longest" } else { "python3 main.py whole" },
    start,
  )
}
