// Runs both kinds of Python lookup where the lookup or its module has a built-in's name.
import io
import keywords { Keyword, Limits, Lookup }
import ../targets
import ./shared/fixtures { Kind, both_kinds, default_and_tightest, lookup_of }
import ./shared/toolchains { Toolchain }

// Python that goes before the lookup, and that checks it afterward. There, `answer(result, length)`
// is what this kind of lookup returns, and `is_longest` says which kind it is.
data Clash { before: Text = "", name: Text, listed: List<Keyword>, checks: Text }

const clashes: List<Clash> = [
  Clash {
    name: "len",
    listed: [Keyword("GET", "1")],
    checks: `assert len("GET") == len(b"GET") == answer(1, 3) and len("GE") == answer(0, 0)`,
  },
  Clash {
    before: "len = 7",
    name: "find",
    listed: [Keyword("len", "len"), Keyword("cap", "2")],
    checks: `
      assert find("len") == answer(7, 3) and find("cap") == answer(2, 3)
      assert not is_longest or find("a cap", -3) == (2, 3)
      `,
  },
]

fn main() {
  io.with_temp_folder(folder => {
    for limits in default_and_tightest {
      for kind in both_kinds {
        for clash in clashes { clash.run(folder, limits, kind) }
        try_every_name(folder, limits, kind)
      }
    }
  })

  Console.print("Python's lookups worked with the names of its built-ins")
}

fn source_of(name: Str, listed: [Keyword], limits: Limits, kind: Kind) -> Text {
  kind.generate(Lookup { ..lookup_of(listed), name }, targets.python, limits)
}

fn is_longest_in_python(kind: Kind) -> Str {
  if kind is :whole { "False" } else { "True" }
}

fn Clash.run(self, folder: Path, limits: Limits, kind: Kind) {
  program = """
    is_longest = {is_longest_in_python(kind)}
    answer = lambda result, length: (result, length) if is_longest else result
    {@before}
    {source_of(@name, @listed, limits, kind)}
    {@checks}
    """
  _ = Toolchain.python.run(folder, program)
}

// Names a lookup after each built-in that Python lets a function be named after.
fn try_every_name(folder: Path, limits: Limits, kind: Kind) {
  built_ins = Toolchain.python.run(folder, "import builtins\nprint(*dir(builtins))")
  io.make_folders("{folder}/named")
  for name in built_ins.words() {
    if name is "False" | "None" | "True" | "__debug__" { continue }
    io.save("{folder}/named/{name}", source_of(name, [Keyword("é", "1")], limits, kind))
  }

  driver = Toolchain.python.driver("python_builtins")
  _ = Toolchain.python.run(folder, driver.replace("IS_LONGEST", is_longest_in_python(kind)))
}
