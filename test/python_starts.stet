// Calls a Python longest match from many starts, both whole and divided as far as it goes. The
// driver has the calls, and fails if one gets a wrong answer or takes too much time or memory.
import io
import keywords { Keyword }
import ../targets
import ./shared/fixtures { default_and_tightest, lookup_of }
import ./shared/toolchains { Toolchain }

fn main() {
  lookup = lookup_of([Keyword("≤", "1"), Keyword("<", "2"), Keyword([0xc3], "3")])
  io.with_temp_folder(folder => {
    for limits in default_and_tightest {
      io.save("{folder}/lookup.py", keywords.generate_longest(lookup, targets.python, limits))
      _ = Toolchain.python.run(folder, Toolchain.python.driver("python_starts"))
    }
  })

  Console.print("Python's longest match answered from each start")
}
