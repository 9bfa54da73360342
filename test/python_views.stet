// Calls both kinds of Python lookup with views, both whole and divided as far as they go.
import io
import keywords { Keyword, Lookup }
import ../targets
import ./shared/fixtures { default_and_tightest, lookup_of }
import ./shared/toolchains { Toolchain }

fn main() {
  listed = [Keyword("GET", "1"), Keyword("é", "2")]
  lookup = Lookup { ..lookup_of(listed), name: "whole" }
  renamed = Lookup { ..lookup, name: "longest" }
  io.with_temp_folder(folder => {
    for limits in default_and_tightest {
      whole = keywords.generate(lookup, targets.python, limits)
      longest = keywords.generate_longest(renamed, targets.python, limits)
      io.save("{folder}/lookups.py", "{whole}\n{longest}")
      _ = Toolchain.python.run(folder, Toolchain.python.driver("python_views"))
    }
  })

  Console.print("Python answered or refused each view")
}
