// Calls both kinds of Python lookup with views, both whole and divided as far as they go.
import exec
import io
import keywords { Keyword, Limits, Lookup }
import ../targets

const driver: [u8] = embed "drivers/python_views.py"

fn main() {
  listed = [Keyword("GET", "1"), Keyword("é", "2")]
  lookup = Lookup { name: "whole", result_type: "int", keywords: listed, default: "0" }
  renamed = Lookup { ..lookup, name: "longest" }
  io.with_temp_folder(folder => {
    io.save("{folder}/views.py", driver)
    for limits in [Limits {}, Limits { max_nesting: 1, max_comparisons: 1 }] {
      whole = keywords.generate(lookup, targets.python, limits)
      longest = keywords.generate_longest(renamed, targets.python, limits)
      io.save("{folder}/lookups.py", "{whole}\n{longest}")
      _ = exec.output("python3 -B views.py", exec.Start { folder })
    }
  })

  Console.print("Python answered or refused each view")
}
