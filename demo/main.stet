// Prints a function that recognizes some HTTP headers in any case, in the language that's named on
// the command line.
import keywords { Keyword, Limits, Lookup, Syntax }
import ../targets

const headers: List<Text> = [
  "Accept", "Cookie", "Content-Length", "Content-Range", "Cache-Control", "Date", "ETag", "Host",
]

// A target's syntax, and its name for an integer.
fn target_named(name: Str) -> (Syntax, Text)? {
  match name {
    "c" => (targets.c, "int")
    "go" => (targets.go, "int")
    "rust" => (targets.rust, "i32")
    "python" => (targets.python, "int")
    else => none
  }
}

fn header_lookup(syntax: Syntax, result_type: Str) -> Text {
  lookup = Lookup {
    name: "header_index",
    result_type,
    keywords: List.filled_by(headers.size, index => Keyword(headers[index], "{index}")),
    default: "-1",
    ignore_case: true,
  }

  keywords.generate(lookup, syntax, Limits { max_comparisons: 50 })
}

fn usage() -> u8 {
  Log.line("usage: demo c|go|rust|python")
  2
}

fn main() -> u8 {
  [name] = Env.args() else return usage()
  (syntax, result_type) = target_named(name.text()) else return usage()
  Console.print(header_lookup(syntax, result_type).trim_end())
  0
}
