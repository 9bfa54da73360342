// Builds lookups whose results use names that the generated code might want for itself, with each
// target's real compiler, and checks that each result still means what its caller declared.
import io
import keywords { Keyword, Limits, Lookup }
import ./shared/toolchains { Toolchain }

// Something that the caller declares, and a result that uses it. Each result comes to 7.
data CallersName { toolchain: Toolchain, declaration: Text, result: Text }

const callers_names: List<CallersName> = [
  CallersName { toolchain: :c, declaration: "enum \{ kw_size = 7 };", result: "kw_size" },
  CallersName { toolchain: :c, declaration: "enum \{ kw_text = 7 };", result: "kw_text" },
  CallersName {
    toolchain: :c,
    declaration: "enum \{ divided_part1 = 7 };",
    result: "divided_part1",
  },
  CallersName {
    toolchain: :c,
    declaration: "#define TOKEN(word) kw_##word\nenum \{ kw_size = 3, kw_text = 4 };",
    result: "TOKEN(size) + TOKEN(text)",
  },
  CallersName { toolchain: :go, declaration: `const kw = "keyword"`, result: "len(kw)" },
  CallersName { toolchain: :rust, declaration: "fn kw() -> i32 \{ 7 }", result: "kw()" },
  CallersName { toolchain: :python, declaration: "class kw:\n    join = 7", result: "kw.join" },
  CallersName { toolchain: :python, declaration: "_divided_part1 = 7", result: "_divided_part1" },
  CallersName {
    toolchain: :python,
    declaration: "str = bytes = isinstance = type = 7",
    result: "str",
  },
]

data WrongOutput { result: Text, output: Text }

fn main() {
  io.with_temp_folder(folder => {
    for name in callers_names {
      output = name.toolchain.run(folder, name.program())
      if output != "7 7\n" { fail WrongOutput { result: name.result, output } }
      Console.print("{name.result} kept its meaning in {name.toolchain.title}")
    }
  })
}

// Has the result in two lookups, one that's a single function and one that's divided.
fn CallersName.program(self) -> List<u8> {
  (syntax, result_type) = (@toolchain.target.syntax, @toolchain.target.int_type)
  lookup = Lookup { name: "whole", result_type, keywords: [Keyword("size", @result)], default: "0" }
  whole = keywords.generate(lookup, syntax)
  divided =
    keywords.generate(Lookup { ..lookup, name: "divided" }, syntax, Limits { max_comparisons: 1 })
  driver = @toolchain.driver("result_names")
  driver.replace("DECLARATION", @declaration).replace("GENERATED", "{whole}\n{divided}")
}
