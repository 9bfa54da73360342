// Builds longest matches with each kind of type and result that a target has, whole and divided.
// Each driver fails unless a result comes through whole, and is the only one that's evaluated.
import io
import keywords { Keyword, Limits, Lookup }
import ./shared/fixtures { Target, default_and_tightest }
import ./shared/toolchains { Toolchain }

// A lookup's name, its type, and its results, in which # stands for the word's number.
type Shape = (Str, Str, Str)

fn main() {
  io.with_temp_folder(folder => {
    for limits in default_and_tightest {
      for toolchain in Toolchain.all {
        driver = toolchain.driver("longest_results")
        _ = toolchain.run(folder, driver.replace("GENERATED", lookups(toolchain.target, limits)))
      }
    }
  })

  Console.print("each target's longest match kept its results whole")
}

fn shapes_of(target: Target) -> List<Shape> {
  match target {
    :c => [
      ("noted", "int", "note(#)"),
      ("pair", "Pair", "pair_of(#, 10 * #)"),
      ("wide", "long long", "9007199254740993#"),
      ("text", "const char *", `"word #"`),
      ("named", "int", "# + TOKEN(length) + length"),
    ]
    :go => [
      ("noted", "int", "note(#)"),
      ("pair", "(int, int)", "#, 10 * #"),
      ("called", "(int, int)", "two(#)"),
      ("labeled", "(first, second int)", "#, 10 * #"),
      ("array", "[2]int", "[2]int\{#, 10 * #}"),
      ("wide", "int64", "9007199254740993#"),
      ("named", "int", "# + kwLength + length"),
    ]
    :rust => [
      ("noted", "i32", "note(#)"),
      ("pair", "(u8, u8)", "(#, 10 * #)"),
      ("wide", "i64", "9007199254740993#"),
      ("text", "&str", `"word #"`),
      ("boxed", "Box<dyn Display>", `if # > 0 { Box::new(#) } else { Box::new("none") }`),
      ("tried", "Option<u8>", "Some(2u8.checked_sub(#)?)"),
      ("named", "i32", "# + kw_length()"),
    ]
    :python => [
      ("noted", "int", "note(#)"),
      ("pair", "tuple", "(#, 10 * #)"),
      ("bare", "tuple", "#, 10 * #"),
      ("chosen", `"Parity"`, `"odd" if # % 2 else "even"`),
      ("named", "int", "# + kw_start + kw_result + start + max"),
    ]
  }
}

// The words' numbers count from 1, and the default's is 0.
fn lookups(target: Target, limits: Limits) -> Text {
  words = ["<", "<<", "<<=", "<="]
  sources = shapes_of(target).map(((name, result_type, result)) => {
    listed = List.filled_by(4, index => Keyword(words[index], result.replace("#", "{index + 1}")))
    lookup = Lookup { name, result_type, keywords: listed, default: result.replace("#", "0") }
    keywords.generate_longest(lookup, target.syntax, limits)
  })

  sources.join("\n")
}
