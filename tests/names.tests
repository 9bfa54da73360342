// A name that the generated code declares would hide the caller's, so the two may have none in
// common. This finds the names by reading the text, and so knows nothing of how they're chosen.
import keywords { Keyword, Limits, Lookup, Syntax }
import ../test/shared/fixtures { Kind, Target }

// Each target's words that belong to its language, and that the generated code doesn't declare.
table own_words(target: Target) -> Str {
  :c      => "case char const h if include return size_t static stddef switch unsigned void"
  :go     => "case func if len return string switch"
  :rust   => "_ allow fn if len match pub return u8 unreachable_patterns unused_variables"
  :python => python_words
}

// A longest match has these too.
table more_words(target: Target) -> Str {
  :c      => ""
  :go     => "int"
  :rust   => "usize wrapping_sub"
  :python => "False True bool int tuple"
}

const python_words = """
  bytearray bytes case def elif else if is lambda match memoryview not or pass raise return str
  __builtins__ __class__ __instancecheck__ __len__ __name__ c_contiguous cast encode format itemsize
  ndim tobytes B TypeError a and b byte dimension items needs surrogatepass utf view
  """

const between_names =
  ascii_set_where(byte => not (byte.is_letter() or byte.is_digit() or byte == '_'))

// Every name in the generated code but the lookup's, the language's, and the caller's, which are
// between $s.
fn declared_names(target: Target, kind: Kind, lookup: Lookup) -> List<Text> {
  // Bytes are written as numbers, so that a letter in quotes isn't taken for a name.
  syntax = Syntax { ..target.syntax, character: none }
  source = kind.generate(lookup, syntax, Limits { max_comparisons: 2 })
  known = "{own_words(target)} {if kind is :whole { "" } else { more_words(target) }}"

  var names = List<Text>()
  for index, part in source.split('$').list() {
    if index % 2 == 1 { continue }
    for word in part.split_in(between_names) {
      is_name = word.get(0) is some(first) and not first.is_digit()
      if is_name and word != "find" and not known.words().has(word) { names.push_unique(word) }
    }
  }

  names
}

type Place = first_result | last_result | default | result_type

// The caller uses one of the names that the code has declared so far.
data Use { place: Place, name: u8 }

test "the generated code declares no name that the caller's code uses" (uses: [Use; 4]) {
  kind = each(Kind.whole, Kind.longest(['b']))
  for target in Target.all {
    // These words need every template.
    var lookup = Lookup {
      name: "find",
      result_type: "$int$",
      keywords: [Keyword("a-1", "$1$"), Keyword("a-b", "$2$"), Keyword("é", "$3$")],
      default: "$0$",
      ignore_case: true,
    }

    var declared = declared_names(target, kind, lookup)
    var used = List<Text>()
    for use in uses {
      name = declared[Int(use.name) % declared.size]
      used.push(name)
      match use.place {
        :first_result => lookup.keywords[0].result.add("$+{name}$")
        :last_result => lookup.keywords[1].result.add("$+{name}$")
        :default => lookup.default.add("$+{name}$")
        :result_type => lookup.result_type.add("$+{name}$")
      }

      declared = declared_names(target, kind, lookup)
      expect declared.filter(each => used.has(each)) == []
    }
  }
}
