// Holds the package to the figures, the example and the table that README.md gives.
import keywords { BadTemplate, Keyword, Limits, Lookup, Syntax, TemplateProblem }
import ../targets
import ../test/shared/fixtures { Kind, lookup_of, numbered }

const readme: Str = embed "../README.md"

// Whether these words get a helper when the caller gives no limits.
fn is_divided(words: [Text]) -> Bool {
  keywords.generate(lookup_of(words.map(word => Keyword(word, "1"))), targets.c)
    .contains("find_kw_part1")
}

test "the default limits are the README's" {
  expect Limits {} == Limits { max_nesting: 16, max_comparisons: 1000 }
  expect readme.contains("`{Limits {}}` are the defaults")
}

// A word takes one comparison for its length, and one for each byte.
test "by default, a function may have 1000 comparisons and no more" {
  expect not is_divided(["x".repeat(999)])
  expect is_divided(["x".repeat(1000)])
}

// Each switch can tell only one of these from the rest. So there's a switch on the length, one for
// each word but the last, and then an `if`.
fn words_nesting(levels: Size) -> List<Text> {
  count = levels - 1
  List.filled_by(count, odd => "{"x".repeat(odd)}y{"x".repeat(count - odd - 1)}")
}

test "by default, a function may be 16 levels deep and no more" {
  expect not is_divided(words_nesting(16))
  expect is_divided(words_nesting(17))
}

test "the README's example prints what it shows" {
  lookup = Lookup {
    name: "method_of",
    result_type: "int",
    keywords: [Keyword("GET", "1"), Keyword("PUT", "2"), Keyword("POST", "3")],
    default: "0",
  }

  expect readme.contains("```c\n{keywords.generate(lookup, targets.c)}```\n")

  (_, some(section)) = readme.cut_text("## Comments\n") else panic("it has that heading")
  (_, some(code)) = section.cut_text("```c\n") else panic("the section shows some code")
  expect keywords.generate(Lookup { ..lookup, comments: true }, targets.c)
    .contains(code.cut_text("```").0)
}

test "a variable can begin with a $ in the way that the README shows" {
  (variable, written) = (`$v${fresh}`, "$vkw")
  expect readme.contains("`{variable}` gives `{written}`")

  syntax = Syntax { ..targets.c, length: "strlen({variable})" }
  expect keywords.generate(lookup_of(numbered(["a"])), syntax).contains("strlen({written})")
}

test "a word's final blank is escaped in the way that the README shows" {
  expect readme.contains(`Syntax { ..targets.go, comment_breakers: [" \n", "\t\n"] }`)
  expect readme.contains(`// is\x20`)

  syntax = Syntax { ..targets.go, comment_breakers: [" \n", "\t\n"] }
  expect keywords.generate(lookup_of(numbered(["is "]), comments: true), syntax)
    .contains(`// is\x20`)
}

const placeholders = "name type number functions body cases condition subject position value lower upper character length characters reach low high word"

// C's syntax, with one template made of just these placeholders. Both the switch and its cases name
// the subject, so that either can do without it.
fn syntax_with(field: Str, names: [Str]) -> Syntax {
  text = names.map(name => "$\{{name}}").join(" ")
  var syntax = targets.c
  syntax.case.add(`${subject}`)
  syntax.letter_case.add(`${subject}`)
  match field {
    "file" => syntax.file = text
    "function" => syntax.function = text
    "helper" => syntax.helper = text
    "call" => syntax.call = text
    "answer" => syntax.answer = text
    "length" => syntax.length = text
    "byte" => syntax.byte = text
    "character" => syntax.character = text
    "switch" => syntax.switch = text
    "case" => syntax.case = text
    "letter_case" => syntax.letter_case = text
    "guard" => syntax.guard = text
    "differs" => syntax.differs = text
    "letter_differs" => syntax.letter_differs = text
    "either" => syntax.either = text
    "comment" => syntax.comment = text
    "longest_function" => syntax.longest_function = text
    "longest_helper" => syntax.longest_helper = text
    "longest_call" => syntax.longest_call = text
    "longest_answer" => syntax.longest_answer = text
    "text_length" => syntax.text_length = text
    "shorter" => syntax.shorter = text
    "between" => syntax.between = text
    else => panic("there's no such field")
  }

  syntax
}

// The list is empty, since a template is checked even if it isn't needed.
fn refusal_of(syntax: Syntax, kind: Kind, comments: Bool) -> BadTemplate? {
  lookup = lookup_of([], comments: comments)
  _ = kind.generate(lookup, syntax) catch BadTemplate(bad) { return bad }

  none
}

// Both kinds of lookup refuse a template alike, unless only a longest match needs it. Asking for
// comments makes a difference only to their own template.
fn problem_with(field: Str, names: [Str]) -> TemplateProblem? {
  (_, some(for_longest)) =
    readme.cut_text("A longest match needs these too") else panic("it has two tables")
  syntax = syntax_with(field, names)
  refusal = refusal_of(syntax, :longest([]), true)
  whole_refusal = refusal_of(syntax, :whole, true)
  expect whole_refusal == if for_longest.contains("| `{field}`") { none } else { refusal }
  expect (refusal_of(syntax, :longest([]), false), refusal_of(syntax, :whole, false))
    == if field == "comment" { (none, none) } else { (refusal, whole_refusal) }

  bad = try refusal
  expect bad.field == field
  bad.problem
}

test "each template has to use, and may use, just what the README's table says" {
  rows = readme.lines().filter(line => line.starts_with("| `"))
  expect rows.size == 23
  for row in rows {
    [_, first, has_to_use, may_use, ..] = row.split('|').list() else panic("a row has four cells")
    field = first.split('`').get(1) else panic("a field is in backticks")
    required = placeholders.words().filter(name => has_to_use.contains("\{{name}}"))
    allowed = required + placeholders.words().filter(name => may_use.contains("\{{name}}"))

    for name in placeholders.words() {
      // Either of a letter's cases will do.
      is_needed = required.has(name) and name is not "lower" | "upper"
      expect problem_with(field, allowed.filter(other => other != name))
        == if is_needed { :lacks(name) } else { none }
      expect problem_with(field, allowed + [name])
        == if allowed.has(name) { none } else { :unknown(name) }
    }

    expect problem_with(field, allowed + ["fresh"]) is none
  }
}
