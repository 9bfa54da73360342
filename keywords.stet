// Generates the source of a function that recognizes a fixed set of strings, by branching on their
// lengths and their most telling positions, or that finds the longest of them at the start of its
// input. The function needs no table, and no work at startup.

pub module

must only panic explicitly

import ./core/division
import ./core/keyword_list { folded, is_conflict, is_consistent }
import ./core/longest
import ./core/planning { plan }
import ./core/steps { Program }
import ./source/comments { Commenter }
import ./source/printing { Printer }
import ./source/syntax as syntaxes { Templates }
import ./source/template

pub type Keyword = keyword_list.Keyword
pub type Conflict = keyword_list.Conflict
pub type Limits = division.Limits
pub type Limit = division.Limit
pub type Syntax = syntaxes.Syntax
pub type BadTemplate = template.BadTemplate
pub type TemplateProblem = template.TemplateProblem

// The function to generate. Its name, its type, its default and each keyword's result are code in
// the target's language, and are written out unchanged.
pub data Lookup {
  name: Text,
  result_type: Text,
  keywords: List<Keyword>,
  default: Text,
  // Whether A to Z match a to z. No other byte has a second case.
  ignore_case: Bool = false,
  // Whether each line on which a keyword's result ends gets a comment that names its word.
  comments: Bool = false,
}

// Returns the source of the function, after that of any helpers that it needs to fit the limits.
pub fn generate(lookup: Lookup, syntax: Syntax, limits: Limits = Limits {}) -> Text
    fails Conflict | BadTemplate {
  // With a syntax that's accepted, a list is refused exactly when it has a conflict.
  claim if syntaxes.read_templates(syntax) succeeds
      and (not lookup.comments or syntaxes.read_comment(syntax) succeeds) {
    succeeds == is_consistent(lookup.keywords, lookup.ignore_case)
  }

  claim if fails Conflict(conflict) {
    is_conflict(lookup.keywords, conflict.first, conflict.second, lookup.ignore_case)
  }

  // So every other list gets a function, given enough memory and stack.
  claim terminates
  claim never panics except ["deep recursion"]

  templates = syntaxes.read_templates(syntax)
  commenter = lookup.commenter(syntax)
  program = plan(:whole, lookup.keywords, lookup.ignore_case, limits)
  lookup.print(templates, commenter, program)
}

// Like `generate`, but the function finds the longest keyword that its input starts with, and gives
// that word's length as well as its result. With no match, those are 0 and the default. A word that
// ends in one of the word bytes doesn't match if the input's next byte is one too.
pub fn generate_longest(
  lookup: Lookup,
  syntax: Syntax,
  limits: Limits = Limits {},
  word_bytes: [u8] = [],
) -> Text fails Conflict | BadTemplate {
  // It refuses the same lists as `generate`, and every other list gets a function.
  claim if syntaxes.read_longest_templates(syntax) succeeds
      and (not lookup.comments or syntaxes.read_comment(syntax) succeeds) {
    succeeds == is_consistent(lookup.keywords, lookup.ignore_case)
  }

  claim if fails Conflict(conflict) {
    is_conflict(lookup.keywords, conflict.first, conflict.second, lookup.ignore_case)
  }

  claim terminates
  claim never panics except ["deep recursion"]

  templates = syntaxes.read_longest_templates(syntax)
  commenter = lookup.commenter(syntax)
  program = plan(:longest(word_bytes), lookup.keywords, lookup.ignore_case, limits)
  lookup.print(templates, commenter, program)
}

fn Lookup.commenter(self, syntax: Syntax) -> Commenter? fails BadTemplate {
  if not @comments { return none }
  Commenter(syntax, @keywords.map(keyword => folded(keyword.word, @ignore_case)))
}

fn Lookup.print(
  self,
  take templates: Templates,
  take commenter: Commenter?,
  program: Program,
) -> Text {
  printer = Printer {
    templates,
    name: @name,
    result_type: @result_type,
    default: @default,
    fresh: @fresh_name(),
    reach: longest.reach(@keywords),
    commenter,
  }

  printer.print(program)
}

// Returns `kw`, with as many zeros after it as it takes to be nowhere in the caller's code. Case is
// ignored, since some languages ignore it in names.
fn Lookup.fresh_name(self) -> Text {
  claim every keyword in @keywords { not keyword.result.lower_ascii().contains(result) }
  claim every code in [@name, @result_type, @default] { not code.lower_ascii().contains(result) }
  claim terminates

  callers_code = @keywords.map(keyword => keyword.result.lower_ascii())
    + [@name.lower_ascii(), @result_type.lower_ascii(), @default.lower_ascii()]
  var name = "kw"
  while callers_code.any(code => code.contains(name)) {
    decreases callers_code.sum(code => code.size) - name.size

    name.push('0')
  }

  name
}
