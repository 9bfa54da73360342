// Generates the source of a function that recognizes a fixed set of strings, by branching on their
// lengths and their most telling positions, or that finds the longest of them at the start of its
// input. The function needs no table, and no work at startup.

pub module

must only panic explicitly

import ./core/division { fits }
import ./core/keyword_list { folded, is_conflict, is_consistent, names, same_word }
import ./core/longest { gives, is_longest, matches_start }
import ./core/looks { looks_only_once, program_reads_within, switches_within }
import ./core/meaning { is_well_formed, program_outcome }
import ./core/steps { Program }
import ./core/tree { answers }
import ./source/comments { Commenter }
import ./source/printing { Printer }
import ./source/syntax as syntaxes { Templates }
import ./source/template

pub type Keyword = keyword_list.Keyword
pub type Conflict = keyword_list.Conflict
pub type Limits = division.Limits
pub type Limit = division.Limit
pub type Syntax = syntaxes.Syntax
pub type BadTemplate = template.BadTemplate
pub type TemplateProblem = template.TemplateProblem

// The function to generate. Its name, its type, its default and each keyword's result are code in
// the target's language, and are written out unchanged.
pub data Lookup {
  name: Text,
  result_type: Text,
  keywords: List<Keyword>,
  default: Text,
  // Whether A to Z match a to z. No other byte has a second case.
  ignore_case: Bool = false,
  // Whether each line on which a keyword's result ends gets a comment that names its word.
  comments: Bool = false,
}

// Returns the source of the function, after that of any helpers that it needs to fit the limits.
pub fn generate(lookup: Lookup, syntax: Syntax, limits: Limits = Limits {}) -> Text
    fails Conflict | BadTemplate {
  // With a syntax that's accepted, a list is refused exactly when it has a conflict.
  claim if syntaxes.read_templates(syntax) succeeds
      and (not lookup.comments or syntaxes.read_comment(syntax) succeeds) {
    succeeds == is_consistent(lookup.keywords, lookup.ignore_case)
  }

  claim if fails Conflict(conflict) {
    is_conflict(lookup.keywords, conflict.first, conflict.second, lookup.ignore_case)
  }

  // So every other list gets a function, given enough memory and stack.
  claim terminates
  claim never panics except ["deep recursion"]

  templates = syntaxes.read_templates(syntax)
  commenter = lookup.commenter(syntax)
  lookup.print(templates, commenter, plan(lookup.keywords, lookup.ignore_case, limits))
}

// Like `generate`, but the function finds the longest keyword that its input starts with, and gives
// that word's length as well as its result. With no match, those are 0 and the default. A word that
// ends in one of the word bytes doesn't match if the input's next byte is one too.
pub fn generate_longest(
  lookup: Lookup,
  syntax: Syntax,
  limits: Limits = Limits {},
  word_bytes: [u8] = [],
) -> Text fails Conflict | BadTemplate {
  // It refuses the same lists as `generate`, and every other list gets a function.
  claim if syntaxes.read_longest_templates(syntax) succeeds
      and (not lookup.comments or syntaxes.read_comment(syntax) succeeds) {
    succeeds == is_consistent(lookup.keywords, lookup.ignore_case)
  }

  claim if fails Conflict(conflict) {
    is_conflict(lookup.keywords, conflict.first, conflict.second, lookup.ignore_case)
  }

  claim terminates
  claim never panics except ["deep recursion"]

  templates = syntaxes.read_longest_templates(syntax)
  commenter = lookup.commenter(syntax)
  lookup.print(
    templates,
    commenter,
    plan_longest(lookup.keywords, lookup.ignore_case, word_bytes, limits),
  )
}

fn Lookup.commenter(self, syntax: Syntax) -> Commenter? fails BadTemplate {
  if not @comments { return none }
  Commenter(syntax, @keywords.map(keyword => folded(keyword.word, @ignore_case)))
}

fn Lookup.print(
  self,
  take templates: Templates,
  take commenter: Commenter?,
  program: Program,
) -> Text {
  printer = Printer {
    templates,
    name: @name,
    result_type: @result_type,
    default: @default,
    fresh: @fresh_name(),
    reach: longest.reach(@keywords),
    commenter,
  }

  printer.print(program)
}

// Returns `kw`, with as many zeros after it as it takes to be nowhere in the caller's code. Case is
// ignored, since some languages ignore it in names.
fn Lookup.fresh_name(self) -> Text {
  claim every keyword in @keywords { not keyword.result.lower_ascii().contains(result) }
  claim every code in [@name, @result_type, @default] { not code.lower_ascii().contains(result) }
  claim terminates

  callers_code = @keywords.map(keyword => keyword.result.lower_ascii())
    + [@name.lower_ascii(), @result_type.lower_ascii(), @default.lower_ascii()]
  var name = "kw"
  while callers_code.any(code => code.contains(name)) {
    decreases callers_code.sum(code => code.size) - name.size

    name.push('0')
  }

  name
}

// Decides on every branch and helper, which leaves only their spelling to the syntax.
fn plan(keywords: [Keyword], ignore_case: Bool, limits: Limits) -> Program fails Conflict {
  // Every listed string gets its own result.
  claim if succeeds {
    every input: List<u8> {
      every keyword in keywords {
        if same_word(keyword.word, input, ignore_case) {
          answers(program_outcome(result, input), keyword)
        }
      }
    }
  }

  // The place that gives it names that word.
  claim if succeeds {
    every input: List<u8> {
      every keyword in keywords {
        if same_word(keyword.word, input, ignore_case) {
          names(program_outcome(result, input), keyword, ignore_case)
        }
      }
    }
  }

  // Someone who steps through the code is never shown a word that isn't their input.
  claim if succeeds {
    every input: List<u8> {
      if program_outcome(result, input) is :answer(answer) {
        same_word(answer.word.value, input, ignore_case)
      }
    }
  }

  // Every other string gets the default.
  claim if succeeds {
    every input: List<u8> {
      if every keyword in keywords { not same_word(keyword.word, input, ignore_case) } {
        program_outcome(result, input) is :default
      }
    }
  }

  // No input is read past its end, and none leads to a helper that's missing.
  claim if succeeds {
    every input: List<u8> { program_outcome(result, input) is not :fault }
  }

  // A list is refused exactly when it has a conflict, and the refusal points to one.
  claim if fails conflict {
    is_conflict(keywords, conflict.first, conflict.second, ignore_case)
  }

  claim if succeeds { is_consistent(keywords, ignore_case) }

  // Every function is within the limits.
  claim if succeeds {
    fits(result.entry, limits) and every helper in result.helpers { fits(helper, limits) }
  }

  // A function that fits the limits isn't divided.
  claim if succeeds and tree.build(keywords, ignore_case) returns undivided {
    if fits(undivided, limits) { result.entry == undivided and result.helpers.is_empty() }
  }

  // No `if` or switch is empty, and no switch has two cases for one value.
  claim if succeeds {
    is_well_formed(result.entry) and every helper in result.helpers { is_well_formed(helper) }
  }

  // No byte is looked at twice, unless a switch on it has too many cases for one function. That
  // never happens if a function may have a case for every byte.
  claim if succeeds and tree.build(keywords, ignore_case) returns undivided {
    if switches_within(undivided, limits.max_comparisons) { looks_only_once(result) }
  }

  claim if succeeds and limits.max_comparisons >= 256 { looks_only_once(result) }

  claim terminates
  claim never panics except ["deep recursion"]

  division.divide(tree.build(keywords, ignore_case), limits)
}

// The same, for a longest match.
fn plan_longest(keywords: [Keyword], ignore_case: Bool, word_bytes: [u8], limits: Limits) -> Program
    fails Conflict {
  // The longest keyword that matches gives its result and its length.
  claim if succeeds {
    every input: List<u8> {
      every keyword in keywords {
        if is_longest(keyword, keywords, input, ignore_case, word_bytes) {
          gives(program_outcome(result, input), keyword)
        }
      }
    }
  }

  // The place that gives them names that word.
  claim if succeeds {
    every input: List<u8> {
      every keyword in keywords {
        if is_longest(keyword, keywords, input, ignore_case, word_bytes) {
          names(program_outcome(result, input), keyword, ignore_case)
        }
      }
    }
  }

  // Someone who steps through the code is never shown a word that isn't the one just matched.
  claim if succeeds {
    every input: List<u8> {
      if program_outcome(result, input) is :answer(answer) {
        same_word(answer.word.value, input.first_items(answer.length), ignore_case)
      }
    }
  }

  // The default is given exactly when no keyword matches.
  claim if succeeds {
    every input: List<u8> {
      (program_outcome(result, input) is :default) == every keyword in keywords {
        not matches_start(keyword.word, input, ignore_case, word_bytes)
      }
    }
  }

  // A lexer that moves on by the length never passes the end of its buffer, or part of a listed
  // word.
  claim if succeeds {
    every input: List<u8> {
      if program_outcome(result, input) is :answer(answer) {
        answer.length <= input.size and any keyword in keywords {
          same_word(keyword.word, input[..answer.length], ignore_case)
        }
      }
    }
  }

  // No input is read past its end, and none leads to a helper that's missing.
  claim if succeeds {
    every input: List<u8> { program_outcome(result, input) is not :fault }
  }

  // Nothing is read that's more than one byte beyond the length of the longest keyword.
  claim if succeeds {
    every length: Size {
      if every keyword in keywords { keyword.word.size <= length } {
        program_reads_within(result, length + 1)
      }
    }
  }

  // The rest are as for `plan`.
  claim if fails conflict {
    is_conflict(keywords, conflict.first, conflict.second, ignore_case)
  }

  claim if succeeds { is_consistent(keywords, ignore_case) }
  claim if succeeds {
    fits(result.entry, limits) and every helper in result.helpers { fits(helper, limits) }
  }

  claim if succeeds and longest.build(keywords, ignore_case, word_bytes) returns undivided {
    if fits(undivided, limits) { result.entry == undivided and result.helpers.is_empty() }
  }

  claim if succeeds {
    is_well_formed(result.entry) and every helper in result.helpers { is_well_formed(helper) }
  }

  claim if succeeds and longest.build(keywords, ignore_case, word_bytes) returns undivided {
    if switches_within(undivided, limits.max_comparisons) { looks_only_once(result) }
  }

  claim if succeeds and limits.max_comparisons >= 256 { looks_only_once(result) }

  claim terminates
  claim never panics except ["deep recursion"]

  division.divide(longest.build(keywords, ignore_case, word_bytes), limits)
}
