// Generates the source of a function that recognizes a fixed set of strings, by branching on their
// lengths and their most telling positions. The function needs no table, and no work at startup.

pub module

import ./core/division
import ./core/tree
import ./source/printing { Printer }
import ./source/syntax as syntaxes
import ./source/template

pub type Keyword = tree.Keyword
pub type Conflict = tree.Conflict
pub type Limits = division.Limits
pub type Limit = division.Limit
pub type Syntax = syntaxes.Syntax
pub type BadTemplate = template.BadTemplate
pub type TemplateProblem = template.TemplateProblem

// The function to generate. Its name, its type, its default and each keyword's result are code in
// the target's language, and are written out unchanged.
pub data Lookup {
  name: Text,
  result_type: Text,
  keywords: List<Keyword>,
  default: Text,
  // Whether A to Z match a to z. No other byte has a second case.
  ignore_case: Bool = false,
}

// Returns the source of the function, after that of any helpers that it needs to fit the limits.
pub fn generate(lookup: Lookup, syntax: Syntax, limits: Limits = Limits {}) -> Text
    fails Conflict | BadTemplate {
  printer = Printer {
    templates: syntaxes.read_templates(syntax),
    name: lookup.name,
    result_type: lookup.result_type,
    default: lookup.default,
  }

  printer.print(division.divide(tree.build(lookup.keywords, lookup.ignore_case), limits))
}
