// Generates the source of a function that recognizes a fixed set of strings.

pub module

import ./core/tree

pub type Keyword = tree.Keyword
pub type Conflict = tree.Conflict
