// Generates the source of a function that recognizes a fixed set of strings.

pub module

import ./core/division
import ./core/tree

pub type Limit = division.Limit

pub type Keyword = tree.Keyword
pub type Conflict = tree.Conflict
pub type Limits = division.Limits
