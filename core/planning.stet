// Plans a lookup of either kind. What README.md says is proved of the plan is claimed here.
import ./division { Limits, fits }
import ./keyword_list { Conflict, Keyword, is_conflict, is_consistent, names, same_word }
import ./longest { gives, is_longest, matches_start }
import ./looks { looks_only_once, program_reads_within, switches_within }
import ./meaning { is_well_formed, program_outcome }
import ./steps { Program, Step }
import ./tree { answers }

// A lookup of the whole input, or a longest match with its word bytes.
pub type Kind = whole | longest([u8])

// Decides on every branch and helper, which leaves only their spelling to the syntax.
pub fn plan(kind: Kind, keywords: [Keyword], ignore_case: Bool, limits: Limits) -> Program
    fails Conflict {
  // In a lookup of the whole input, every listed string gets its own result.
  claim if succeeds and kind is :whole {
    every input: List<u8> {
      every keyword in keywords {
        if same_word(keyword.word, input, ignore_case) {
          answers(program_outcome(result, input), keyword)
        }
      }
    }
  }

  // The place that gives it names that word.
  claim if succeeds and kind is :whole {
    every input: List<u8> {
      every keyword in keywords {
        if same_word(keyword.word, input, ignore_case) {
          names(program_outcome(result, input), keyword, ignore_case)
        }
      }
    }
  }

  // Someone who steps through the code is never shown a word that isn't their input.
  claim if succeeds and kind is :whole {
    every input: List<u8> {
      if program_outcome(result, input) is :answer(answer) {
        same_word(answer.word.value, input, ignore_case)
      }
    }
  }

  // Every other string gets the default.
  claim if succeeds and kind is :whole {
    every input: List<u8> {
      if every keyword in keywords { not same_word(keyword.word, input, ignore_case) } {
        program_outcome(result, input) is :default
      }
    }
  }

  // In a longest match, the longest keyword that matches gives its result and its length.
  claim if succeeds and kind is :longest(word_bytes) {
    every input: List<u8> {
      every keyword in keywords {
        if is_longest(keyword, keywords, input, ignore_case, word_bytes) {
          gives(program_outcome(result, input), keyword)
        }
      }
    }
  }

  // The place that gives them names that word.
  claim if succeeds and kind is :longest(word_bytes) {
    every input: List<u8> {
      every keyword in keywords {
        if is_longest(keyword, keywords, input, ignore_case, word_bytes) {
          names(program_outcome(result, input), keyword, ignore_case)
        }
      }
    }
  }

  // Someone who steps through the code is never shown a word that isn't the one just matched.
  claim if succeeds and kind is :longest(_) {
    every input: List<u8> {
      if program_outcome(result, input) is :answer(answer) {
        same_word(answer.word.value, input.first_items(answer.length), ignore_case)
      }
    }
  }

  // The default is given exactly when no keyword matches.
  claim if succeeds and kind is :longest(word_bytes) {
    every input: List<u8> {
      (program_outcome(result, input) is :default) == every keyword in keywords {
        not matches_start(keyword.word, input, ignore_case, word_bytes)
      }
    }
  }

  // A lexer that moves on by the length never passes the end of its buffer, or part of a listed
  // word.
  claim if succeeds and kind is :longest(_) {
    every input: List<u8> {
      if program_outcome(result, input) is :answer(answer) {
        answer.length <= input.size and any keyword in keywords {
          same_word(keyword.word, input[..answer.length], ignore_case)
        }
      }
    }
  }

  // Nothing is read that's more than one byte beyond the length of the longest keyword.
  claim if succeeds and kind is :longest(_) {
    every length: Size {
      if every keyword in keywords { keyword.word.size <= length } {
        program_reads_within(result, length + 1)
      }
    }
  }

  // In both kinds, no input is read past its end, and none leads to a helper that's missing.
  claim if succeeds {
    every input: List<u8> { program_outcome(result, input) is not :fault }
  }

  // A list is refused exactly when it has a conflict, and the refusal points to one.
  claim if fails conflict {
    is_conflict(keywords, conflict.first, conflict.second, ignore_case)
  }

  claim if succeeds { is_consistent(keywords, ignore_case) }

  // Every function is within the limits.
  claim if succeeds {
    fits(result.entry, limits) and every helper in result.helpers { fits(helper, limits) }
  }

  // A function that fits the limits isn't divided.
  claim if succeeds and branches(kind, keywords, ignore_case) returns undivided {
    if fits(undivided, limits) { result.entry == undivided and result.helpers.is_empty() }
  }

  // No `if` or switch is empty, and no switch has two cases for one value.
  claim if succeeds {
    is_well_formed(result.entry) and every helper in result.helpers { is_well_formed(helper) }
  }

  // No byte is looked at twice, unless a switch on it has too many cases for one function. That
  // never happens if a function may have a case for every byte.
  claim if succeeds and branches(kind, keywords, ignore_case) returns undivided {
    if switches_within(undivided, limits.max_comparisons) { looks_only_once(result) }
  }

  claim if succeeds and limits.max_comparisons >= 256 { looks_only_once(result) }

  claim terminates
  claim never panics except ["deep recursion"]

  division.divide(branches(kind, keywords, ignore_case), limits)
}

// The whole lookup as one function, however large that is.
fn branches(kind: Kind, keywords: [Keyword], ignore_case: Bool) -> Step fails Conflict {
  match kind {
    :whole => tree.build(keywords, ignore_case)
    :longest(word_bytes) => longest.build(keywords, ignore_case, word_bytes)
  }
}
