# Notes
## Open questions
None.

## Rules that always hold
These are for a lookup and a syntax that keep to README.md's limits: a plain name and type, no result that starts with a line break, and templates whose lines end in a line feed alone.

1. In a lookup of the whole input, every string that I listed gets its own result. If I asked to ignore case, so does every spelling of it that differs only in ASCII case.
2. Every other string gets the default.
3. The generated code never reads past the end of its input.
4. My list is refused if two of its strings count as equal and have different results. No other list is refused.
5. No generated function is deeper or larger than my limits, and dividing it into helpers changes no answer.
6. A function that fits my limits isn't divided.
7. My result expressions come out exactly as I wrote them, and keep their type through any helpers. In the package's own targets, no parameter or helper hides a name that's written in them.
8. In the package's own targets, the generated code looks at each byte at most once, unless a switch on it was divided. A test for a word byte isn't a look.
9. In those targets, the output builds by itself (in Go, after my package clause, in a package that has no `len`, `string` or `int` of its own), and exports my function, unless I made it `static`, but none of its helpers.
10. In Python, a `str` and its UTF-8 bytes always get the same result. The length of a `str`'s longest match counts characters, and one that's partly matched counts as one. A one-dimensional view of one-byte items gets the answer that `bytes(view)` would, and any other view raises an error.
11. A lookup that builds as README.md shows still builds, with the same answers, once it's divided. A Rust name that ends in `_` may get a warning then, or as a longest match.
12. A longest match gives the result and the exact length of the longest listed word that matches at the start of the input. It gives the default, with length 0, only if none does. A word that ends in a word byte doesn't match if the input's next byte is one too.
13. A longest match never reads more than one byte beyond the length of the longest listed word.
14. Only the answer's expression is evaluated, and only once. A plain type or a result that works in a lookup of the whole input works in a longest match. Rust's `!` and `impl Trait` aren't plain, nor is a Python type with a backslash or three quotes.
15. In Python, a longest match from a start answers as it would for `text[start:]`, in a time that doesn't grow with the size of the text.
16. A syntax needs the templates for a longest match only when it's used for one, and the one for a comment only when I ask for comments. One that starts from a target keeps that target's, and so its comment mark, until I replace them.
17. With comments on, each place that gives a listed word's result names that word, and never another. The comment is at the end of the line on which the result ends. The default gets none, nor does a call of a helper.
18. Comments change nothing else in the text, whatever bytes my words have, and don't count toward the limits. They're off unless I ask for them. A block comment is safe only with its language's plain marks, so not with `**/`.
19. In a syntax that starts from a target, my breakers add to what the target escapes, so none can let a comment change an answer. They escape only words that have them.
20. In Python, an input of a type that README.md names gets the answer for its bytes, or rule 10's error, whatever my lookup is called and whichever built-in functions my module hides.

## Other rules
- A string is any bytes, and may be empty. So may the list.
- A string that's listed twice with the same result counts once, so the generated code is the same. With different results it's refused, even when case matters.
- The order of the list makes no difference to the generated code. Nor do the order and the repeats of the word bytes.
- The position that best separates the candidates is the one that tells the most pairs of them apart, and the leftmost of those that tie.
- A byte that all the remaining candidates share is tested once, before the switch that separates them.
- When a switch is too large, its largest cases move to helpers first. A word or a switch that's too large by itself becomes a chain of helpers, each of which calls the next.
- Every template is checked on every call, even one that this list doesn't need. Those for a longest match are checked only for one, and the one for a comment only with comments on.
- Helpers are numbered from 1, and each comes before the function that calls it.
- One `if` makes at most four comparisons. A test of the length has an `if` to itself, so a syntax's "or" needn't stop at the first condition that's true.
- A longest match reads its input from left to right. The empty word has no last byte, so it matches even before a word byte.
- A longest match may have a result written in several places, as the default is.
- In Python, telling the input's type and getting its bytes happen once for each call, and don't count as a look at a byte. Any input that's neither a `str` nor a view, such as an `mmap`, is indexed as it is.
- A Python lookup of the whole input copies a view only if it has a step and its format isn't `B`.
- An empty breaker escapes nothing.
- One space goes between the code and its comment.
- A result that ends in a line break gets its comment on the line after that.
- If a template writes a result twice on one line, that line gets one comment.
