# Notes
## Open questions
1. Should C's `comment_breakers` be empty? Its two breakers are in `target_breakers` too, so most callers would see no change. But `Syntax { ..targets.c, target_breakers: [] }` would stop escaping a final `\`, so for now C keeps both.
2. Should a block comment's marks be breakers once their placeholders are filled in? For now they count as they're written in the template, so a mark that has `${fresh}` or `$${` isn't escaped in a word that has what it stands for.

## Rules that always hold
These are for a lookup and a syntax that keep to the limits in README.md.

1. In a lookup of the whole input, every string that I listed gets its own result, and every other string gets the default. If I asked to ignore case, a spelling that differs only in ASCII case counts as listed.
2. A longest match gives the result and the exact length of the longest listed word that matches at the start of the input. It gives the default, with length 0, only if none does. A word that ends in a word byte doesn't match if the input's next byte is one too.
3. The generated code never reads past the end of its input, and a longest match never reads more than one byte beyond the length of the longest listed word. In the package's own targets, it looks at each byte at most once, unless a switch on that byte was divided. A test for a word byte isn't a look.
4. My list is refused if two of its strings count as equal and have different results. No other list is refused.
5. A syntax needs the templates for a longest match only when it's used for one, and the one for a comment only when I ask for comments. One that starts from a target keeps that target's, and so its comment mark, until I replace them.
6. No generated function is deeper or larger than my limits, and one that fits them isn't divided. A lookup that builds as README.md shows still builds, with the same answers, once it's divided.
7. My result expressions come out exactly as I wrote them, and keep their type through any helpers. Only the answer's expression is evaluated, and only once. A plain type or a result that works in a lookup of the whole input works in a longest match.
8. In the package's own targets, the output builds by itself (in Go, after my package clause). It exports my function, unless I made it `static`, but none of its helpers. No parameter or helper hides a name that's written in my results.
9. In Python, a `str` gets the result that its UTF-8 bytes would, a one-dimensional view of one-byte items gets the answer that `bytes(view)` would, and any other view raises an error. That holds whatever my lookup is called, and whichever built-in functions my module hides. A longest match from a start answers as it would for `text[start:]`, in a time that doesn't grow with the size of the text. Its length for a `str` counts characters, and one that's partly matched counts as one.
10. Comments are off unless I ask for them. With them on, each place that gives a listed word's result names that word, and never another. The comment is at the end of the line on which the result ends. The default gets none, nor does a call of a helper.
11. Comments change nothing else in the text, whatever bytes my words have, and don't count toward the limits. In a syntax that starts from a target, my breakers add to what the target escapes, so none can let a comment change an answer. They escape only words that have them.

## Other rules
- The list may be empty, and so may a word in a lookup of the whole input.
- Neither the order nor the repeats of the word bytes make a difference to the generated code.
- A byte that all the remaining candidates share is tested once, before the switch that separates them.
- When a switch is too large, its largest cases move to helpers first. Helpers are numbered from 1.
- Every template that the kind of lookup uses is checked on every call, even one that this list doesn't need. A bad template is refused before a conflict is, and the one for a comment after the others.
- If a list has several conflicts, the two kinds of lookup may point to different ones.
- One `if` makes at most four comparisons. A test of the length has an `if` to itself, so a syntax's "or" needn't stop at the first condition that's true.
- A longest match reads its input from left to right.
- In Python, telling the input's type and getting its bytes happen once for each call, and don't count as a look at a byte. Any input that's neither a `str` nor a view, such as a list or an `mmap`, is indexed as it is.
- A Python lookup of the whole input copies a view only if it has a step and its format isn't `B`.
- An empty breaker escapes nothing.
- A result that ends in a line break gets its comment on the line after that.
- If a template writes a result twice on one line, that line gets one comment.
