# Notes
## Open questions
None.

## Rules that always hold
1. Every string that I listed gets its own result. If I asked to ignore case, so does every spelling of it that differs only in ASCII case.
2. Every other string gets the default.
3. The generated code never reads past the end of its input.
4. My list is refused if two of its strings count as equal and have different results. No other list is refused.
5. No generated function is deeper or larger than my limits, and dividing it into helpers changes no answer.
6. A function that fits my limits isn't divided.
7. My result expressions come out exactly as I wrote them, and keep their type through any helpers. In the package's own targets, no parameter or helper hides a name that's written in them.
8. In the package's own targets, the generated code looks at each byte at most once, unless a switch on it was divided.
9. In those targets, the output builds by itself (in Go, after my package clause), and exports my function, unless I made it `static`, but none of its helpers.
10. In Python, a `str` and its UTF-8 bytes always get the same answer.
11. A lookup that builds as README.md shows still builds, with the same answers, once it's divided.

## Other rules
- A string is any bytes, and may be empty. So may the list.
- A string that's listed twice with the same result counts once, so the generated code is the same. With different results it's refused, even when case matters.
- The order of the list makes no difference to the generated code.
- The position that best separates the candidates is the one that tells the most pairs of them apart, and the leftmost of those that tie.
- A byte that all the remaining candidates share is tested once, before the switch that separates them.
- When a switch is too large, its largest cases move to helpers first. A word or a switch that's too large by itself becomes a chain of helpers, each of which calls the next.
- Every template is checked on every call, even one that this list doesn't need.
- Helpers are numbered from 1, and each comes before the function that calls it.
- One `if` tests at most four bytes.
- In Python, telling a `str` from bytes and encoding it happen once for each call, and don't count as a look at a byte.
- The Python function works in a module that has its own `str`, `bytes` or `isinstance`. The only built-in function that it needs is `len`.
