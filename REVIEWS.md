# Reviews
## 2027-01-09, after the ticket for comments
### What was tried
- 450 drawn lookups of both kinds, with comments, built as C, C++, Go, Rust and Python, and as C with `/* ${word} */`. The words had backslashes, trigraphs, comment marks, control bytes and broken UTF-8, and the limits went down to 1. The answers to about 28,000 inputs agreed with a separate model, in Python for each type of input and from every start.
- In those, each comment read back as its own word and no other line changed. Shuffling and repeating the list changed nothing, and with comments off the text was the same as before the ticket.
- About 45 result types in both kinds of lookup, whole and divided, and several syntaxes of a caller's own.
- Large lists: HTML's 2,231 entities, which were also compiled, Unicode's 138,553 names, 200,000 repeats of a word, and a tree 1,000 levels deep. None took more than four seconds to generate. Python took 49 levels and refused 50, as README.md says.

No generated function gave a wrong answer. The three bugs below all need unusual input.

### Bugs
1. **In Go, the comment for the word `+build` is a build constraint.**
   - Input: `generate` or `generate_longest` with `targets.go`, `comments: true`, `+build` → 1 and `go:build` → 2, as a tool that reads Go's directives would list. Save it as f.go, in a package that has a test.
   - Right: the package passes `go test` and survives `gofmt`, as it does with comments off. The ticket's user commits the generated code, and README.md says that what a comment can't safely hold is escaped.
   - Seen: the line is `return 1 // +build`. `go build` passes, but `go test` fails with "misplaced +build comment". `gofmt -w f.go` exits with 0, puts `//go:build ignore` at the top of the file and joins two lines into `return 1  case 8:`. The function is then gone from the package: "undefined: f".
2. **A line feed among the breakers spoils every word's comment.**
   - Input: `Syntax { ..targets.go, comment_breakers: ["\n"] }`, with `comments: true` and the words `GET`, `PUT` and `<`. A line feed is the most obvious of "the texts that a comment can't hold".
   - Right: `// GET`, `// PUT` and `// <`. README.md says that a byte is escaped only "where a word has" a breaker, and these have no line feed. The ticket wants a plain search to find each word.
   - Seen: `// GE\x54`, `// PU\x54` and `// \x3c`, with no refusal.
3. **Rust's type `!` works in a lookup of the whole input, but not in a longest match.**
   - Input: `generate_longest` with `targets.rust`, the type `!`, `if` → `panic!()`, `in` → `std::process::exit(1)`, and the default `panic!()`.
   - Right: it builds, by rule 14 of NOTES.md, since `generate`'s output does, whole or divided.
   - Seen: rustc 1.95 refuses `-> (!, usize)` with E0658. Such a function could never return its length, so the owner may prefer to reword the rule.

### For the owner to decide
Each of these is a known gap, or looks deliberate, but could hurt a user.
- **Blanks at the end of a word** (open question 2). With `is` → 1 and `is ` → 2 in Go, `gofmt` leaves both lines ending in `// is`. So in committed code, one comment names another word.
- **An inherited comment.** A syntax that starts from a target, as README.md advises, and never sets `comment` isn't refused. It gets that target's mark, whatever its language is. README.md warns of this only for a longest match's templates.
- **A block comment's marks are taken whole.** With `/** ${word} **/` in C, the word `*/` gives `/** */ **/`, which closes the comment early. `/* ${word} */` is safe.
- **Templates with CR LF.** If a CR LF follows the result in a template, the comment goes between the two: `return 101;`, CR, ` // GET`, LF.
- **Python's type comments.** The word `type:` gives `# type:`. Python runs it, but `ast.parse(source, type_comments=True)` fails with "invalid syntax".
- **Rust's `impl Trait`.** A lookup of the type `impl std::fmt::Display` builds until it's divided, and then fails with E0308. README.md asks for "a plain type", and doesn't say that this isn't one.
- **Python's `len`.** In a module that has its own `len`, such as a token for that word, a call fails with a TypeError. Only NOTES.md says so.
- **Python's stack,** which README.md warns of. At `max_comparisons: 1`, a list of 1,021 words of four bytes was generated without a warning, and looking up one of them gave a RecursionError.

## 2027-01-09, a second review of the same code
### What was tried
- Two more languages, from a project that imports the package: Java with an "or" that doesn't stop early, and Perl with no switch. 240 drawn lookups of both kinds, with comments and limits down to 1, agreed with a separate model on about 34,000 inputs in each, and read nothing past the end.
- For 500 drawn lists with ties and repeats, every switch was on the position that a separate model chose.
- Python 3.10 to 3.13, eight kinds of `memoryview`, extreme starts, and odd names, types and results. Rust's editions 2015, 2018 and 2024, and `no_std`.
- Breakers of a caller's own, and the time that the compilers take for 2,231 to 10,000 words.
- 50,000 URLs with a long shared start, 4,000 words that each start the next, and 128 ranges of word bytes. Each took about a second or less to generate.

The three bugs above are still open. These three are new, and need unusual input too.

### Bugs
1. **In Python, some kinds of `memoryview` get a wrong answer with no error.**
   - Input: either kind of lookup with `targets.python`, `GET` → 1, `é` → 2 and the default 0. Pass `memoryview(b"GET").cast("c")`, or `memoryview(array.array("b", "é".encode()))`, which holds C's signed chars.
   - Right: 1 and 2, since `bytes(view)` is the listed word. README.md says that the function takes its input as bytes and takes a `memoryview`, and names no exception.
   - Seen: the default for both. A view of `array.array("H", [71, 69, 84])`, whose six bytes aren't listed, gets 1. A view of `ctypes.create_string_buffer(b"GET", 3)` raises NotImplementedError. Views of `bytes` are fine, even with a step.
2. **A breaker for a blank at the end of the line does nothing.**
   - Input: `Syntax { ..targets.go, comment_breakers: [" \n", "\t\n"] }`, with `comments: true`, `is` → 1, and `is` and a space → 2. It's the obvious way to keep gofmt from making those two comments the same (open question 2).
   - Right: `return 2 // is\x20`. README.md says that where a word has a breaker its last byte is escaped, and that one that ends in a line feed counts at the end of the line.
   - Seen: `return 2 // is` and a plain space, with no refusal. A final tab isn't escaped either. The breaker `";\n"` does work.
3. **In Python, a type with a backslash or three quotes works in a lookup of the whole input, but not in a longest match.**
   - Input: `generate_longest` with `targets.python`, and the type `Literal['"""', "x"]`, as a lexer's tokens might have, or `Literal["\n", "\t"]`.
   - Right: both work, by rule 14 of NOTES.md. With `generate`, the module loads and `typing.get_type_hints` gives the type.
   - Seen: with the first, loading the module fails with "SyntaxError: unterminated string literal". With the second it loads, but `typing.get_type_hints` raises a SyntaxError.

### For the owner to decide
- **A caller's breakers replace C's.** With `Syntax { ..targets.c, comment_breakers: ["TODO"] }`, comments on, `\` → 1 and `]` → 2, the first comment swallows the next `case`. Plain `gcc` says nothing, and `]` gets the default. README.md warns of leaving out a breaker, but adding one this way doesn't look like that.
- **A result that starts with a line break,** as one from a multi-line string may. In Python, with `GET` → a line feed and `1`, and `PUT` → 2, the module doesn't load at the default limits. At `max_comparisons: 1` it loads, and `GET` gives `None`.
- **Lower limits don't shorten an optimized build.** For the first 10,000 of Unicode's names, `rustc -O` took about 130 s with `max_comparisons` at 1,000 or at 100, and about 40 s once the helpers were marked `#[inline(never)]`. `gcc -O2` took 50 to 60 s either way. README.md gives only the time to generate.
- **A `str` from `os.fsdecode` or `sys.argv`.** With the word `caf` and the byte E9, those bytes match, but `os.fsdecode` of them gets the default. That follows README.md's rule for lone surrogates.
- **A Rust name that ends in `_`,** such as `match_`. Under `#![deny(warnings)]` it builds until it's divided or made a longest match, and then `match__kw_part1` or `match__kw_answer` is refused for not being snake case.
- **Go's `string`.** In a package that has its own `string`, such as a token for that word, the output fails with "string (constant) is not a type". No page says so.
