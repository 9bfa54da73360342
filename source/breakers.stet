// The whole rule for breakers, which are the texts that a comment can't hold. Where a word has one,
// its last byte is escaped.
//
// - A syntax has those in both of its lists, `target_breakers` and `comment_breakers`.
// - One that ends in a line feed counts only at the end of the word. A line splice counts with
//   blanks after it too, whichever list or language it's in, and no other breaker does.
// - If the comment goes on after the word, as `/* ${word} */` does, the word doesn't end the line.
//   So those breakers don't count, but the comment's own first and last marks do.

// In C these join the next line to a comment, even if there are blanks before the line feed.
const line_splices: List<Text> = ["\\\n", "??/\n"]

// What a syntax's two lists are until its caller replaces them. A language that nothing is known
// about gets C's rule, as the safer guess. C has that in both lists, so it survives the loss of
// either. `go vet` and gofmt take `+build` for a build constraint, even at the end of a line.
pub table Preset | comment_breakers: List<Text> | target_breakers: List<Text> {
  unknown        | line_splices                 | []
  c              | line_splices                 | line_splices
  go             | []                           | ["+build"]
  rust           | []                           | []
  python         | []                           | []
}

// A text, and where in a word it counts.
pub type Breaker = anywhere(Text) | at_end(Text) | before_final_blanks(Text)

// Returns the breakers that count in a comment with this template, given those that its syntax
// lists. A mark is taken as it's written there, with no placeholder filled in.
pub fn breakers_in(comment: Str, listed: [Text]) -> List<Breaker> {
  breakers = listed.filter_map(text => read_breaker(text))
  if comment.trim_end().ends_with(`${word}`) { return breakers }

  around = comment.replace(`${word}`, " ")
  marks = around.words().map(mark => Breaker.anywhere(mark))
  breakers.filter(breaker => breaker is :anywhere(_)) + marks.first_items(1) + marks.last_items(1)
}

// Returns none if the breaker has no last byte that a comment could show.
fn read_breaker(written: Str) -> Breaker? {
  text = written.trim_suffix("\n")
  if text.is_empty() { return none }
  if line_splices.has(written) { return :before_final_blanks(text) }
  if written.ends_with("\n") { :at_end(text) } else { :anywhere(text) }
}

// Whether the word's first `end` bytes finish the breaker.
pub fn Breaker.ends_at(self, word: [u8], end: Size) -> Bool {
  proved require end <= word.size

  match self {
    :anywhere(text) => word[..end].ends_with(text)
    :at_end(text) => end == word.size and word.ends_with(text)
    :before_final_blanks(text) => end == word.size and word.trim_end().ends_with(text)
  }
}
