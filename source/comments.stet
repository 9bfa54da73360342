// Makes the comment that names a word.
import ./spelling { Speller }
import ./syntax { Syntax, read_comment }
import ./template { BadTemplate, Template, Writer }

pub type Commenter { template: Template, speller: Speller }

// The words are all those that will be named.
pub fn Commenter.new(syntax: Syntax, words: [List<u8>]) -> Commenter fails BadTemplate {
  Commenter { template: read_comment(syntax), speller: Speller(words, breakers_of(syntax)) }
}

pub fn Commenter.comment(self, word: [u8], fresh: Str) -> Text {
  var writer = Writer(fresh)
  writer.expand(@template, (edit out, _) => out.add(@speller.spell(word)))
  if word.is_empty() { writer.text.trim_end() } else { writer.text }
}

// A comment like `/* ${word} */` is broken by its own marks too, and not by how the word ends.
fn breakers_of(syntax: Syntax) -> List<Text> {
  breakers = syntax.target_breakers + syntax.comment_breakers
  if syntax.comment.trim_end().ends_with(`${word}`) { return breakers }

  around = syntax.comment.replace(`${word}`, " ")
  marks = around.words().map(mark => "{mark}")
  anywhere = breakers.filter(breaker => not breaker.ends_with("\n"))
  anywhere + marks.first_items(1) + marks.last_items(1)
}
