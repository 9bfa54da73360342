// Makes the comment that names a word.
import ./breakers { breakers_in }
import ./spelling { Speller }
import ./syntax { Syntax, read_comment }
import ./template { BadTemplate, Template, Writer }

pub type Commenter { template: Template, speller: Speller }

// The words are all those that will be named.
pub fn Commenter.new(syntax: Syntax, words: [List<u8>]) -> Commenter fails BadTemplate {
  counted = breakers_in(syntax.comment, syntax.target_breakers + syntax.comment_breakers)
  Commenter { template: read_comment(syntax), speller: Speller(words, counted) }
}

pub fn Commenter.comment(self, word: [u8], fresh: Str) -> Text {
  var writer = Writer(fresh)
  writer.expand(@template, (edit out, _) => out.add(@speller.spell(word)))
  if word.is_empty() { writer.text.trim_end() } else { writer.text }
}
