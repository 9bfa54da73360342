// Text with placeholders, such as `switch (${subject}) {`, and a writer that fills them in.

pub type Slot =
  | name
  | type
  | number
  | functions
  | body
  | cases
  | condition
  | subject
  | position
  | value
  | lower
  | upper
  | character
  | length
  | characters
  | reach
  | low
  | high
  | word

// A slot keeps the indentation of its line, for the later lines of whatever fills it. Any template
// may use `${fresh}`, which the writer fills in by itself.
type Piece = literal(Text) | line_break | fresh | slot(Slot, Text)

pub type Template { pieces: List<Piece> }
  claim every piece in @pieces { has_ascii_indent(piece) }

spec fn has_ascii_indent(piece: Piece) -> Bool {
  if piece is :slot(_, indent) { indent.is_ascii() } else { true }
}

pub type TemplateProblem = unknown(Text) | lacks(Text) | unclosed

// The template in this field of a Syntax can't be used.
pub data BadTemplate { field: Text, problem: TemplateProblem }

BadTemplate is Shown {
  fn text(self) -> Text {
    match @problem {
      :unknown(name) => "the template for {@field} can't use $\{{name}}"
      :lacks(name) => "the template for {@field} has to use $\{{name}}"
      :unclosed => "the template for {@field} has a $\{ with no } on its line"
    }
  }
}

// Reads a template, in which `$${` stands for a plain `${`. The field is only for a failure.
pub fn parse(field: Str, text: Str, required: [Slot], optional: [Slot] = []) -> Template
    fails BadTemplate {
  claim if succeeds { result.uses_only(required + optional) }

  var pieces = List<Piece>()
  for line in text.split('\n') {
    if not pieces.is_empty() { pieces.push(:line_break) }
    pieces.append(parse_line(field, line, required + optional))
  }

  template = Template { pieces }
  for slot in required {
    if not template.has(slot) { fail BadTemplate { field, problem: :lacks(slot.name) } }
  }

  template
}

pub fn Template.blank() -> Template { Template { pieces: [] } }

pub fn Template.has(self, slot: Slot) -> Bool {
  @pieces.any(piece => piece is :slot(used, _) and used == slot)
}

pub spec fn Template.uses_only(self, allowed: [Slot]) -> Bool {
  every piece in @pieces {
    if piece is :slot(used, _) { allowed.has(used) }
  }
}

const blank = ascii_set(" \t")

fn parse_line(field: Str, line: Str, allowed: [Slot]) -> List<Piece> fails BadTemplate {
  indent = line[..line.skip(0, blank)]
  var pieces = List<Piece>(), rest = line
  while rest.cut_text(`${`) is (before, some(after)) {
    decreases rest.size

    if before.ends_with("$") {
      pieces.push(:literal(before + `{`))
      rest = after
      continue
    }

    (name, some(after_slot)) = after.cut('}') else fail BadTemplate { field, problem: :unclosed }
    pieces.push(:literal(before))
    if name == "fresh" {
      pieces.push(:fresh)
    } else {
      slot = allowed.first_where(each => each.name == name)
        else fail BadTemplate { field, problem: :unknown(name) }
      pieces.push(:slot(slot, indent))
    }

    rest = after_slot
  }

  pieces.push(:literal(rest))
  pieces
}

// The comments are waiting for the end of the current line.
pub type Writer { pub readonly text: Text, indent: Text, fresh: Text, comments: List<Text> = [] }
  // So it can be cut at any byte.
  claim @indent.is_ascii()

pub fn Writer.new(take fresh: Text) -> Writer { Writer { text: "", indent: "", fresh } }

// Adds the text as it is. Its own later lines aren't indented, which would change a string literal.
pub fn Writer.add(edit self, text: Str) {
  if text.is_empty() { return }
  if @text.ends_with("\n") { @text.add(@indent) }
  @text.add(text)
}

// The next line is indented once something is added to it, so that a blank line stays empty.
pub fn Writer.end_line(edit self) {
  @flush_comments()
  @text.add("\n")
}

// Saves a comment for the end of the line, since it would hide any code that came after it.
pub fn Writer.comment(edit self, take comment: Text) { @comments.push_unique(comment) }

// Adds the line's comments. The last line needs a call of this if nothing ends it.
pub fn Writer.flush_comments(edit self) {
  for comment in @comments { @text.add(" {comment}") }
  @comments.clear()
}

// Adds a template, and calls `fill` to add what goes in each slot.
pub fn Writer.expand(edit self, template: Template, fill: fn(edit Writer, Slot)) {
  for piece in template.pieces {
    match piece {
      :literal(text) => @add(text)
      :line_break => @end_line()
      :fresh => @add(@fresh)
      :slot(slot, indent) => {
        outer = @indent.size
        @indent.add(indent)
        fill(edit self, slot)
        @unindent(outer)
      }
    }
  }
}

fn Writer.unindent(edit self, size: Size) { @indent.truncate(size) }
