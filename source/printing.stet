// Writes a program's steps in a target's syntax.
import ../core/steps { Answer, Case, Pattern, Program, Step, Subject, Test }
import ./comments { Commenter }
import ./syntax { Templates }
import ./template { Slot, Template, Writer }

// More tests than this go in another `if`, which keeps lines short and expressions shallow.
const tests_per_guard = 4

// The bytes that can stand between quotes in any language, with no escape.
const plain_characters =
  ascii_set_where(byte => byte is ' '..='~' and byte is not '"' | '\'' | '`' | '\\')

pub data Printer {
  templates: Templates,
  name: Str,
  result_type: Str,
  default: Str,
  fresh: Str,
  reach: Int,
  // This is none if comments are off.
  commenter: Commenter?,
}

pub fn Printer.print(self, program: Program) -> Text {
  var writer = Writer(@fresh)
  writer.expand(@templates.file, (edit out, slot) => {
    if slot is :name { return out.add(@name) }
    for index, helper in program.helpers {
      @function(edit out, @templates.helper, index + 1, helper)
      out.end_line()
      out.end_line()
    }

    @function(edit out, @templates.function, 0, program.entry)
  })

  writer.flush_comments()
  writer.text
}

fn Printer.function(self, edit writer: Writer, template: Template, number: Int, body: Step) {
  writer.expand(template, (edit out, slot) => match slot {
    :name => out.add(@name)
    :type => out.add(@result_type)
    :number => out.add("{number}")
    :reach => out.add("{@reach}")
    else => @step(edit out, body)
  })
}

fn Printer.step(self, edit writer: Writer, step: Step) {
  match step {
    :answer(answer) => @answer(edit writer, answer)
    :missing => @answer(edit writer, none)
    :call(index) => @call(edit writer, index + 1)
    :check(tests, fallback, next) => {
      for some_tests in tests.chunks(tests_per_guard) {
        @guard(edit writer, some_tests, fallback)
        writer.end_line()
      }

      @step(edit writer, next)
    }
    :switch(subject, cases, otherwise) => {
      @switch(edit writer, subject, cases)
      writer.end_line()
      @step(edit writer, otherwise)
    }
  }
}

// Writes the statement that returns a word's answer, or with none the default.
fn Printer.answer(self, edit writer: Writer, answer: Answer?) {
  writer.expand(@templates.answer, (edit out, slot) => match (slot, answer) {
    (:name, _) => out.add(@name)
    (:value, some(listed)) => {
      out.add(listed.result)
      if @commenter is some(commenter) { out.comment(commenter.comment(listed.word.value, @fresh)) }
    }
    (:value, none) => out.add(@default)
    (_, some(listed)) => @answer_length(edit out, listed)
    (_, none) => out.add("0")
  })
}

fn Printer.answer_length(self, edit writer: Writer, answer: Answer) {
  if @templates.text_length is some(template) and answer.characters != answer.length {
    writer.expand(template, (edit out, slot) => {
      out.add("{if slot is :characters { answer.characters } else { answer.length }}")
    })
  } else {
    writer.add("{answer.length}")
  }
}

fn Printer.call(self, edit writer: Writer, number: Int) {
  writer.expand(@templates.pass_on, (edit value, _) => {
    value.expand(@templates.call, (edit out, slot) => {
      if slot is :name { out.add(@name) } else { out.add("{number}") }
    })
  })
}

// Writes an `if` that returns the fallback, or else the default, unless all the tests pass.
fn Printer.guard(self, edit writer: Writer, tests: [Test], fallback: Answer?) {
  writer.expand(@templates.guard, (edit out, slot) => {
    if slot is :body { return @answer(edit out, fallback) }
    for index, test in tests {
      if index > 0 {
        out.expand(@templates.either, (edit _, _) => {})
      }

      @mismatch(edit out, test)
    }
  })
}

fn Printer.mismatch(self, edit writer: Writer, test: Test) {
  match test {
    :byte_is(position, expected) => @differs(edit writer, position, expected)
    :byte_outside(position, range) => writer.expand(
      @templates.between,
      (edit out, slot) => match slot {
        :subject => @subject(edit out, :byte(position))
        :low => @byte(edit out, range.low)
        else => @byte(edit out, range.high)
      },
    )
    :length_at_least(length) => writer.expand(@templates.shorter, (edit out, slot) => {
      if slot is :subject { @subject(edit out, :length) } else { out.add("{length}") }
    })
  }
}

fn Printer.differs(self, edit writer: Writer, position: Size, expected: Pattern) {
  template = match expected {
    :exactly(_) => @templates.differs
    :either_case(_) => @templates.letter_differs
  }

  writer.expand(template, (edit out, slot) => @operand(edit out, slot, :byte(position), expected))
}

fn Printer.switch(self, edit writer: Writer, subject: Subject, cases: [Case]) {
  writer.expand(@templates.switch, (edit out, slot) => {
    if slot is :subject { return @subject(edit out, subject) }
    for index, case in cases {
      if index > 0 { out.end_line() }
      @case(edit out, subject, case)
    }
  })
}

fn Printer.case(self, edit writer: Writer, subject: Subject, case: Case) {
  template = match case.label {
    :exactly(_) => @templates.case
    :either_case(_) => @templates.letter_case
  }

  writer.expand(template, (edit out, slot) => {
    if slot is :body {
      @step(edit out, case.body)
    } else {
      @operand(edit out, slot, subject, case.label)
    }
  })
}

// Fills a slot that's one side of a comparison.
fn Printer.operand(self, edit writer: Writer, slot: Slot, subject: Subject, pattern: Pattern) {
  proved require slot is :subject
    or if pattern is :exactly(_) { slot is :value } else { slot is :lower | :upper }

  match (slot, pattern) {
    (:subject, _) => @subject(edit writer, subject)
    (:value, :exactly(value)) => {
      if subject is :length { writer.add("{value}") } else { @byte(edit writer, value) }
    }
    (:lower, :either_case(letter)) => @byte(edit writer, letter)
    (:upper, :either_case(letter)) => @byte(edit writer, letter.upper_ascii())
    else => panic("the template was checked for other slots")
  }
}

fn Printer.subject(self, edit writer: Writer, subject: Subject) {
  match subject {
    :length => writer.expand(@templates.length, (edit _, _) => {})
    :byte(position) => writer.expand(@templates.byte, (edit out, _) => out.add("{position}"))
  }
}

fn Printer.byte(self, edit writer: Writer, value: Int) {
  if @templates.character is some(template)
      and u8.of(value) is some(byte)
      and plain_characters.has(byte) {
    writer.expand(template, (edit out, _) => out.add("{Char(byte)}"))
  } else {
    writer.add("{value}")
  }
}
