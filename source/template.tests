fn filled(text: Str, value: Str) -> Text {
  var writer = Writer("new")
  writer.expand(parse("sample", text, [], [:value]), (edit out, _) => out.add(value))
  writer.text
}

expect filled(`a ${value} b ${value}`, "x") == "a x b x"
expect filled("", "x") == "" and filled("\n\né\n", "x") == "\n\né\n"
expect filled(`$word[${value}] {} $ $$ $${value}`, "0") == `$word[0] {} $ $$ ${value}`
expect filled(`${fresh}[${value}] $${fresh}`, `${fresh}`) == `new[${fresh}] ${fresh}`

test "a value comes out as it is" (value: Text) {
  expect filled("  <$\{value}>", value).starts_with("  <{value}")
  expect filled(`${value}`, value + `${value}`) == value + `${value}`
}

test "what fills a slot is indented like the slot's line" {
  block = parse("block", "begin\n\t$\{body}\nend", [:body])
  var writer = Writer("new")
  writer.expand(block, (edit outer, _) => {
    outer.expand(block, (edit inner, _) => {
      inner.add("one")
      inner.end_line()
      inner.end_line()
      inner.add("'two\nlines'")
    })
  })

  expect writer.text == "begin\n\tbegin\n\t\tone\n\n\t\t'two\nlines'\n\tend\nend"
}

test "a mistake in a template is refused" {
  expect parse("f", `${vaule}`, [:value]) fails BadTemplate {
    field: "f",
    problem: :unknown("vaule"),
  }

  expect parse("f", `${body}`, [:value]) fails BadTemplate { field: "f", problem: :unknown("body") }
  expect parse("f", `$${value}`, [:value]) fails BadTemplate {
    field: "f",
    problem: :lacks("value"),
  }

  expect parse("f", "$\{value\n}", [:value]) fails BadTemplate { field: "f", problem: :unclosed }
}

test "a refusal names the field and the placeholder" {
  expect "{BadTemplate { field: "byte", problem: :unknown("at") }}"
    == `the template for byte can't use ${at}`
  expect "{BadTemplate { field: "call", problem: :lacks("number") }}"
    == `the template for call has to use ${number}`
  expect "{BadTemplate { field: "case", problem: :unclosed }}"
    == `the template for case has a ${ with no } on its line`
}
