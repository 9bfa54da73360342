test "each target gets a function and its one helper" {
  (syntax, result_type) = target_named(each("c", "go", "rust", "python")) else panic("it's listed")
  expect header_lookup(syntax, result_type).count("header_index") == 3
}

expect target_named("cobol") is none
