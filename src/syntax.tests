fn error_of(text: Str) -> Text {
  _ = parse_expression(text) catch e { return "{e}" }
  "no error"
}

test "operators bind in the usual order" {
  for (plain, bracketed) in [
    ("1 + 2 * 3", "1 + (2 * 3)"),
    ("1 -2 <= -3", "(1 - 2) <= (-3)"),
    ("not 1 == 2 and true or false", "((not (1 == 2)) and true) or false"),
    ("count(o in order)", "sum(x in order where true: 1)"),
  ] {
    expect parse_expression(plain) == parse_expression(bracketed)
  }
}

test "a value reads back as it's printed" (value: Value) {
  expect parse_expression("{value}") == :literal(value)
}

test "a mistake is reported with its column" {
  expect error_of("") == "column 1: expected a value"
  expect error_of("1 + and") == "column 5: expected a value"
  expect error_of("9223372036854775808") == "column 1: this number is out of range"
  expect error_of(`1 + "open\"`) == "column 5: expected a text, quoted as in JSON"
  expect error_of("mean(o in order: 1)") == "column 6: there's no function mean"
  expect error_of("count(o order)") == "column 9: expected `in`"
  expect error_of("count(o in order) + o.meters") == "column 22: there's no variable o"
  expect error_of("all(o in a: any(o in b: true))") == "column 18: there's already a variable o"
  expect error_of("(".repeat(5000)) == "column 101: this is nested too deeply"
  for text in ["1 < 2 < 3", "1.5", "order[1]", "order[1.meters", "(1", "1 = 1"] {
    expect parse_expression(text) fails SyntaxError { .. }
  }
}

test "any text is parsed or refused, without a panic" (text: Text) { _ = error_of(text) }
