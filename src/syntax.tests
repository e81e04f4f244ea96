fn error_of(text: Str) -> Text {
  _ = parse_expression(text) catch e { return "{e}" }
  "no error"
}

test "operators bind in the usual order" {
  for (plain, bracketed) in [
    ("1 + 2 * 3", "1 + (2 * 3)"),
    ("1 -2 <= -3", "(1 - 2) <= (-3)"),
    ("not 1 == 2 and true or false", "((not (1 == 2)) and true) or false"),
    ("count(o in order)", "sum(x in order where true: 1)"),
  ] {
    expect parse_expression(plain) == parse_expression(bracketed)
  }
}

test "a value reads back as it's printed" (value: Value) {
  expect parse_expression("{value}") == :literal(value)
}

test "a mistake is reported with its column" {
  expect error_of("") == "column 1: expected a value"
  expect error_of("1 + and") == "column 5: expected a value"
  expect error_of("9223372036854775808") == "column 1: this number is out of range"
  expect error_of(`1 + "open\"`) == "column 5: expected a text, quoted as in JSON"
  expect error_of("mean(o in order: 1)") == "column 6: there's no function mean"
  expect error_of("count(o order)") == "column 9: expected `in`"
  expect error_of("count(o in order) + o.meters") == "column 22: there's no variable o"
  expect error_of("all(o in a: any(o in b: true))") == "column 18: there's already a variable o"
  expect error_of("(".repeat(5000)) == "column 101: this is nested too deeply"
  for text in ["1 < 2 < 3", "1.5", "order[1]", "order[1.meters", "(1", "1 = 1"] {
    expect parse_expression(text) fails SyntaxError { .. }
  }
}

table Operand | written: Text | is_number: Bool {
  year        | "2027"        | true
  month       | "01"          | true
  field       | "o.week1"     | false
  bracketed   | "(3)"         | false
  quoted      | `"1-2/3/4"`   | false
}

table Joint   | written: Text {
  dash        | "-"
  slash       | "/"
  star        | "*"
  dash_blank  | "- "
  blank_dash  | " -"
  slash_blank | "/\t"
  blank_slash | " /"
}

// Some operands, each followed by an operator, and then a last one.
data Formula { start: List<(Operand, Joint)>, last: Operand }

fn Formula.written(self) -> Text {
  @start.map(((operand, joint)) => operand.written + joint.written).join("") + @last.written
}

fn Formula.spaced(self) -> Text {
  @start.map(((operand, joint)) => "{operand.written} {joint.written} ").join("") + @last.written
}

fn Formula.joins_numbers(self, at: Int, by: Joint) -> Bool {
  (operand, joint) = @start.get(at) else return false
  operand.is_number and joint == by and (@start.get(at + 1)?.0 else @last).is_number
}

// Returns how many characters come before the first date, if there is one.
fn Formula.first_date(self) -> Int? {
  var offset = 0
  for at, (operand, joint) in @start {
    is_slashed = @joins_numbers(at, :slash) and @joins_numbers(at + 1, :slash)
    if is_slashed or @joins_numbers(at, :dash) { return offset }
    offset += operand.written.size + joint.written.size
  }

  none
}

table Place  | before: Text                   | after: Text {
  id         | "assume any(o in t: exists(t[" | "]))"
  field      | "update o in t \{ n: "         | " }"
  condition  | "delete o in t where 0 < "     | " # since 2027-01-15"
  rule       | "o in t: 0 <= "                | ""
  expression | "sum(o in t: "                 | ")"
}

fn Place.read(self, formula: Str, origin: Origin) -> Text {
  text = "{@before}{formula}{@after}"
  match (self, origin) {
    (:rule, :input) => "{parse_rule(text).test}"
    (:rule, :saved) => "{Rule.from_stand_in(text)?.test else panic("a saved rule is refused")}"
    (:expression, _) => "{parse_expression(text)}"
    (_, :input) => "{parse_step(text).command}"
    (_, :saved) => "{Step.from_stand_in(text)?.command else panic("a saved step is refused")}"
  }
}

test "numbers that are joined as in a date are refused, and no other arithmetic is" (
  formula: Formula,
) {
  place = each(Place.all)
  meant = place.read(formula.spaced(), :input)
  if place != :expression { expect place.read(formula.written(), :saved) == meant }
  if formula.first_date() is some(offset) {
    column = place.before.size + offset + 1
    expect place.read(formula.written(), :input) fails SyntaxError { column: found, .. }
      and found == column
  } else {
    expect place.read(formula.written(), :input) == meant
  }
}

fn step_error_of(line: Str) -> Text {
  _ = parse_step(line) catch e { return "{e}" }
  "no error"
}

test "a step keeps its comment" {
  step = parse_step(`  assume "#" != "" # the dye is in stock `)
  expect step.text == `assume "#" != "" # the dye is in stock`
  expect step.command == parse_step(`assume "#" != ""`).command
}

test "a mistake in a command is reported with its column" {
  expect step_error_of("deleted a[1]") == "column 1: expected insert, put, update, delete or assume"
  expect step_error_of(`put a[1] { id: 2 }`) == "column 14: a record's id can't be set as a field"
  expect step_error_of(`put a[1] { n: 1, n: 2 }`) == "column 19: n is set twice"
  expect step_error_of(`put a[1] { n: 1 m: 2 }`) == "column 17: expected `,` or `}`"
  expect step_error_of(`put a[1] { n: it.n }`) == "column 17: there's no variable it"
  expect step_error_of("delete order") == "column 13: expected `in`"
  expect parse_step("delete o in order wher o.done") fails SyntaxError { .. }
}

test "a damaged command is parsed or refused, without a panic" (at: u8, length: u8, noise: Text) {
  line = `update j in job where not exists(a["é\""].b) or -j.n < 3 { n: max(k in job: k.n % 2) }`
  cut = line.first_bytes(Int(at))
  _ = step_error_of("{cut}{noise}{line.last_bytes(Int(length))}")
  _ = error_of(noise)
}

const edges: List<Text> = [
  "",
  " ",
  "\t",
  "\r",
  "\u{b}",
  "\u{c}",
  "\u{a0}",
  "\u{feff}",
  "\u{2028}",
  "\0",
  "#",
  "# é\r",
]

// A step is saved as its text. If that didn't parse the same way again, its store couldn't be
// opened.
test "a step that's accepted reads back as the same step" {
  var accepted = 0
  for before in edges {
    for inside in edges {
      for after in edges {
        step = parse_step("{before}{inside}assume 1 {inside}< 2{inside}{after}") catch _ {
          continue
        }

        expect Step.from_stand_in(step.stand_in()) == step
        accepted += 1
      }
    }
  }

  expect accepted > 0 and Step.from_stand_in("assume") is none
}

// Earlier releases accepted these, and a store can't be opened if one of its steps is refused.
test "a saved step with half a surrogate pair does what it did" {
  expect Step.from_stand_in(`delete a["\udce9"]`)?.command
    == parse_step(`delete a["\ufffd"]`).command
}

test "a rule is what goes inside all, and keeps its comment" {
  for inside in ["l in loom: l.n > 0", "l in loom where l.on: any(o in order: o.loom == l.id)"] {
    rule = parse_rule(" {inside} # why ")
    expect rule.text == "{inside} # why"
    expect parse_expression("all({inside})") == :aggregate(:all, rule.selection, rule.test)
  }
}

test "a rule's tables are found wherever they're named, and once each" {
  rule = parse_rule(
    `x in a where not exists(b[c[x.id].n]) or -d[1].n * e[1].n < f[1].n and x.y == "z[1]": `
      + "max(y in g where exists(h[1].n): i[1].n + count(z in j) + a[1].n) > 0 # k[1]"
  )
  expect rule.tables().join("") == "abcdefghij"
}

fn rule_error_of(line: Str) -> Text {
  _ = parse_rule(line) catch e { return "{e}" }
  "no error"
}

test "a mistake in a rule is reported with its column" {
  expect rule_error_of("") == "column 1: expected a variable"
  expect rule_error_of("all(l in loom: true)") == "column 4: expected `in`"
  expect rule_error_of("l in loom:") == "column 11: expected a value"
  expect rule_error_of("l in loom: o.n > 0") == "column 13: there's no variable o"
  expect rule_error_of(`l in a: l.n == "\udce9"`)
    == "column 16: this text has half a surrogate pair"
  for line in ["l in loom", "l in loom where true", "l in a: true) or all(l in a: true"] {
    expect parse_rule(line) fails SyntaxError { .. }
  }
}

test "a rule that's accepted reads back as the same rule" {
  var accepted = 0
  for before in edges {
    for inside in edges {
      for after in edges {
        rule = parse_rule("{before}{inside}l in a:{inside} true{inside}{after}") catch _ {
          continue
        }

        expect Rule.from_stand_in(rule.stand_in()) == rule
        accepted += 1
      }
    }
  }

  expect accepted > 0 and Rule.from_stand_in("l in a") is none
}
