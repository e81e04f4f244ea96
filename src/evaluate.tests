import ./helpers { key_of }
import ./records { Patch, Records }
import ./syntax
import ./values { Field }

fn add(edit patch: Patch, table_name: Str, id: Value, fields: [(Str, Value)]) {
  row = Row.empty().with_fields(fields.map(((name, value)) => Field { name, value }))
  patch.put(key_of(table_name, id), :written(row))
}

// Returns an expression's value, or its problem, in a mill with two looms and three jobs.
fn answer(text: Str) -> Text {
  var patch = Patch.new()
  add(edit patch, "loom", :text("A"), [("hours", :number(40))])
  add(edit patch, "loom", :text("B"), [("hours", :number(10))])
  add(edit patch, "job", :number(1), [("loom", :text("A")), ("hours", :number(30))])
  add(edit patch, "job", :number(2), [("loom", :text("B")), ("hours", :number(12))])
  add(edit patch, "job", :number(3), [("loom", :text("A")), ("hours", :number(5))])
  live = Records.new()
  expression = syntax.parse_expression(text) catch e { return "syntax: {e}" }
  "{Scope { view: View { live, patch } }.value(expression)}" catch e { "{e}" }
}

test "arithmetic is exact, or else a problem" {
  expect answer("2 + 3 * 4 - 10 / 3 - 1") == "10"
  expect answer("-7 / 2") == "-3" and answer("-7 % 2") == "-1" and answer("-(1 + 1)") == "-2"
  expect answer("1 / 0") == "division by zero" and answer("1 % 0") == "division by zero"
  expect answer("-9223372036854775808 % -1") == "0"
  for text in ["9223372036854775807 + 1", "-9223372036854775808 / -1", "4294967296 * 4294967296"] {
    expect answer(text) == "a number is out of range"
  }

  expect answer("0" + " + 1".repeat(100_000)) == "100000"
  expect answer("-(".repeat(99) + "1" + ")".repeat(99)) == "-1"
}

test "each comparison" {
  for (symbol, answers) in [
    ("==", "false true false"),
    ("!=", "true false true"),
    ("<", "true false false"),
    ("<=", "true true false"),
    (">", "false false true"),
    (">=", "false true true"),
  ] {
    expect [1, 2, 10].map(n => answer("{n} {symbol} 2")).join(" ") == answers
    expect ["a", "b", "c"].map(s => answer("\"{s}\" {symbol} \"b\"")).join(" ") == answers
    expect ["false {symbol} true", "true {symbol} true", "true {symbol} false"]
        .map(text => answer(text))
        .join(" ")
      == answers
  }
}

test "values of different kinds don't mix" {
  expect answer(`1 != "1"`) == `1 can't be compared with "1"`
  expect answer(`"a" + 1`) == `expected a number, but found "a"`
  expect answer("not 0") == "expected true or false, but found 0"
  expect answer("job[true].hours") == "expected a number or a text as an id, but found true"
}

test "fields are read by key, and what's missing can be tested first" {
  expect answer("loom[job[2].loom].hours") == "10" and answer("job[1 + 2].id") == "3"
  expect answer("job[4].hours") == "there's no job[4]"
  expect answer(`job["1"].id`) == `there's no job["1"]`
  expect answer("job[1].due") == "job[1] has no field due"
  expect answer("exists(job[1]) and exists(job[1].loom) and not exists(job[1].due)") == "true"
  expect answer("exists(job[4].due) and job[4].due > 0") == "false"
  expect answer("not exists(job[4]) or job[4].due > 0") == "true"
}

test "aggregates" {
  expect answer("count(j in job)") == "3" and answer("count(j in nothing)") == "0"
  expect answer(`sum(j in job where j.loom == "A": j.hours)`) == "35"
  expect answer("min(j in job: j.hours)") == "5" and answer("max(j in job: j.loom)") == `"B"`
  expect answer("max(j in job where false: 1)") == "no record of job is selected"
  expect answer("all(j in nothing: false)") == "true"
  expect answer("any(j in nothing: true)") == "false"
  expect answer("any(j in job: j.hours == 12)") == "true"
  expect answer("all(j in job: j.hours != 12)") == "false"
  expect answer("sum(j in job: 9223372036854775807)") == "a number is out of range"
  expect answer("sum(j in job: (1 - j.id / 3 * 2) * 9223372036854775807)") == "9223372036854775807"
}

test "an inner selection sees the outer variable" {
  load = "sum(j in job where j.loom == l.id: j.hours)"
  expect answer("all(l in loom: {load} <= l.hours)") == "false"
  expect answer("min(l in loom where {load} > l.hours: l.id)") == `"B"`
}
