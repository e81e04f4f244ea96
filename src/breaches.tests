import ./helpers { rule_of, step_of }
import ./records { Patch, Records }
import ./steps

fn records_after(lines: [Text]) -> Records {
  parsed = lines.map(line => step_of(line))
  var live = Records.new()
  outcome = steps.run(parsed, View { live, patch: Patch.new() })
  expect outcome.flagged() == 0
  live.apply(outcome.changes)
  live
}

fn rules_of(text: Str) -> Map<Name, Rule> { Map.of_pairs([("r", rule_of(text))]) }

fn breaches_of(rule: Str) -> List<Text> {
  live = records_after([
    `put t["a"] { n: 3 }`,
    `put t[10] {}`,
    `put t[9] { n: 1 }`,
    `put t[-1] { n: "x" }`,
    `put u[1] {}`,
  ])
  of_all(rules_of(rule), View { live, patch: Patch.new() })
    .map(breach => "{breach.key}: {breach.fault.problem()}")
}

test "each record is tested by itself, in order of id" {
  expect breaches_of("r in t: r.n < 2") == [
    `t[-1]: "x" can't be compared with 2`,
    `t[10]: t[10] has no field n`,
    `t["a"]: 3 < 2 is false`,
  ]
  expect breaches_of("r in t: true").is_empty() and breaches_of("r in none: false").is_empty()
}

test "the test is only tried where the condition holds" {
  expect breaches_of("r in t where not exists(r.n): 1 / 0 == 0") == ["t[10]: division by zero"]
  expect breaches_of("r in t where false: 1 / 0 == 0").is_empty()
}

test "a condition or a test that's neither true nor false is a breach" {
  expect breaches_of("r in u where r.n > 0: true") == ["u[1]: u[1] has no field n"]
  expect breaches_of("r in u where 1: true") == ["u[1]: expected true or false, but found 1"]
  expect breaches_of("r in u: r.id") == ["u[1]: expected true or false, but found 1"]
}

test "a reason has both sides only if the whole test is a comparison" {
  expect breaches_of("r in u: (r.id != 1)") == ["u[1]: 1 != 1 is false"]
  expect breaches_of("r in u: r.id > 1 and true") == ["u[1]: it's false"]
  expect breaches_of("r in u: not r.id == 1") == ["u[1]: it's false"]
}

// Says whether a rule stops the second step, after the first has made the live records.
fn refuses(rule: Str, before: Text, after: Text) -> Bool {
  was = records_after([before])
  now = records_after([before, after])
  patch = Patch.new()
  not judge(rules_of(rule), View { live: was, patch }, View { live: now, patch }).worse.is_empty()
}

fn refuses_change(test: Str, before: Str, after: Str) -> Bool {
  refuses("r in t: {test}", "put t[1] \{ {before} }", "put t[1] \{ {after} }")
}

test "a breach may stay of its kind, or go" {
  // These keep the rule, make it false, and twice can't be worked out.
  rows = ["n: 0", "n: 1", "", `n: "x"`]
  expect rows.map(before => {
    rows.map(after => if refuses_change("r.n <= 0", before, after) { "x" } else { "." }).join("")
  }) == [".xxx", "..xx", ".x..", ".x.."]
}

test "a miss may shrink or stay, whichever side moves" {
  (test, limit, past) = each(
    ("r.a < r.b", "b", "a"),
    ("r.a <= r.b", "b", "a"),
    ("r.a > r.b", "a", "b"),
    ("(r.a >= r.b)", "a", "b"),
  )
  for (high, low, is_worse) in [
    (7, 5, false),
    (6, 5, false),
    (107, 105, false),
    (-5, -7, false),
    (8, 5, true),
    (7, 4, true),
    (3, 0, true),
  ] {
    expect refuses_change(test, "{past}: 7, {limit}: 5", "{past}: {high}, {limit}: {low}")
      == is_worse
  }
}

test "a tie misses a strict comparison by nothing" {
  expect refuses_change("r.n < 5", "n: 4", "n: 5") and refuses_change("r.n < 5", "n: 5", "n: 6")
  expect not refuses_change("r.n < 5", "n: 5", "n: 5, m: 1")
}

test "a miss is exact beyond 64 bits" {
  test = each("r.a <= r.b", "r.b > r.a")
  widest = "a: {Int.max_value()}, b: {Int.min_value()}"
  for narrower in ["a: {Int.max_value() - 1}, b: {Int.min_value()}", "a: 1, b: 0"] {
    expect refuses_change(test, narrower, widest) and not refuses_change(test, widest, narrower)
  }
}

test "a false test has got no worse unless it has a miss both times" {
  for test in ["r.n == 0", "r.n <= 0 and true", "not r.n > 0", "(r.n <= 0) == true"] {
    expect not refuses_change(test, "n: 1", "n: 9")
  }

  numbers = "a: 9, b: 0"
  texts = `a: "b", b: "a"`
  for (before, after) in [(numbers, texts), (texts, numbers), (texts, `a: "z", b: "a"`)] {
    expect not refuses_change("r.a <= r.b", before, after)
  }
}

test "a breach is only excused by one of the same record" {
  rule = "r in t where r.on: r.n <= 0"
  breaching = "put t[1] \{ on: true, n: 9 }"
  expect refuses(rule, breaching, `put t["1"] { on: true, n: 1 }`)
  expect refuses(rule, "put t[1] \{ on: false, n: 9 }", breaching)
  expect not refuses(rule, breaching, "delete t[1]")
  expect not refuses(rule, breaching, "update t[1] \{ on: false, n: 99 }")
}
