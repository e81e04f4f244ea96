import ./records { Patch, Records }
import ./steps
import ./syntax

fn records_after(lines: [Text]) -> Records {
  parsed = lines.map(line => syntax.parse_step(line) catch e { panic("{e}") })
  var live = Records.new()
  outcome = steps.run(parsed, View { live, patch: Patch.new() })
  expect outcome.flagged() == 0
  live.apply(outcome.changes)
  live
}

fn rules_of(text: Str) -> Map<Name, Rule> {
  Map.of_pairs([("r", syntax.parse_rule(text) catch e { panic("{e}") })])
}

fn breaches_of(rule: Str) -> List<Text> {
  live = records_after([
    `put t["a"] { n: 3 }`,
    `put t[10] {}`,
    `put t[9] { n: 1 }`,
    `put t[-1] { n: "x" }`,
    `put u[1] {}`,
  ])
  of_all(rules_of(rule), View { live, patch: Patch.new() })
    .map(breach => "{breach.key}: {breach.fault.problem()}")
}

test "each record is tested by itself, in order of id" {
  expect breaches_of("r in t: r.n < 2") == [
    `t[-1]: "x" can't be compared with 2`,
    `t[10]: t[10] has no field n`,
    `t["a"]: 3 < 2 is false`,
  ]
  expect breaches_of("r in t: true").is_empty() and breaches_of("r in none: false").is_empty()
}

test "the test is only tried where the condition holds" {
  expect breaches_of("r in t where not exists(r.n): 1 / 0 == 0") == ["t[10]: division by zero"]
  expect breaches_of("r in t where false: 1 / 0 == 0").is_empty()
}

test "a condition or a test that's neither true nor false is a breach" {
  expect breaches_of("r in u where r.n > 0: true") == ["u[1]: u[1] has no field n"]
  expect breaches_of("r in u where 1: true") == ["u[1]: expected true or false, but found 1"]
  expect breaches_of("r in u: r.id") == ["u[1]: expected true or false, but found 1"]
}

test "a reason has both sides only if the whole test is a comparison" {
  expect breaches_of("r in u: (r.id != 1)") == ["u[1]: 1 != 1 is false"]
  expect breaches_of("r in u: r.id > 1 and true") == ["u[1]: it's false"]
  expect breaches_of("r in u: not r.id == 1") == ["u[1]: it's false"]
}
