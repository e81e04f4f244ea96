import ./helpers { printed_records, step_of }
import ./records { Records }

// Runs the lines on empty records. Returns the records that are left, and then the flags.
fn after(lines: [Str]) -> List<Text> {
  live = Records.new()
  steps = lines.map(line => step_of(line))
  outcome = run(steps, View { live, patch: Patch.new() })
  var shown = printed_records(View { live, patch: outcome.changes })
  for at, flag in outcome.flags {
    if flag is some(reason) { shown.push("{at + 1}: {reason}") }
  }

  shown
}

test "put replaces a record, and update keeps its other fields" {
  expect after([`insert a[1] { n: 1, m: 2 }`, `put a[1] { k: 3 }`]) == [`a[1] { k: 3 }`]
  expect after([`put a[1] { n: 1, m: 2 }`, `update a[1] { n: it.n + 5, k: it.n }`])
    == [`a[1] { k: 1, m: 2, n: 6 }`]
}

test "a command that can't run is flagged, and the rest still run" {
  expect after([
    `put a[1] {}`,
    `insert a[1] { n: 1 }`,
    `update a[2] {}`,
    "delete a[2]",
    `put b[1] {}`,
  ]) == [`a[1] {}`, `b[1] {}`, "2: a[1] already exists", "3: there's no a[2]", "4: there's no a[2]"]
}

test "a deleted record can be inserted again" {
  expect after([`put a[1] { n: 1 }`, "delete a[1]"]).is_empty()
  expect after([`put a[1] { n: 1 }`, "delete a[1]", `insert a[1] {}`]) == [`a[1] {}`]
}

test "a command on a selection doesn't see its own changes" {
  expect after([
    `put a[1] { n: 1 }`,
    `put a[2] { n: 2 }`,
    `put a[3] { n: 3 }`,
    `update x in a where x.id > 1 { n: a[x.id - 1].n }`,
    "delete x in a where x.n == max(y in a: y.n)",
    "delete x in nothing",
  ]) == [`a[1] { n: 1 }`, `a[2] { n: 1 }`]
}

test "a command that fails on one record changes none" {
  expect after([`put a[1] { n: 1 }`, `put a[2] { n: 0 }`, `update x in a { n: 6 / x.n }`])
    == [`a[1] { n: 1 }`, `a[2] { n: 0 }`, "3: division by zero"]
}

test "an assumption is tested at its own place" {
  expect after([
    "assume a[1].n == 1",
    `put a[1] { n: 1 }`,
    "assume a[1].n == 1",
    `put a[1] { n: 2 }`,
    "assume a[1].n == 1",
    "assume not exists(a[1])",
    "assume a[1].n",
  ])
    == [
      `a[1] { n: 2 }`,
      "1: there's no a[1]",
      "5: 2 == 1 is false",
      "6: it's false",
      "7: expected true or false, but found 2",
    ]
}
