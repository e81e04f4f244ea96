// Comparing views, by an expression or record by record.
import server/scenarios { run_command }
import ../main { expect_error, open_stack, trials, with_mill }

test "scenarios are compared by an expression" with scenarios {
  with_mill(() => {
    open_stack()
    _ = trials("edit night 'assume false' 'delete order[2]'") + trials(`edit live 'put a[1] {}'`)
    expect trials("compare 'count(o in order)'").lines() == [
      "day\t2\tflagged=0\tbehind=1",
      "late\t1\tflagged=1\tbehind=1",
      "night\t1\tflagged=1\tbehind=1",
      "rush\t2\tflagged=0\tbehind=1",
    ]
    expect trials("compare order[1].meters live day")
      == "live\t500\tflagged=0\tbehind=0\nday\t50014\tflagged=0\tbehind=1\n"
    expect_error("compare order[2].meters", 1, "in late, there's no order[2]")
  })
}

test "a scenario is compared with its base, or with another, record by record" with scenarios {
  with_mill(() => {
    _ = trials("open rush") + trials(`edit rush 'update order[1] {}' 'put order[2] {}'`)
    _ = trials(`edit live 'put order[3] {}'`)
    own_change = "- order[2] \{ loom: \"B\", meters: 300 }\n+ order[2] \{}\n"
    expect trials("diff rush") == own_change
    expect trials("diff live rush") == own_change + "- order[3] \{}\n"
    expect trials("diff rush rush") == ""
  })
}

test "a stacked scenario is compared with its parent, and counts every flag beneath it"
    with scenarios {
  with_mill(() => {
    open_stack()
    expect trials("diff late").lines()
      == [`- order[1] { loom: "A", meters: 50012 }`, `+ order[1] { loom: "A", meters: 500123 }`]

    for name in ["rush", "night", "late", "day"] { _ = trials("edit {name} 'assume false'") }
    expect trials("compare 0 late") == "late\t0\tflagged=3\tbehind=0\n"
    expect run_command("mill promote late").stdout
      == ["rush", "night", "late"]
        .map(name => "{name}\t2\tassume false\tFLAGGED: it's false\n")
        .join("")
  })
}

test "a mistake in an expression is reported, and has no value" with scenarios {
  with_mill(() => {
    for arguments in ["get live '1 +'", "compare '1 +' live"] {
      expect_error(arguments, 2, "column 4: expected a value")
    }
  })
}
