// Saving mill rules, listing their breaches, and the promotions that they refuse.
import shlex
import server/scenarios { CommandResult, run_command }
import ../main { capacity, expect_error, no_miss, open_stack, orders, trials, with_mill }

test "rules are saved, replaced, listed by name and removed" with scenarios {
  with_mill(() => {
    expect trials("rules") == ""
    _ = trials("rule small 'o in order: o.meters < 900'") + trials("rule Z.1 'o in order: true'")
    _ = trials("rule small ' o in order where o.id > 1:\to.meters < 400 # \u{202e}B\u{1b} '")
    small = "small\to in order where o.id > 1: o.meters < 400 # \\u202eB\u{fffd}\n"
    expect trials("rules") == "Z.1\to in order: true\n{small}"

    expect trials("unrule Z.1") == "" and trials("rules") == small
    expect_error("unrule Z.1", 1, "there's no rule Z.1")
  })
}

test "a rule is named as a scenario is, and may share its name" with scenarios {
  with_mill(() => {
    rule = "'o in order: true'"
    expect_error("rule live {rule}", 1, "the name live is taken")
    for name in ["'a b'", "''", "-- -a"] {
      expect run_command("mill rule {name} {rule}").exit_code == 1
    }

    _ = trials("open rush") + trials("rule rush {rule}") + trials("promote rush")
    expect trials("rules") == "rush\to in order: true\n"
    _ = trials("open rush") + trials("unrule rush")
    expect trials("show rush") == orders
  })
}

test "a rule is one line, which is read as a step is" with scenarios {
  with_mill(() => {
    for ending in ["", "\n", "\r\n", "\r"] {
      _ = trials("rule small 'o in order: true{ending}'")
      expect trials("rules") == "small\to in order: true\n"
    }

    for (rule, message) in [
      ("", "a rule takes one line"),
      ("o in order:\ntrue", "a rule takes one line"),
      ("o in order: true # so far\nand false", "a rule takes one line"),
      ("o in order: true\n\n", "a rule takes one line"),
      (
        "o in order: true # so far\rand false",
        "line 1 has a carriage return with no line feed after it",
      ),
      ("o in order: o.loom != \"\u{10fee9}\"", "the input isn't UTF-8"),
      ("# nothing", "column 10: expected a variable"),
      ("o in order: 1 +", "column 16: expected a value"),
    ] {
      for name in ["small", "live"] { expect_error(shlex.join(["rule", name, rule]), 2, message) }
    }

    expect trials("rules") == "small\to in order: true\n"
  })
}

test "rule prints its own breaches in live, and check prints those of every rule" with scenarios {
  with_mill(() => {
    small = [
      "live\tsmall\torder[1]\tBROKEN: 500 < 100 is false",
      "live\tsmall\torder[2]\tBROKEN: 300 < 100 is false",
    ]
    due = ["live\tdue\torder[2]\tBROKEN: order[2] has no field due"]
    expect trials("check live") == ""
    expect trials("rule small 'o in order: o.meters < 100'").lines() == small
    expect trials(`rule due 'o in order where o.loom == "B": o.due > 0'`).lines() == due
    expect trials("check live").lines() == due[..] + small
  })
}

test "a rule refuses no edit, and check goes by what a scenario shows" with scenarios {
  with_mill(() => {
    _ = trials("rule small 'o in order: o.meters <= 500'")
    _ = trials("open rush") + trials("open night --on rush")
    expect trials(`edit rush 'update order[1] { meters: 501 }'`) == ""
    expect trials(`edit live 'update order[2] { meters: 502 }'`) == ""
    first = "night\tsmall\torder[1]\tBROKEN: 501 <= 500 is false\n"
    expect trials("check night") == first
    expect trials("list").lines() == [
      "night\ton=rush\tsteps=0\tflagged=0\tbehind=1", "rush\ton=live\tsteps=1\tflagged=0\tbehind=1",
    ]

    expect trials("refresh") == ""
    expect trials("check night") == first + "night\tsmall\torder[2]\tBROKEN: 502 <= 500 is false\n"
  })
}

const overloaded = """
  put loom["A"] \{ capacity: 1000 }
  put loom["B"] \{ capacity: 500 }
  put loom["C"] \{ capacity: 500 }
  put loom["D"] \{ capacity: 500 }
  put loom["E"] \{}
  put order[1] \{ loom: "A", meters: 900 }
  put order[2] \{ loom: "B", meters: 700 }
  put order[3] \{ loom: "C", meters: 700 }
  put order[4] \{ loom: "D", meters: 700 }
  """

const rush_steps = """
  insert order[5] \{ loom: "A", meters: 400 }
  update order[2] \{ meters: 600 }
  update order[3] \{ meters: 701 }
  update loom["D"] \{ capacity: 700 }
  """

fn over_capacity(view: Str, looms: [(Str, Str)]) -> Text {
  looms.map(((id, reason)) => "{view}\tcapacity\tloom[\"{id}\"]\tBROKEN: {reason}\n").join("")
}

test "a plan may ease an overloaded loom or leave it alone, but not add to it" with scenarios {
  with_mill(() => {
    _ = trials("edit live", overloaded) + trials("open rush") + trials("edit rush", rush_steps)
    a = ("A", "1300 <= 1000 is false")
    c = ("C", "701 <= 500 is false")
    e = ("E", `loom["E"] has no field capacity`)
    over = "700 <= 500 is false"
    expect trials("rule capacity {capacity}")
      == over_capacity("live", [("B", over), ("C", over), ("D", over), e])
    expect trials("check rush") == over_capacity("rush", [a, ("B", "600 <= 500 is false"), c, e])
    expect trials("compare 'sum(o in order: o.meters)' live rush")
      == "live\t3000\tflagged=0\tbehind=0\tbroken=4\nrush\t3301\tflagged=0\tbehind=0\tbroken=4\n"

    before = trials("show live") + trials("list")
    for command in ["promote rush", "promote rush --dry-run"] {
      expect run_command("mill {command}") == CommandResult {
        exit_code: 1,
        stdout: over_capacity("rush", [a, c]),
        stderr: "trials: rush can't be promoted, as it would cause or worsen 2 breaches of the "
          + "mill's rules\n",
      }
    }

    expect trials("show live") + trials("list") == before

    // A child may mend what its parent broke.
    _ = trials("open mend --on rush") + trials("edit mend 'delete order[5]'")
    expect run_command("mill promote mend").stdout == over_capacity("mend", [c])
    _ = trials("edit mend 'update order[3] \{ meters: 700 }'")
    expect run_command("mill promote mend") == CommandResult {
      stdout: "promoted rush\npromoted mend\n",
      stderr: no_miss("capacity", 1, "loom[\"E\"]: {e.1}"),
    }

    expect trials("check live")
      == over_capacity("live", [("B", "600 <= 500 is false"), ("C", over), e])
  })
}

test "a promotion goes by today's rules and records, and by its flags first" with scenarios {
  with_mill(() => {
    _ = trials(`edit live 'put loom["A"] { capacity: 1000 }'`) + trials("open rush")
    _ = trials(`edit rush 'assume exists(order[2])' 'insert order[3] { loom: "A", meters: 400 }'`)
    _ = trials("rule capacity {capacity}")
    _ = trials("edit live 'update order[1] \{ meters: 601 }' 'delete order[2]'")
    expect trials("check rush") == ""
    expect run_command("mill promote rush").stdout
      == "rush\t1\tassume exists(order[2])\tFLAGGED: it's false\n"

    _ = trials("drop rush 1")
    expect run_command("mill promote rush").stdout
      == over_capacity("rush", [("A", "1001 <= 1000 is false")])
    _ = trials("unrule capacity")
    expect trials("promote rush") == "promoted rush\n"
  })
}

test "a breach of one rule doesn't excuse that of another" with scenarios {
  with_mill(() => {
    _ = trials("rule tiny 'o in order: o.meters < 0'")
      + trials("rule big 'o in order: o.meters > 299'")
    _ = trials("open rush") + trials("edit rush 'update order[2] \{ meters: 299 }'")
    expect run_command("mill promote rush").stdout
      == "rush\tbig\torder[2]\tBROKEN: 299 > 299 is false\n"
  })
}

test "compare counts each view's breaches, just while there's a rule" with scenarios {
  with_mill(() => {
    _ = trials("open rush") + trials("edit rush 'update o in order \{ meters: 900 }'")
    for name in ["a", "b"] { _ = trials("rule {name} 'o in order: o.meters < 900'") }
    expect trials("compare 0 live rush").lines()
      == ["live\t0\tflagged=0\tbehind=0\tbroken=0", "rush\t0\tflagged=0\tbehind=0\tbroken=4"]

    _ = trials("unrule a") + trials("unrule b")
    expect trials("compare 0") == "rush\t0\tflagged=0\tbehind=0\n"
  })
}

test "saving or removing a rule changes no record, step or flag" with scenarios {
  with_mill(() => {
    open_stack()
    _ = trials("edit night 'assume false'") + trials("edit live 'delete order[2]'")
    reads = ["show live", "list", "show late", "steps night"]
    before = reads.map(query => trials(query))
    for command in ["rule late 'o in order: false'", "unrule late"] {
      _ = trials(command)
      expect reads.map(query => trials(query)) == before
    }
  })
}
