// Moving a scenario onto another parent.
import server/scenarios { run_command }
import ../main { expect_error, log_files, meters, open_stack, trials, with_empty_disk, with_mill }

test "a plan outlives the one that it sat on, which may then sit on it" with scenarios {
  with_empty_disk(() => {
    expect trials("init") + trials("open rush") == ""
    expect trials("edit rush", `insert order[3] { loom: "A", meters: 400 }`) == ""
    expect trials("open shift --on rush") == ""
    shift_steps = """
      put loom["B"] \{ capacity: 1200 }
      update order[3] \{ loom: "B" }
      assume count(o in order) == 1
      """
    expect trials("edit shift", shift_steps) == ""
    expect trials("restack shift live")
      == "shift\t2\tupdate order[3] \{ loom: \"B\" }\tFLAGGED: there's no order[3]\n"
        + "shift\t3\tassume count(o in order) == 1\tFLAGGED: 0 == 1 is false\n"
    expect trials("restack rush shift") == ""
    expect trials("list")
      == "rush\ton=shift\tsteps=1\tflagged=0\tbehind=0\n"
        + "shift\ton=live\tsteps=3\tflagged=2\tbehind=0\n"
  })
}

test "a restack brings those on top along, and refreshes no parent" with scenarios {
  with_mill(() => {
    open_stack()
    _ = trials(`edit live 'update order[1] { meters: 9 }'`)
    expect trials("restack night day") == ""
    expect meters("live rush day night late") == "9 5001 50014 500142 5001423"

    expect trials("restack night live") == ""
    expect meters("live rush day night late") == "9 5001 50014 92 923"
    expect trials("compare 0 late") == "late\t0\tflagged=0\tbehind=0\n"

    // Back on a stack that's behind, it shows the older records again.
    expect trials("restack night rush") == ""
    expect meters("live rush day night late") == "9 5001 50014 50012 500123"
    expect trials("compare 0 late") == "late\t0\tflagged=0\tbehind=1\n"
  })
}

test "a restack on the same parent is allowed, and on live it's a refresh" with scenarios {
  with_mill(() => {
    open_stack()
    flag = trials("edit late 'assume false'")
    _ = trials(`edit live 'update order[1] { meters: 9 }'`)
    before = trials("list")
    expect trials("restack night rush") == flag and trials("list") == before
    expect meters("rush night late day") == "5001 50012 500123 50014"

    expect trials("restack rush live") == flag
    expect meters("rush night late day") == "91 912 9123 914"
  })
}

test "a restack prints the flags of those that it reruns, and tests no mill rule" with scenarios {
  with_mill(() => {
    open_stack()
    _ = trials("open empty") + trials("edit empty 'delete order[1]' 'assume false'")
    _ = trials("rule never 'o in order: false'")
    flags = trials("restack rush empty")
    expect flags.lines().map(line => line.cut('\t').0) == ["rush", "day", "night", "late"]
    expect flags == trials("refresh rush")
    expect trials("restack rush live") == ""
  })
}

test "a restacked scenario goes live with its new stack, and not with the old one" with scenarios {
  with_mill(() => {
    open_stack()
    _ = trials("edit rush 'assume false'") + trials("open other")
    _ = trials(`edit other 'update order[1] { meters: 7 }' 'assume exists(order[3])'`)
    _ = trials("restack night other")
    expect trials("diff night").lines()
      == [`- order[1] { loom: "A", meters: 7 }`, `+ order[1] { loom: "A", meters: 72 }`]
    expect run_command("mill promote late").stdout
      == "other\t2\tassume exists(order[3])\tFLAGGED: it's false\n"
    expect_error("discard other", 1, "night sits on other, so it takes --recursive to discard it")

    _ = trials("edit live 'put order[3] \{}'")
    expect_error("refresh late", 1, "late is on top of other, so refresh other")
    expect trials("promote late") == "promoted other\npromoted night\npromoted late\n"
    expect meters("live rush day") == "723 5001 50014"
  })
}

test "what happens to the stack that a scenario left doesn't reach it" with scenarios {
  command = each("edit rush 'delete order[1]'", "promote day", "discard rush --recursive")
  with_mill(() => {
    open_stack()
    _ = trials("restack night live") + trials(command)
    expect meters("night late") == "5002 50023"
  })
}

test "a restack that would close a loop, or names no open scenario, writes nothing" with scenarios {
  with_mill(() => {
    open_stack()
    _ = trials("list")  // The first run after a write trims the log's spare room.
    before = log_files()
    for (names, message) in [
      ("rush rush", "rush can't sit on itself"),
      ("late late", "late can't sit on itself"),
      ("rush night", "rush can't sit on night, which is on top of it"),
      ("rush late", "rush can't sit on late, which is on top of it"),
      ("night late", "night can't sit on late, which is on top of it"),
      ("rush x", "there's no open scenario x"),
      ("x x", "there's no open scenario x"),
      ("live rush", "there's no open scenario live"),
      ("live live", "there's no open scenario live"),
    ] {
      expect_error("restack {names}", 1, message)
    }

    expect run_command("mill restack night").exit_code == 2
    expect log_files() == before
  })
}

test "the help has restack" with scenarios {
  with_mill(() => {
    expect trials("--help").contains("restack")
    expect trials("restack --help").contains("restack NAME PARENT")
  })
}
