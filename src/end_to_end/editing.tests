// Opening, editing, refreshing and discarding scenarios.
import shlex
import server/scenarios { CommandResult, run_command }
import ../main { expect_error, meters, open_stack, orders, trials, with_mill }

test "a scenario's edits stay inside it" with scenarios {
  with_mill(() => {
    _ = trials("open rush") + trials("open other")
    _ = trials(`edit rush 'delete order[1]' 'update order[2] { loom: "A" }'`)
    expect trials("show rush") == "put order[2] \{ loom: \"A\", meters: 300 }\n"
    expect trials("show live") == orders and trials("show other") == orders

    _ = trials("discard rush")
    expect_error("show rush", 1, "there's no open scenario rush")
    expect trials("show live") == orders
  })
}

test "a scenario keeps its snapshot while the live records change" with scenarios {
  with_mill(() => {
    _ = trials("open rush")
    _ = trials(`edit live 'delete order[1]' 'put order[2] {}' 'put order[3] {}'`)
    _ = trials(`edit live 'put order[2] { meters: 1 }'`)
    expect trials("show rush") == orders
    expect trials("list") == "rush\ton=live\tsteps=0\tflagged=0\tbehind=3\n"

    _ = trials("edit live", orders)
    expect trials("list") == "rush\ton=live\tsteps=0\tflagged=0\tbehind=1\n"
  })
}

test "a false assumption is recorded, and a command that can't run isn't" with scenarios {
  with_mill(() => {
    _ = trials("open rush")
    expect_error(
      "edit rush 'assume true' 'delete order[3]'",
      1,
      "delete order[3]: there's no order[3]",
    )
    flag = "rush\t2\tassume order[2].meters > 400\tFLAGGED: 300 > 400 is false\n"
    expect trials("edit rush", "delete\torder[1]\nassume order[2].meters > 400") == flag
    expect trials("steps rush") == "rush\t1\tdelete order[1]\tok\n{flag}"
  })
}

test "a name is plain, and is used once" with scenarios {
  with_mill(() => {
    _ = trials("open week-2.b_1")
    expect_error("open week-2.b_1", 1, "the name week-2.b_1 is taken")
    expect_error("open live", 1, "the name live is taken")
    for name in ["'a b'", "''", "-- -a"] { expect run_command("mill open {name}").exit_code == 1 }
  })
}

test "an edit passes down to the scenarios on top, and to no other" with scenarios {
  with_mill(() => {
    open_stack()
    expect meters("live rush night late day") == "500 5001 50012 500123 50014"

    _ = trials("edit late 'assume order[1].meters > 100'")
    expect trials(`edit night 'update order[1] { meters: 7 }'`)
      == "late\t2\tassume order[1].meters > 100\tFLAGGED: 73 > 100 is false\n"
    expect meters("live rush night late day") == "500 5001 7 73 50014"
    expect trials("list").contains("late\ton=night\tsteps=2\tflagged=1\tbehind=0\n")
  })
}

test "a parent is only discarded along with the scenarios on top of it" with scenarios {
  with_mill(() => {
    open_stack()
    expect_error("open more --on nothing", 1, "there's no open scenario nothing")
    expect_error("discard night", 1, "late sits on night, so it takes --recursive to discard it")
    _ = trials("discard night --recursive")
    expect trials("list").lines().map(line => line.cut('\t').0) == ["day", "rush"]
  })
}

test "a refresh reruns the commands on newer records, all the way up the stack" with scenarios {
  with_mill(() => {
    open_stack()
    _ = trials("open other") + trials(`edit live 'update order[1] { meters: 9 }'`)
    expect_error("refresh late", 1, "late is on top of rush, so refresh rush")
    expect meters("live rush night late day other") == "9 5001 50012 500123 50014 500"

    expect trials("refresh rush") == "" and trials("refresh night") == ""
    expect meters("live rush night late day other") == "9 91 912 9123 914 500"

    _ = trials(`edit live 'update order[1] { meters: 8 }'`) + trials("refresh")
    expect meters("live rush night late day other") == "8 81 812 8123 814 8"
  })
}

test "a refresh flags what fails, and clears the flags that no longer do" with scenarios {
  with_mill(() => {
    _ = trials("open rush") + trials("open night --on rush")
    _ = trials(`edit rush 'assume exists(order[2])' 'update order[2] { loom: "C" }' 'put a[1] {}'`)
    _ = trials(`edit night 'assume any(o in order: o.loom == "C")'`)
    _ = trials("edit live 'delete order[2]'")
    expect trials("refresh rush").lines() == [
      "rush\t1\tassume exists(order[2])\tFLAGGED: it's false",
      "rush\t2\tupdate order[2] \{ loom: \"C\" }\tFLAGGED: there's no order[2]",
      "night\t1\tassume any(o in order: o.loom == \"C\")\tFLAGGED: it's false",
    ]
    expect trials("show night a") == "put a[1] \{}\n"

    _ = trials("edit live", orders)
    expect trials("refresh rush") == ""
  })
}

test "each command refuses a scenario that isn't open" with scenarios {
  with_mill(() => {
    for arguments in [
      "edit x 'assume true'",
      "drop x 1",
      "refresh x",
      "restack x live",
      "promote x",
      "promote x --dry-run",
      "discard x",
      "steps x",
      "show x",
      "check x",
      "get x 1",
      "compare 1 live x",
      "diff x",
      "diff x live",
      "diff live x",
    ] {
      expect_error(arguments, 1, "there's no open scenario x")
    }
  })
}

test "steps are inserted, replaced and dropped, without a refresh" with scenarios {
  with_mill(() => {
    open_stack()
    _ = trials(`edit live 'update order[1] { meters: 9 }'`)
    _ = trials(`edit rush --before 1 'update order[1] { meters: it.meters + 7 }'`)
    expect meters("rush late") == "5071 507123"
    _ = trials(`edit rush --instead-of 2 'update order[1] { meters: it.meters * 2 }'`)
    expect meters("rush late") == "1014 101423"
    _ = trials("drop rush 1")
    expect meters("live rush late") == "9 1000 100023"

    expect_error("drop rush 0", 1, "rush has no step 0")
    expect_error("drop rush 2", 1, "rush has no step 2")
    expect_error("edit day --before 1 'delete a[1]'", 1, "delete a[1]: there's no a[1]")
    expect_error("edit live --before 1 'assume true'", 1, "there's no open scenario live")
    expect run_command("mill edit rush --before 1 --instead-of 1 'assume true'").exit_code == 2

    // An old command that a new one breaks is flagged, and doesn't stop the edit.
    expect trials("edit day --before 1 'delete order[1]'").starts_with("day\t2\t")
  })
}

const no_replacement = "--instead-of was given no steps. To remove a step, use drop"

test "a step isn't replaced by nothing, whatever the store holds" with scenarios {
  with_mill(() => {
    _ = trials("open rush")
    flag = trials("edit rush 'assume false'")
    refused = CommandResult { exit_code: 2, stderr: "trials: {no_replacement}\n" }
    for input in ["", "# nothing came\n\n", " \t\r\n"] {
      for (store, name, number) in [
        ("mill", "rush", 1),
        ("mill", "rush", 9),
        ("mill", "live", 1),
        ("mill", "nothing", 1),
        ("nowhere", "rush", 1),
      ] {
        command = "{store} edit {name} --instead-of {number}"
        expect run_command(command, input: input) == refused
        expect run_command("{command} {shlex.join([input])}") == refused
      }
    }

    expect trials("steps rush") == flag
  })
}

test "any other edit may have no steps" with scenarios {
  with_mill(() => {
    _ = trials("open rush")
    flag = trials("edit rush 'assume false'")
    expect [trials("edit rush"), trials("edit rush --before 1"), trials("edit live")]
      == [flag, flag, ""]
    expect_error("edit rush --before 2", 1, "rush has no step 2")
    expect trials("steps rush") == flag
  })
}
