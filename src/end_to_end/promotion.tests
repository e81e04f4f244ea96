// What a promotion writes, and what it leaves open. mill_rules.tests has the rules' part in it.
import server/scenarios { CommandResult, run_command }
import ../main { expect_error, meters, open_stack, trials, with_empty_disk, with_mill }

test "promotion goes by the current records, and not by the last refresh" with scenarios {
  with_mill(() => {
    _ = trials("open rush") + trials("open night --on rush")
    _ = trials(`edit rush 'assume order[1].meters < 600' 'update order[1] { loom: "C" }'`)
    _ = trials("edit night 'delete order[2]'")
    _ = trials(`edit live 'update order[1] { meters: 700 }' 'delete order[2]'`)
    before = trials("show live") + trials("list")
    refused = CommandResult {
      exit_code: 1,
      stdout: "rush\t1\tassume order[1].meters < 600\tFLAGGED: 700 < 600 is false\n"
        + "night\t1\tdelete order[2]\tFLAGGED: there's no order[2]\n",
      stderr: "trials: night can't be promoted, as 2 steps fail on the current records\n",
    }

    expect run_command("mill promote night") == refused
    expect run_command("mill promote night --dry-run") == refused
    expect trials("show live") + trials("list") == before

    expect trials("refresh rush") == refused.stdout
    _ = trials(`edit live 'update order[1] { meters: 550 }' 'put order[2] {}'`)
    expect trials("promote night --dry-run").lines() == [
      `- order[1] { loom: "A", meters: 550 }`,
      `+ order[1] { loom: "C", meters: 550 }`,
      `- order[2] {}`,
    ]
    expect trials("promote night") == "promoted rush\npromoted night\n"
    expect trials("show live") == "put order[1] \{ loom: \"C\", meters: 550 }\n"
    expect trials("list") == ""
  })
}

test "those left on a promoted scenario keep their records, and never rerun its steps"
    with scenarios {
  with_mill(() => {
    open_stack()
    _ = trials(`edit live 'update order[1] { meters: 9 }'`) + trials("promote night")
    expect_error("promote night", 1, "there's no open scenario night")
    expect meters("live late day") == "912 500123 50014"
    expect trials("list").lines() == [
      "day\ton=live\tsteps=1\tflagged=0\tbehind=1", "late\ton=live\tsteps=1\tflagged=0\tbehind=1",
    ]

    _ = trials("refresh")
    expect meters("live late day") == "912 9123 9124"
  })
}

test "a dry run shows what then goes live, and a child outlives its promoted parent"
    with scenarios {
  with_empty_disk(() => {
    expect trials("init") + trials("open rush") == ""
    expect trials(`edit rush 'put order[1] { meters: 10 + count(o in order) }'`) == ""
    expect trials("open night --on rush") == ""
    expect trials("edit live", "put order[1] \{ meters: 7 }\nput order[2] \{ meters: 5 }\n") == ""
    expect trials("promote rush --dry-run")
      == "- order[1] \{ meters: 7 }\n+ order[1] \{ meters: 12 }\n"
    expect trials("promote rush") == "promoted rush\n"
    expect trials("diff live night")
      == "- order[1] \{ meters: 12 }\n+ order[1] \{ meters: 10 }\n- order[2] \{ meters: 5 }\n"
  })
}
