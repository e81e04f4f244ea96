// These tests run the real main on a simulated machine.
import server/scenarios { CommandResult, run_command }

// Runs a command on the store `mill`, expects it to succeed, and returns what it printed.
fn trials(arguments: Str, input: Str = "") -> Text {
  ran = run_command("mill {arguments}", input: input)
  expect ran.exit_code == 0 and ran.stderr == ""
  ran.stdout
}

fn expect_error(arguments: Str, exit_code: Int, message: Str) {
  expect run_command("mill {arguments}")
    == CommandResult { exit_code, stderr: "trials: {message}\n" }
}

const orders = """
  put order[1] \{ loom: "A", meters: 500 }
  put order[2] \{ loom: "B", meters: 300 }

  """

fn with_mill(scene: fn()) {
  scenarios.run(main, autostart: false, () => {
    expect run_command("mill init").exit_code == 0
    _ = trials("edit", orders)
    scene()
  })
}

test "live records are edited, shown and queried" with scenarios {
  with_mill(() => {
    _ = trials(`edit 'put loom["A"] {}' 'delete order[2]'`)
    _ = trials("edit", "# More came in.\r\n\r\nupdate order[1] \{ meters: it.meters + 50 }")
    expect trials("show order") == "put order[1] \{ loom: \"A\", meters: 550 }\n"
    expect trials("show") == "put loom[\"A\"] \{}\n" + trials("show order")
    expect trials("get 'sum(o in order: o.meters)'") == "550\n"
    expect_error("get order[2].meters", 1, "there's no order[2]")
  })
}

test "an edit of the live records is refused whole" with scenarios {
  with_mill(() => {
    expect_error(
      "edit 'delete order[1]' 'delete order[3]'",
      1,
      "delete order[3]: there's no order[3]",
    )
    expect_error("edit 'delete order[1]' 'assume 1 > 2'", 1, "assume 1 > 2: 1 > 2 is false")
    expect_error("edit 'delete order[1]' 'assume'", 2, "line 2, column 7: expected a value")
    expect run_command("mill edit", input: [0xff]).exit_code == 2
    expect trials("show") == orders
  })
}

test "only init makes a store, and it keeps one that's there" with scenarios {
  with_mill(() => {
    expect run_command("mil edit 'assume true'")
      == CommandResult { exit_code: 3, stderr: "trials: there's no store at mil\n" }
    _ = trials("init")
    expect trials("show") == orders
  })
}
