// Editing and reading the live records.
import server/scenarios { run_command }
import ../main { expect_error, orders, trials, with_mill }

test "live records are edited, shown and queried" with scenarios {
  with_mill(() => {
    _ = trials(`edit live 'put loom["A"] {}' 'delete order[2]'`)
    _ = trials("edit live", "# More came in.\r\n\r\nupdate order[1] \{ meters: it.meters + 50 }")
    expect trials("show live order") == "put order[1] \{ loom: \"A\", meters: 550 }\n"
    expect trials("show live") == "put loom[\"A\"] \{}\n" + trials("show live order")
    expect trials("get live 'sum(o in order: o.meters)'") == "550\n"
    expect_error("get live order[2].meters", 1, "in live, there's no order[2]")
  })
}

test "an edit of the live records is refused whole" with scenarios {
  with_mill(() => {
    expect_error(
      "edit live 'delete order[1]' 'delete order[3]'",
      1,
      "delete order[3]: there's no order[3]",
    )
    expect_error("edit live 'delete order[1]' 'assume 1 > 2'", 1, "assume 1 > 2: 1 > 2 is false")
    expect_error("edit live 'delete order[1]' 'assume'", 2, "line 2, column 7: expected a value")
    expect run_command("mill edit live", input: [0xff]).exit_code == 2
    expect trials("show live") == orders
  })
}
