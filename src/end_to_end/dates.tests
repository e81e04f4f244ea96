// A date without quotes is refused, as it would be taken for arithmetic.
import server/scenarios { CommandResult, run_command }
import ../main { expect_error, orders, trials, with_mill }

const use_quotes = `looks like a date or a code. Use "quotes" for a text, or blanks for arithmetic`

test "a date without quotes is refused, and isn't stored as another number" with scenarios {
  with_mill(() => {
    late = """
      put order[4] \{ loom: "A", meters: 1 }
      put order[5] \{ loom: "A", meters: 1, due: 2027-10-15 }
      """
    expect run_command("mill edit live", input: late)
      == CommandResult { exit_code: 2, stderr: "trials: line 2, column 43: this {use_quotes}\n" }

    _ = trials("open rush")
    for (arguments, place) in [
      ("edit rush 'put order[2027-001] \{}'", "line 1, column 11"),
      ("rule due 'o in order: o.due <= 2027-01-31'", "column 22"),
      ("get live 10-3", "column 1"),
      ("compare '1 + 15/01/2027' live", "column 5"),
    ] {
      expect_error(arguments, 2, "{place}: this {use_quotes}")
    }

    expect trials("show live") == orders and trials("steps rush") + trials("rules") == ""
  })
}

test "arithmetic that can't be a date needs no blanks" with scenarios {
  with_mill(() => {
    steps = """
      put loom["A"] \{ capacity: 13 - 3 }
      put order[1] \{ loom: "A", meters: 24/4, due: "2027-01-31", week1: 5 } # was 2027-01-15
      update order[1] \{ meters: it.meters-1, week1: it.week1-1 }
      """
    expect trials("edit live", steps) == ""
    expect trials("show live").lines()[..2] == [
      `put loom["A"] { capacity: 10 }`,
      `put order[1] { due: "2027-01-31", loom: "A", meters: 5, week1: 4 }`,
    ]
  })
}
