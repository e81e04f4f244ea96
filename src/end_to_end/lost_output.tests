// A command whose output can't be written still says whether it was done.
import server/scenarios { CommandResult, run_command, start_command }
import ../main { Writer, state_reads, trials, with_busy_mill, with_mill }

// Runs a command whose reader has gone, as after `| head` or `| grep -q`.
fn run_unread(arguments: Str) -> CommandResult {
  process = start_command("mill {arguments}")
  process.close_output()
  exit_code = process.wait_for_exit(10s) else panic("it doesn't end")
  CommandResult { exit_code, stderr: process.stderr() }
}

test "a promotion that nobody reads still says whether it was done" with scenarios {
  with_mill(() => {
    _ = trials("open rush") + trials("open doomed") + trials("edit doomed 'assume false'")
    expect [run_unread("promote doomed").exit_code, run_unread("promote rush").exit_code] == [1, 4]
    expect trials("list").lines().map(line => line.cut('\t').0) == ["doomed"]
  })
}

test "losing a command's output only turns exit code 0 into 4" with scenarios {
  arguments = each(
    Writer.all.map(writer => writer.arguments) + [
      "init",
      "list",
      "steps rush",
      "show rush",
      "show rush nothing",
      "get rush 1",
      "get rush '1 +'",
      "compare 1",
      "diff rush",
      "rules",
      "rule none 'o in order: false'",
      "check rush",
      "drop doomed 1",
      "edit rush 'assume false'",
      "restack doomed rush",
      "restack rush night",
      "promote doomed",
      "promote rush --dry-run",
      "promote doomed --dry-run",
      "promote greedy",
      "discard rush",
    ]
  )
  var outcomes = List<(CommandResult, List<CommandResult>)>()
  for is_read in [true, false] {
    with_busy_mill(() => {
      _ = trials("open doomed") + trials("edit doomed 'assume false' 'assume 1 > 2'")
      _ = trials("open greedy") + trials("edit greedy 'update order[1] \{ meters: 2000 }'")
      ran = if is_read { run_command("mill {arguments}") } else { run_unread(arguments) }
      outcomes.push((ran, state_reads.map(query => run_command(query))))
    })
  }

  [(heard, state), (unheard, same_state)] = outcomes else panic("it ran twice")
  is_lost = heard.exit_code == 0 and heard.stdout != ""
  expect unheard
    == CommandResult { exit_code: if is_lost { 4 } else { heard.exit_code }, stderr: heard.stderr }
  expect same_state == state
}
