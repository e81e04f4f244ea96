// Kills, power cuts and disk failures, at each file operation of a command.
import server/scenarios { check_all_or_nothing, run_command, write_file }
import ../main {
  Writer, log_files, orders, state_reads, trials, with_bulky_scenario, with_busy_mill,
  with_empty_disk,
}

test "whatever fails, a command happens completely or not at all" with scenarios {
  writer = each(Writer.all)
  with_busy_mill(() => check_all_or_nothing("mill {writer.arguments}", reads: state_reads))
}

test "whatever fails, a branch is restacked whole or not at all" with scenarios {
  with_busy_mill(() => {
    _ = trials("open day") + trials("edit day 'update order[1] \{ meters: 7 }'")
    check_all_or_nothing("mill restack rush day", reads: state_reads)
  })
}

test "whatever fails, init can be run again" with scenarios {
  empty_files = each(0, 2)
  with_empty_disk(() => {
    for n in 0..empty_files { write_file("mill/trials.{n}", "") }
    _ = simulate(() => run_command("mill init"))
    expect run_command("mill init").exit_code == 0
    _ = trials("edit live", orders)
    expect trials("show live") == orders
  })
}

test "whatever fails as the log is rewritten, a scenario closes completely or not at all"
    with scenarios {
  command = each("discard bulky --recursive", "promote bulky")
  with_bulky_scenario(() => check_all_or_nothing("mill {command}", reads: state_reads))
}

test "if a fault stops the space from coming back, the next command mends that" with scenarios {
  // Emptying the old file isn't synced, so a power cut may undo that until another command.
  has_power_cuts = each(false, true)
  next = each("mill list", "mill refresh")
  with_bulky_scenario(() => {
    _ = simulate(
      except: if has_power_cuts { [] } else { [:power_loss] },
      () => run_command("mill discard bulky --recursive"),
    )

    var is_stored = true
    for _ in 0..if has_power_cuts { 2 } else { 1 } {
      expect run_command(next).exit_code == 0
      if not log_files().any(file => file.contains("bulky")) { is_stored = false }
    }

    expect is_stored == run_command("mill list").stdout.contains("bulky")
  })
}
