// Commands that run at once act as if they had taken turns.
import server/scenarios { check_concurrent, write_file }
import ../main {
  Writer, capacity, state_reads, trials, with_bulky_scenario, with_busy_mill, with_empty_disk,
  with_mill,
}

test "a command that meets the init of an emptied store comes before it or after" with scenarios {
  other = each("mill edit live 'put a[1] \{}'", "mill init")
  (first, second) = each((other, "mill init"), ("mill init", other))
  with_empty_disk(() => {
    for n in [0, 1] { write_file("mill/trials.{n}", "") }
    check_concurrent(first, second, reads: ["mill show live"])
  })
}

test "a command that meets a promotion acts as if it came before or after" with scenarios {
  other = each(Writer.all.map(writer => writer.arguments) + ["compare order[1].meters"])
  with_busy_mill(() => check_concurrent("mill promote rush", "mill {other}", reads: state_reads))
}

test "a promotion can't slip inside an edit of the live records" with scenarios {
  with_busy_mill(() => {
    check_concurrent("mill {Writer.edit_live.arguments}", "mill promote night", reads: state_reads)
  })
}

// Each pair would leave a child without its parent, or with stale results, if both went by what
// they read before the other had saved.
test "commands on one stack take turns" with scenarios {
  (first, second) = each(
    ("open late --on night", "discard night"),
    ("discard night", "open late --on night"),
    (Writer.edit_rush.arguments, "edit night 'update order[1] \{ meters: it.meters * 3 }'"),
    ("refresh", Writer.edit_live.arguments),
  )
  with_busy_mill(() => check_concurrent("mill {first}", "mill {second}", reads: state_reads))
}

// If both went by what they read before the other had saved, these would close a loop, lose the new
// parent, run on its stale records, or lose a step.
test "a restack takes its turn with commands on either stack" with scenarios {
  other = each(
    "restack day night",
    "discard day",
    "promote day",
    "edit day 'update order[1] \{ meters: 7 }'",
    "edit night 'update order[1] \{ meters: it.meters * 3 }'",
  )
  (first, second) = each(("restack rush day", other), (other, "restack rush day"))
  with_busy_mill(() => {
    _ = trials("open day")
    check_concurrent("mill {first}", "mill {second}", reads: state_reads)
  })
}

test "two plans that each fit a loom can't overload it together" with scenarios {
  with_mill(() => {
    _ = trials(`edit live 'put loom["A"] { capacity: 1000 }'`) + trials("rule capacity {capacity}")
    for n in [3, 4] {
      _ = trials("open s{n}") + trials("edit s{n} 'put order[{n}] \{ loom: \"A\", meters: 400 }'")
    }

    check_concurrent("mill promote s3", "mill promote s4", reads: [
      "mill show live", "mill check live",
    ])
    expect trials("check live") == ""
  })
}

test "a query or an init neither disturbs a checkpoint nor fails for it" with scenarios {
  other = each("mill compare order[1].meters live night", "mill init")
  writer = "mill {Writer.long_edit.arguments}"
  (first, second) = each((other, writer), (writer, other))
  with_busy_mill(() => check_concurrent(first, second, reads: state_reads))
}

test "a command that meets a rewrite of the log acts as if it came before or after" with scenarios {
  other = each("mill compare order[1].meters", "mill {Writer.edit_live.arguments}", "mill init")
  closing = "mill discard bulky --recursive"
  (first, second) = each((other, closing), (closing, other))
  with_bulky_scenario(() => check_concurrent(first, second, reads: state_reads))
}
