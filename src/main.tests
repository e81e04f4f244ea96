// The helpers that the tests in end_to_end/ share. Those run the real main on a simulated machine,
// and only this file can reach it.
import server/scenarios { CommandResult, read_file_bytes, run_command }

// Runs a scene on a simulated machine that has the real main, and no store yet.
pub fn with_empty_disk(scene: fn()) { scenarios.run(main, autostart: false, scene: scene) }

// The same, but it makes a checkpoint whenever the log has doubled, so that small tests meet them.
pub fn with_frequent_checkpoints(scene: fn()) {
  scenarios.run(main_with_checkpoints, autostart: false, scene: scene)
}

fn main_with_checkpoints() -> u8 { run(store.least_allowances) }

// Runs a command on the store `mill`, expects it to succeed, and returns what it printed.
pub fn trials(arguments: Str, input: Str = "") -> Text {
  ran = run_command("mill {arguments}", input: input)
  expect ran.exit_code == 0 and ran.stderr == ""
  ran.stdout
}

pub fn expect_error(arguments: Str, exit_code: Int, message: Str) {
  expect run_command("mill {arguments}")
    == CommandResult { exit_code, stderr: "trials: {message}\n" }
}

pub fn log_files() -> List<List<u8>> {
  [0, 1].map(n => read_file_bytes("mill/trials.{n}") else panic("the log has two files"))
}

pub const orders = """
  put order[1] \{ loom: "A", meters: 500 }
  put order[2] \{ loom: "B", meters: 300 }

  """

pub fn many_orders(count: Int) -> Text {
  List.filled_by(count, n => "put order[{n}] \{ loom: {n % 200}, meters: 10, due: 1 }\n").join("")
}

// Runs a scene on a store that has just `orders`.
pub fn with_mill(scene: fn()) {
  with_empty_disk(() => {
    expect run_command("mill init").exit_code == 0
    _ = trials("edit live", orders)
    scene()
  })
}

// Each of these appends its own digit to order 1's meters, which so show what ran, and in which
// order. `night` and `day` sit on `rush`, and `late` sits on `night`.
pub fn open_stack() {
  for (name, on, digit) in [
    ("rush", "live", 1),
    ("night", "rush", 2),
    ("late", "night", 3),
    ("day", "rush", 4),
  ] {
    _ = trials("open {name} --on {on}")
    _ = trials("edit {name} 'update order[1] \{ meters: it.meters * 10 + {digit} }'")
  }
}

// Returns order 1's meters in each of these views.
pub fn meters(names: Str) -> Text {
  names.words().map(name => trials("get {name} order[1].meters").replace("\n", "")).join(" ")
}

pub const capacity = "'l in loom: sum(o in order where o.loom == l.id: o.meters) <= l.capacity'"

// The warning of a rule's breaches that have no miss.
pub fn no_miss(rule: Str, count: Int, first: Str) -> Text {
  (breaches, them) = if count == 1 { ("breach", "it") } else { ("breaches", "them") }
  "trials: warning: the rule {rule} has {count} {breaches} with no miss, "
    + "and the plan may have made {them} worse. The first is {first}\n"
}

// Runs a scene on a store that has a stack that's behind, a mill rule and frequent checkpoints.
pub fn with_busy_mill(scene: fn()) {
  with_frequent_checkpoints(() => {
    expect run_command("mill init").exit_code == 0
    _ = trials("edit live", orders) + trials("open rush") + trials("open night --on rush")
    _ = trials("edit rush 'assume exists(order[2])' 'update order[1] \{ meters: it.meters + 1 }'")
    _ = trials("edit night 'update order[1] \{ meters: it.meters * 2 }'")
    _ = trials("edit live 'update order[1] \{ meters: 600 }'")
    _ = trials("rule small 'o in order: o.meters < 2000'")
    scene()
  })
}

// Closing `bulky` leaves most of the log unused, so it's rewritten.
pub fn with_bulky_scenario(scene: fn()) {
  with_busy_mill(() => {
    _ = trials("open bulky") + trials("open left --on bulky")
    _ = trials("edit bulky", many_orders(40) + "delete o in order where o.id > 2")
    scene()
  })
}

// Between them, these show what a command has done to a busy mill.
pub const state_reads: List<Text> = [
  "mill show live",
  "mill list",
  "mill compare order[1].meters",
  "mill rules",
]

// One of each kind of command that changes a busy mill.
pub table Writer | arguments: Text {
  edit_live      | "edit live 'delete order[2]' 'put order[1] \{ meters: 7 }'"
  // This outgrows the last checkpoint, and so is followed by a new one.
  long_edit      | "edit live 'put order[1] \{ meters: 8, note: \"{"x".repeat(5000)}\" }'"
  open           | "open day --on rush"
  edit_rush      | "edit rush 'update order[1] \{ meters: it.meters + 10 }'"
  refresh        | "refresh"
  restack        | "restack night live"
  promote        | "promote rush"
  discard        | "discard rush --recursive"
  rule           | "rule small 'o in order: o.meters <= 600'"
  unrule         | "unrule small"
}
