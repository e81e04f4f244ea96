// These tests run the real main on a simulated machine.
import server/scenarios { CommandResult, read_file_bytes, run_command, write_file }

// Runs a scene on a simulated machine that has the real main, and no store yet.
pub fn with_empty_disk(scene: fn()) { scenarios.run(main, autostart: false, scene: scene) }

// The same, but it makes a checkpoint whenever the log has doubled, so that small tests meet them.
pub fn with_frequent_checkpoints(scene: fn()) {
  scenarios.run(main_with_checkpoints, autostart: false, scene: scene)
}

fn main_with_checkpoints() -> u8 { run(checkpoint_bytes: 1) }

// Runs a command on the store `mill`, expects it to succeed, and returns what it printed.
pub fn trials(arguments: Str, input: Str = "") -> Text {
  ran = run_command("mill {arguments}", input: input)
  expect ran.exit_code == 0 and ran.stderr == ""
  ran.stdout
}

pub fn expect_error(arguments: Str, exit_code: Int, message: Str) {
  expect run_command("mill {arguments}")
    == CommandResult { exit_code, stderr: "trials: {message}\n" }
}

pub fn log_files() -> List<List<u8>> {
  [0, 1].map(n => read_file_bytes("mill/trials.{n}") else panic("the log has two files"))
}

pub const orders = """
  put order[1] \{ loom: "A", meters: 500 }
  put order[2] \{ loom: "B", meters: 300 }

  """

pub fn many_orders(count: Int) -> Text {
  List.filled_by(count, n => "put order[{n}] \{ loom: {n % 200}, meters: 10, due: 1 }\n").join("")
}

// Runs a scene on a store that has just `orders`.
pub fn with_mill(scene: fn()) {
  with_empty_disk(() => {
    expect run_command("mill init").exit_code == 0
    _ = trials("edit live", orders)
    scene()
  })
}

// Each of these appends its own digit to order 1's meters, which so show what ran, and in which
// order. `night` and `day` sit on `rush`, and `late` sits on `night`.
pub fn open_stack() {
  for (name, on, digit) in [
    ("rush", "live", 1),
    ("night", "rush", 2),
    ("late", "night", 3),
    ("day", "rush", 4),
  ] {
    _ = trials("open {name} --on {on}")
    _ = trials("edit {name} 'update order[1] \{ meters: it.meters * 10 + {digit} }'")
  }
}

// Returns order 1's meters in each of these views.
pub fn meters(names: Str) -> Text {
  names.words().map(name => trials("get {name} order[1].meters").replace("\n", "")).join(" ")
}

pub const capacity = "'l in loom: sum(o in order where o.loom == l.id: o.meters) <= l.capacity'"

// The warning of a rule's breaches that have no miss.
pub fn no_miss(rule: Str, count: Int, first: Str) -> Text {
  (breaches, them) = if count == 1 { ("breach", "it") } else { ("breaches", "them") }
  "trials: warning: the rule {rule} has {count} {breaches} with no miss, "
    + "and the plan may have made {them} worse. The first is {first}\n"
}

// Runs a scene on a store that has a stack that's behind, a mill rule and frequent checkpoints.
pub fn with_busy_mill(scene: fn()) {
  with_frequent_checkpoints(() => {
    expect run_command("mill init").exit_code == 0
    _ = trials("edit live", orders) + trials("open rush") + trials("open night --on rush")
    _ = trials("edit rush 'assume exists(order[2])' 'update order[1] \{ meters: it.meters + 1 }'")
    _ = trials("edit night 'update order[1] \{ meters: it.meters * 2 }'")
    _ = trials("edit live 'update order[1] \{ meters: 600 }'")
    _ = trials("rule small 'o in order: o.meters < 2000'")
    scene()
  })
}

// Closing `bulky` leaves most of the log unused, so it's rewritten.
pub fn with_bulky_scenario(scene: fn()) {
  with_busy_mill(() => {
    _ = trials("open bulky") + trials("open left --on bulky")
    _ = trials("edit bulky", many_orders(40) + "delete o in order where o.id > 2")
    scene()
  })
}

// Between them, these show what a command has done to a busy mill.
pub const state_reads: List<Text> = [
  "mill show live",
  "mill list",
  "mill compare order[1].meters",
  "mill rules",
]

// One of each kind of command that changes a busy mill.
pub table Writer | arguments: Text {
  edit_live      | "edit live 'delete order[2]' 'put order[1] \{ meters: 7 }'"
  // This outgrows the last checkpoint, and so is followed by a new one.
  long_edit      | "edit live 'put order[1] \{ meters: 8, note: \"{"x".repeat(5000)}\" }'"
  open           | "open day --on rush"
  edit_rush      | "edit rush 'update order[1] \{ meters: it.meters + 10 }'"
  refresh        | "refresh"
  restack        | "restack night live"
  promote        | "promote rush"
  discard        | "discard rush --recursive"
  rule           | "rule small 'o in order: o.meters <= 600'"
  unrule         | "unrule small"
}

test "a checkpoint drops what's closed, and keeps what's open" with scenarios {
  with_busy_mill(() => {
    _ = trials("open doomed") + trials("discard doomed")
    expect log_files().any(file => file.contains("doomed"))
    _ = trials(Writer.long_edit.arguments)
    expect not log_files().any(file => file.contains("doomed"))
    expect meters("live rush night") == "8 501 1002"
  })
}

// Each command reads the whole log, so its size stands for their cost too.
fn stored_bytes(store: Str = "mill") -> Int {
  _ = run_command("{store} list")  // The first run after a write trims the log's spare room.
  [0, 1].sum(n => read_file_bytes("{store}/trials.{n}")?.size else panic("the log has two files"))
}

// Returns the size of a new store with the same live records. The log is kept in 4 KB pages.
fn bytes_if_new() -> Int {
  expect run_command("new init").exit_code == 0
  expect run_command("new edit live", input: trials("show live")).exit_code == 0
  stored_bytes("new") + 4096
}

const put_off = "'update o in order \{ due: o.due + 1 }'"

test "the space comes back once the alternatives are discarded, or one is promoted" with scenarios {
  closing: List<Text> =
    each(["discard week --recursive"], ["promote v0", "discard v1", "discard v2"])
  with_mill(() => {
    _ = trials("edit live", many_orders(6000)) + trials("open week")
    for n in 0..3 {
      _ = trials("open v{n} --on week") + trials("edit v{n} {put_off}")
    }

    for command in closing { _ = trials(command) }
    expect trials("list") == "" and stored_bytes() <= bytes_if_new()
  })
}

// Ways in which a scenario, or the snapshot that it keeps, can come to take room.
table Bulk    | arguments: Text {
  open        | "open v2"
  stack       | "open v1 --on v0"
  update      | "edit v0 {put_off}"
  update_top  | "edit v1 {put_off}"
  update_live | "edit live {put_off}"
  delete      | "edit v0 'delete o in order where o.id > 9'"
  long_text   | "edit v2 'put note[1] \{ text: \"{"x".repeat(30000)}\" }'"
  long_live   | "edit live 'put note[2] \{ text: \"{"x".repeat(30000)}\" }'"
  delete_text | "edit v0 'delete n in note'"
  long_steps  | "edit v0 {"'assume true' ".repeat(1000)}"
  refresh     | "refresh"
}

table Closing | arguments: Text {
  promote     | "promote"
  discard     | "discard --recursive"
}

test "however scenarios grew and were closed, a store is about the size of a new one" (
  history: [Bulk; 6],
  closings: [Closing; 3],
) with scenarios {
  with_frequent_checkpoints(() => {
    _ = trials("init") + trials("edit live", many_orders(300)) + trials("open v0")
    for command in history {
      expect run_command("mill {command.arguments}").exit_code <= 1
    }

    for n, closing in closings {
      expect run_command("mill {closing.arguments} v{n}").exit_code <= 1
    }

    expect trials("list") == "" and stored_bytes() <= bytes_if_new() * 5 / 4
  })
}

test "the space also comes back when open scenarios shrink" with scenarios {
  shrinking = each(
    "edit rush 'delete o in order where o.id > 0'",
    "edit rush --instead-of 1 'assume true'",
    "drop rush 1",
    "restack rush live",
  )
  with_frequent_checkpoints(() => {
    _ = trials("init") + trials("edit live", many_orders(300))
    _ = trials("open beneath") + trials("edit beneath {put_off}") + trials("open rush --on beneath")
    _ = trials("edit rush {put_off}")

    // These change every order, but only while it has been put off twice.
    for n in 0..20 {
      _ = trials("open v{n} --on rush")
      _ = trials("edit v{n} 'update o in order where o.due == 3 \{ loom: {n} }'")
    }

    before = stored_bytes()
    _ = trials(shrinking)
    expect stored_bytes() < before / 4
  })
}

test "closing a small scenario doesn't rewrite a large store" with scenarios {
  command = each("discard rush", "promote rush")
  with_mill(() => {
    _ = trials("edit live", many_orders(6000)) + trials("open rush")
    _ = trials("edit rush 'delete order[1]'") + trials(command)
    expect log_files().any(file => file.contains("delete order[1]"))
  })
}

test "a checkpoint has the rules as they are, and none that was removed" with scenarios {
  with_busy_mill(() => {
    _ = trials("rule doomed 'o in order: true'") + trials("unrule doomed")
    _ = trials(Writer.long_edit.arguments)
    expect not log_files().any(file => file.contains("doomed"))
    expect trials("rules") == "small\to in order: o.meters < 2000\n"
  })
}

test "a command that changes nothing writes nothing" with scenarios {
  with_mill(() => {
    _ = trials("list")  // The first run after a write trims the log's spare room.
    before = log_files()
    _ = trials("edit live 'assume true'") + trials("refresh")
    expect log_files() == before
  })
}

fn restore(files: [(Str, [u8])]) {
  for (name, contents) in files { write_file("mill/{name}", contents) }
}

// The first release wrote these files. Steps are saved as text, so a change to the parser could
// make a store unreadable, or change what its steps do, and leave the saved types as they were.
const first_release_log = embed "golden/"

test "a store from the first release opens, and its steps still do the same" with scenarios {
  with_empty_disk(() => {
    restore(first_release_log)
    night = [
      `put loom["A"] { capacity: 1000, idle: false }`,
      `put order[3] { loom: "A", low: 3, meters: 14, rank: 2 }`,
      `put shift["n"] { ok: true, top: 601 }`,
    ]
    expect trials("show night").lines() == night and trials("rules") == ""
    expect trials("get live order[2].loom") == "\"é\"\n"
    expect trials("list").lines() == [
      "night\ton=rush\tsteps=4\tflagged=0\tbehind=1", "rush\ton=live\tsteps=4\tflagged=1\tbehind=1",
    ]

    _ = trials("edit live 'delete order[4]'")
    expect trials("refresh")
      == "rush\t4\tassume sum(o in order: o.meters) < 100\tFLAGGED: 612 < 100 is false\n"
    expect trials("show night").lines() == night
  })
}

// A release that took any carriage return wrote these. Its texts and flags also hold raw controls.
const log_with_controls = embed "golden_controls/"

test "a saved carriage return is still a blank, or a part of its comment" with scenarios {
  with_empty_disk(() => {
    restore(log_with_controls)
    for command in ["list", "refresh"] {
      _ = trials(command)
      expect trials("list") == "rush\ton=live\tsteps=3\tflagged=1\tbehind=0\n"
      expect trials("steps rush").lines()[..2] == [
        "rush\t1\tput order[1] \{ meters: 600 } # rush\u{fffd}assume order[1].meters <= 500\tok",
        "rush\t2\tassume\u{fffd}exists(order[1])\tok",
      ]
      expect trials("get rush order[1].meters") == "600\n"
    }
  })
}

test "a control that was saved in a record, a step or a flag is printed as an escape"
    with scenarios {
  with_empty_disk(() => {
    restore(log_with_controls)
    expect trials("show live").lines() == [`put order["a\u200f"] { customer: "b\u009b" }`]
    expect trials("steps rush").lines()[2].split('\t').list() == [
      "rush",
      "3",
      `assume order["a\u200f"].customer == "b\u202e"`,
      `FLAGGED: "b\u009b" == "b\u202e" is false`,
    ]
  })
}

// A release that took any date for arithmetic wrote these.
const log_with_dates = embed "golden_dates/"

test "a date that was saved in a step or a rule is still arithmetic, and prints as it did"
    with scenarios {
  with_empty_disk(() => {
    restore(log_with_dates)
    for command in ["list", "refresh"] {
      _ = trials(command)
      expect trials("steps rush").lines() == [
        "rush\t1\tupdate order[1] \{ due: 2027-03-31, week: 30/3/2 }\tok",
        "rush\t2\tassume order[1].due <= 2027-01-31\tok",
      ]
      expect trials("show rush") == "put order[1] \{ due: 1993, week: 5 }\n"
      expect trials("rules") == "due\to in order: o.due <= 2027-01-31\n"
      expect trials("check live") == "live\tdue\torder[1]\tBROKEN: 2011 <= 1995 is false\n"
    }
  })
}

// A release that gave each scenario left by a promotion a whole snapshot wrote these. `rush` was
// behind when `night` was promoted, and `day` and `late` sat on them.
const log_with_promotion = embed "golden_promotion/"

test "those that an earlier release's promotion left open still show what they did" with scenarios {
  with_frequent_checkpoints(() => {
    restore(log_with_promotion)
    for command in ["list", "edit live 'put a[1] \{}'", "edit live 'delete a[1]'"] {
      _ = trials(command)
      expect meters("live late day") == "912 500123 50014"
    }

    expect trials("list").lines() == [
      "day\ton=live\tsteps=1\tflagged=0\tbehind=1", "late\ton=live\tsteps=1\tflagged=0\tbehind=1",
    ]
    expect trials("refresh") == "" and meters("live late day") == "912 9123 9124"
  })
}
