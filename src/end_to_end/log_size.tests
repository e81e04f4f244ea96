// When the log is rewritten, and how much room it then takes.
import server/scenarios { read_file_bytes, run_command }
import ../main {
  Writer, log_files, many_orders, meters, trials, with_busy_mill, with_frequent_checkpoints,
  with_mill,
}

test "a checkpoint drops what's closed, and keeps what's open" with scenarios {
  with_busy_mill(() => {
    _ = trials("open doomed") + trials("discard doomed")
    expect log_files().any(file => file.contains("doomed"))
    _ = trials(Writer.long_edit.arguments)
    expect not log_files().any(file => file.contains("doomed"))
    expect meters("live rush night") == "8 501 1002"
  })
}

test "a checkpoint has the rules as they are, and none that was removed" with scenarios {
  with_busy_mill(() => {
    _ = trials("rule doomed 'o in order: true'") + trials("unrule doomed")
    _ = trials(Writer.long_edit.arguments)
    expect not log_files().any(file => file.contains("doomed"))
    expect trials("rules") == "small\to in order: o.meters < 2000\n"
  })
}

test "a command that changes nothing writes nothing" with scenarios {
  with_mill(() => {
    _ = trials("list")  // The first run after a write trims the log's spare room.
    before = log_files()
    _ = trials("edit live 'assume true'") + trials("refresh")
    expect log_files() == before
  })
}

// Each command reads the whole log, so its size stands for their cost too.
fn stored_bytes(store: Str = "mill") -> Int {
  _ = run_command("{store} list")  // The first run after a write trims the log's spare room.
  [0, 1].sum(n => read_file_bytes("{store}/trials.{n}")?.size else panic("the log has two files"))
}

// Returns the size of a new store with the same live records. The log is kept in 4 KB pages.
fn bytes_if_new() -> Int {
  expect run_command("new init").exit_code == 0
  expect run_command("new edit live", input: trials("show live")).exit_code == 0
  stored_bytes("new") + 4096
}

const put_off = "'update o in order \{ due: o.due + 1 }'"

test "the space comes back once the alternatives are discarded, or one is promoted" with scenarios {
  closing: List<Text> =
    each(["discard week --recursive"], ["promote v0", "discard v1", "discard v2"])
  with_mill(() => {
    _ = trials("edit live", many_orders(6000)) + trials("open week")
    for n in 0..3 {
      _ = trials("open v{n} --on week") + trials("edit v{n} {put_off}")
    }

    for command in closing { _ = trials(command) }
    expect trials("list") == "" and stored_bytes() <= bytes_if_new()
  })
}

// Ways in which a scenario, or the snapshot that it keeps, can come to take room.
table Bulk    | arguments: Text {
  open        | "open v2"
  stack       | "open v1 --on v0"
  update      | "edit v0 {put_off}"
  update_top  | "edit v1 {put_off}"
  update_live | "edit live {put_off}"
  delete      | "edit v0 'delete o in order where o.id > 9'"
  long_text   | "edit v2 'put note[1] \{ text: \"{"x".repeat(30000)}\" }'"
  long_live   | "edit live 'put note[2] \{ text: \"{"x".repeat(30000)}\" }'"
  delete_text | "edit v0 'delete n in note'"
  long_steps  | "edit v0 {"'assume true' ".repeat(1000)}"
  refresh     | "refresh"
}

table Closing | arguments: Text {
  promote     | "promote"
  discard     | "discard --recursive"
}

test "however scenarios grew and were closed, a store is about the size of a new one" (
  history: [Bulk; 6],
  closings: [Closing; 3],
) with scenarios {
  with_frequent_checkpoints(() => {
    _ = trials("init") + trials("edit live", many_orders(300)) + trials("open v0")
    for command in history {
      expect run_command("mill {command.arguments}").exit_code <= 1
    }

    for n, closing in closings {
      expect run_command("mill {closing.arguments} v{n}").exit_code <= 1
    }

    expect trials("list") == "" and stored_bytes() <= bytes_if_new() * 5 / 4
  })
}

test "the space also comes back when open scenarios shrink" with scenarios {
  shrinking = each(
    "edit rush 'delete o in order where o.id > 0'",
    "edit rush --instead-of 1 'assume true'",
    "drop rush 1",
    "restack rush live",
  )
  with_frequent_checkpoints(() => {
    _ = trials("init") + trials("edit live", many_orders(300))
    _ = trials("open beneath") + trials("edit beneath {put_off}") + trials("open rush --on beneath")
    _ = trials("edit rush {put_off}")

    // These change every order, but only while it has been put off twice.
    for n in 0..20 {
      _ = trials("open v{n} --on rush")
      _ = trials("edit v{n} 'update o in order where o.due == 3 \{ loom: {n} }'")
    }

    before = stored_bytes()
    _ = trials(shrinking)
    expect stored_bytes() < before / 4
  })
}

test "closing a small scenario doesn't rewrite a large store" with scenarios {
  command = each("discard rush", "promote rush")
  with_mill(() => {
    _ = trials("edit live", many_orders(6000)) + trials("open rush")
    _ = trials("edit rush 'delete order[1]'") + trials(command)
    expect log_files().any(file => file.contains("delete order[1]"))
  })
}
