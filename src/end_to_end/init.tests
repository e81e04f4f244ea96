// What counts as a store: one that's new, missing, emptied or damaged.
import server/scenarios { CommandResult, read_file, run_command, write_file }
import ../main { log_files, orders, trials, with_empty_disk, with_mill }

test "only init makes a store, and it keeps one that's there" with scenarios {
  with_mill(() => {
    expect run_command("mil edit live 'assume true'")
      == CommandResult { exit_code: 3, stderr: "trials: there's no store at mil\n" }
    _ = trials("init")
    expect trials("show live") == orders
  })
}

const no_store = CommandResult { exit_code: 3, stderr: "trials: there's no store at mill\n" }

test "a store whose files are empty isn't taken for a new one" with scenarios {
  with_empty_disk(() => {
    for n in [0, 1] { write_file("mill/trials.{n}", "") }
    expect run_command("mill show live") == no_store
    expect run_command("mill edit live", input: orders) == no_store
    expect log_files() == [[], []]

    _ = trials("init") + trials("edit live", orders)
    expect trials("show live") == orders
  })
}

const all_but_init: List<Text> = [
  "open rush",
  "edit live 'put a[1] \{}'",
  "edit live",
  "edit rush --instead-of 1 'assume true'",
  "drop rush 1",
  "refresh",
  "refresh rush",
  "restack rush live",
  "promote rush",
  "promote rush --dry-run",
  "discard rush",
  "list",
  "steps rush",
  "show live",
  "get live 1",
  "compare 1",
  "diff rush",
  "diff live live",
  "rule small 'o in order: true'",
  "unrule small",
  "rules",
  "check live",
]

test "only init turns a folder with no log in it into a store" with scenarios {
  first: Text? = each(none, some(""))
  second: Text? = each(none, some(""))
  torn: Text? = each(none, some("a part of a command"))
  files = [("mill/trials.0", first), ("mill/trials.1", second), ("mill/trials.torn", torn)]
  with_empty_disk(() => {
    for (path, contents) in files {
      if contents is some(text) { write_file(path, text) }
    }

    for command in all_but_init {
      expect run_command("mill {command}") == no_store
      for (path, contents) in files { expect read_file(path) == contents }
    }

    expect run_command("mill init").exit_code == 0
    expect trials("show live") + trials("list") == ""
  })
}

test "a store with a byte left in either file is damaged, and isn't made anew" with scenarios {
  (first, second) = each(("x", ""), ("", "x"))
  with_empty_disk(() => {
    write_file("mill/trials.0", first)
    write_file("mill/trials.1", second)
    for command in ["show live", "init"] {
      ran = run_command("mill {command}")
      expect ran.exit_code == 3 and ran.stderr.contains("damaged")
      expect read_file("mill/trials.0") == first and read_file("mill/trials.1") == second
    }
  })
}

test "a damaged store is refused, and left as it is" with scenarios {
  with_mill(() => {
    _ = trials("open rush")
    var files = log_files()
    at = files[0].find_bytes("loom") else panic("the orders are in the first file")
    files[0][at] ^= 1
    write_file("mill/trials.0", files[0])
    for command in ["show live", "edit live 'put a[1] \{}'", "init"] {
      ran = run_command("mill {command}")
      expect ran.exit_code == 3 and ran.stdout == "" and ran.stderr.contains("damaged")
    }

    expect log_files() == files
  })
}
