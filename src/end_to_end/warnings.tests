// The warnings of empty tables, and of breaches that have no miss.
import server/scenarios { CommandResult, run_command }
import ../main { capacity, expect_error, no_miss, trials, with_empty_disk, with_mill }
import ../model { Law, Line, Mill }

test "rule warns of each table with no live record, and is saved all the same" with scenarios {
  with_mill(() => {
    _ = trials("edit live 'put gone[1] \{}'") + trials("edit live 'delete gone[1]'")
    _ = trials("open rush") + trials("edit rush 'put loom[1] \{}'")
    rule = "l in loom: count(o in orde) + count(o in order) + gone[1].n + loom[1].n > 0"
    expect run_command("mill rule load '{rule}'") == CommandResult {
      exit_code: 0,
      stderr: ["loom", "orde", "gone"]
        .map(name => "trials: warning: the table {name} has no live record\n")
        .join(""),
    }

    expect trials("rules") == "load\t{rule}\n" and trials("check live") == ""
  })
}

fn no_record(view: Str, tables: [Text]) -> Text {
  tables.map(name => "trials: warning: the table {name} has no record in {view}\n").join("")
}

test "an edit warns of a misspelled table, and takes its steps all the same" with scenarios {
  with_mill(() => {
    _ = trials("open p")
    step = "assume all(o in orders: o.meters < 5)"
    for view in ["p", "live"] {
      expect run_command("mill edit {view} 'put order[3] \{}' '{step}'")
        == CommandResult { stderr: no_record(view, ["orders"]) }
      expect trials("get {view} 'count(o in order)'") == "3\n"
    }

    // Only the steps that an edit is given count, and only if it succeeds.
    expect trials("edit p --before 1 'assume true'") + trials("drop p 1") + trials("refresh") == ""
    expect trials("steps p").lines()[1] == "p\t2\t{step}\tok"
    expect_error("edit p 'delete orders[1]'", 1, "delete orders[1]: there's no orders[1]")
  })
}

type Table = a | b | c

// Each of these can run whatever the tables hold, and between them they name one in each place.
type Mention =
  | fill(Table, counted: Table)
  | fill_at(Table, counted: Table)
  | empty(Table, unless: Table)
  | touch(Table, counted: Table)
  | pass_through(Table, counted: Table)
  | assume(Table, nested: Table)

fn Mention.written(self) -> Text {
  match self {
    :fill(x, y) => "put {x}[0] \{ n: count(r in {y}), note: \"z[1]\" } # z[2]"
    :fill_at(x, y) => "put {x}[count(r in {y})] \{}"
    :empty(x, y) => "delete r in {x} where true or exists({y}[0])"
    :touch(x, y) => "update r in {x} \{ n: count(s in {y}) }"
    :pass_through(x, y) => "insert {x}[-1] \{}\ndelete {x}[-1 + 0 * count(r in {y})]"
    :assume(x, y) => "assume all(r in {x}: true or {y}[r.id].n > 0)"
  }
}

fn Mention.tables(self) -> List<Text> {
  match self {
    :fill(x, y) | :fill_at(x, y) | :empty(x, y) => ["{x}", "{y}"]
    :touch(x, y) | :pass_through(x, y) | :assume(x, y) => ["{x}", "{y}"]
  }
}

fn script_of(mentions: [Mention]) -> Text { mentions.map(each => each.written()).join("\n") }

table Edit   | view: Text | options: Text {
  live       | "live"     | ""
  bottom     | "rush"     | ""
  top        | "night"    | ""
  before     | "night"    | "--before 1"
  instead_of | "night"    | "--instead-of 1"
}

test "an edit warns of just the tables that it names, and that show has nothing of before or after" (
  history: [Mention; 4],
  given: [Mention; 2],
  kind: Edit,
) with scenarios {
  with_mill(() => {
    // The snapshot is behind, and each level of the stack has changes of its own.
    for (command, mentions) in [
      ("edit live", history[..1]),
      ("open rush", []),
      ("open night --on rush", []),
      ("edit live", history[1..2]),
      ("edit rush", history[2..3]),
      ("edit night", history[3..]),
    ] {
      expect run_command("mill {command}", input: script_of(mentions)).exit_code == 0
    }

    _ = trials("edit night --before 1 'assume true'")
    before = trials("show {kind.view}")
    ran = run_command("mill edit {kind.view} {kind.options}", input: script_of(given))
    shown = before + trials("show {kind.view}")
    named = Set.of(given.flat_map(mention => mention.tables())).keys()
    empty = named.filter(name => not shown.contains("put {name}["))
    expect ran == CommandResult { stderr: no_record(kind.view, empty) }
  })
}

test "a promotion warns that one order with no loom has turned off the capacity rule"
    with scenarios {
  with_mill(() => {
    _ = trials(`edit live 'put loom["A"] { capacity: 10 }' 'put order[9] { meters: 5 }'`)
    _ = trials("rule capacity {capacity}") + trials("open p")
    _ = trials(`edit p 'insert order[3] { loom: "A", meters: 9000 }'`)
    added = "order[3] \{ loom: \"A\", meters: 9000 }\n"
    stderr = no_miss("capacity", 1, `loom["A"]: order[9] has no field loom`)
    expect run_command("mill promote p --dry-run") == CommandResult { stdout: "+ {added}", stderr }
    expect run_command("mill promote p") == CommandResult { stdout: "promoted p\n", stderr }
    expect trials("show live").contains("put {added}")
  })
}

test "a promotion warns that a late order may have been put off further" with scenarios {
  with_mill(() => {
    _ = trials(`edit live 'update order[2] { due: "2027-02-01" }' 'put order[3] { due: 1 }'`)
    _ = trials(`rule due 'o in order where o.id > 1: o.due <= "2027-01-31"'`) + trials("open p")
    _ = trials(`edit p 'update order[2] { due: "2029-01-01" }'`)
    expect run_command("mill promote p") == CommandResult {
      stdout: "promoted p\n",
      stderr: no_miss("due", 2, `order[2]: "2029-01-01" <= "2027-01-31" is false`),
    }
  })
}

// Runs a scene on a store that has the records of a new `Mill`.
fn with_model_mill(scene: fn()) {
  with_empty_disk(() => {
    _ = trials("init") + trials(`edit live 'put t[0] { n: 1 }' 'put t[1] { n: 2 }'`)
    scene()
  })
}

// Builds the warnings from the model's breaches. Only their reasons come from `check`.
fn warnings_of(mill: Mill) -> Text {
  var warnings = ""
  for rule in mill.laws.keys().sorted() {
    found =
      mill.unmeasured().filter_map(breach => breach.strip_prefix("{rule} ").map(key => copy key))
    key = found.first() else continue
    reason = trials("check live").cut_text("\t{rule}\t{key}\tBROKEN: ").1 else panic("it's listed")
    warnings.add(no_miss(rule, found.size, "{key}: {reason.cut('\n').0}"))
  }

  warnings
}

test "each breach that a promotion lets through has a miss, or is warned of" (
  laws: [Law; 3],
  plan: [Line; 2],
) with scenarios {
  count = each(1, 3)
  with_model_mill(() => {
    var mill = Mill {}
    for at, law in laws[..count] {  // They're saved in the reverse order of their names.
      mill.laws["r{9 - at}"] = law
      _ = trials("rule r{9 - at} '{law.source()}'")
    }

    _ = mill.open("p", none)
    _ = trials("open p")
    for line in plan {
      if mill.splice("p", mill.plans["p"].lines.size, 0, [line]) {
        expect run_command("mill edit p '{line.source()}'").exit_code == 0
      }
    }

    tried = run_command("mill promote p --dry-run")
    done = run_command("mill promote p")
    expect (tried.exit_code, tried.stderr) == (done.exit_code, done.stderr)
    if mill.promote("p") {
      expect done == CommandResult { stdout: "promoted p\n", stderr: warnings_of(mill) }
    } else {
      expect done.exit_code == 1 and not done.stderr.contains("warning")
    }
  })
}
