// What the commands print. Tables have a line for each row, and tabs between their columns.
import printf
import ./database { Commit, Database, Name, Scenario }
import ./planning { FlaggedStep }
import ./records { View }
import ./syntax { Expression, Step }

// Prints each record as the command that would write it, so that `edit` can read it back.
pub fn records(view: View, table_name: Text?) -> Text {
  scan = if table_name is some(name) { view.scan(name) } else { view.scan_all() }
  var lines = ""
  for record in copy scan { lines.add("put {record.key} {record.row}\n") }
  lines
}

// Prints each record that differs, as it is before and then after.
pub fn differences(before: View, after: View) -> Text {
  proved require identical(before.live, after.live)

  var lines = ""
  for key in before.differences(after) {
    if before.get(key) is some(row) { lines.add("- {key} {row}\n") }
    if after.get(key) is some(row) { lines.add("+ {key} {row}\n") }
  }

  lines
}

// Prints a row for each name. A value is only as good as the scenario that it comes from, so the
// row also counts the flags in it and beneath it, and says how stale its snapshot is.
pub fn comparison(database: Database, expression: Expression, names: [Name]) -> Text {
  var lines = ""
  for name in names {
    value = planning.value_in(database, name, expression)
    var flagged = 0, behind = 0
    if name != planning.live_name {
      flagged = database.lineage(name).sum(member => database.scenarios[member].outcome.flagged())
      behind = database.behind(name)
    }

    lines.add("{name}\t{value}\tflagged={flagged}\tbehind={behind}\n")
  }

  lines
}

pub fn scenarios(database: Database) -> Text {
  var lines = ""
  for name in database.scenarios.keys().sorted() {
    scenario = database.scenarios[name]
    parent = if scenario.base is :parent(on) { on[..] } else { planning.live_name }
    lines.add(row([
      name,
      "on={parent}",
      "steps={scenario.steps.size}",
      "flagged={scenario.outcome.flagged()}",
      "behind={database.behind(name)}",
    ]))
  }

  lines
}

pub fn steps(name: Str, scenario: Scenario) -> Text {
  var lines = ""
  for at, step in scenario.steps {
    lines.add(step_row(name, at, step, scenario.outcome.flags[at]))
  }

  lines
}

// Prints the flagged steps of the scenarios that a commit saves.
pub fn flags(commit: Commit) -> Text {
  var lines = ""
  for name, changed in commit.scenarios {
    scenario = changed else continue
    for at, flag in scenario.outcome.flags {
      if flag is not none { lines.add(step_row(name, at, scenario.steps[at], flag)) }
    }
  }

  lines
}

pub fn obstacles(flagged: [FlaggedStep]) -> Text {
  flagged.map(each => step_row(each.scenario, each.at, each.step, each.reason)).join("")
}

pub fn promoted(names: [Name]) -> Text { names.map(name => "promoted {name}\n").join("") }

fn step_row(name: Str, at: Size, step: Step, flag: Text?) -> Text {
  row([name, "{at + 1}", step.text, if flag is some(reason) { "FLAGGED: {reason}" } else { "ok" }])
}

fn row(cells: [Text]) -> Text {
  cells.map(cell => printf.replace_control_chars(cell.replace("\t", " "))).join("\t") + "\n"
}
