// What the commands print. Tables have a line for each row, and tabs between their columns.
import ./breaches { Breach }
import ./database { Commit, Database, Name, Scenario }
import ./planning/lookups
import ./planning/queries
import ./planning/refusals { FlaggedStep }
import ./records { View }
import ./syntax { Expression, Step }

// Prints each record as the command that would write it, so that `edit` can read it back.
pub fn records(view: View, table_name: Text?) -> Text {
  scan = if table_name is some(name) { view.scan(name) } else { view.scan_all() }
  var lines = ""
  for record in copy scan { lines.add("put {record.key} {record.row}\n") }
  lines
}

// Prints each record that differs, as it is before and then after.
pub fn differences(before: View, after: View) -> Text {
  proved require identical(before.live, after.live)

  var lines = ""
  for key in before.differences(after) {
    if before.get(key) is some(row) { lines.add("- {key} {row}\n") }
    if after.get(key) is some(row) { lines.add("+ {key} {row}\n") }
  }

  lines
}

// Prints a row for each name. A value is only as good as the scenario that it comes from, so the
// row also counts the flags in it and beneath it, says how stale its snapshot is, and
// counts its breaches if the mill has rules.
pub fn comparison(database: Database, expression: Expression, names: [Name]) -> Text {
  var lines = ""
  for name in names {
    value = queries.value_in(database, name, expression)
    var flagged = 0, behind = 0
    if name != lookups.live_name {
      flagged = database.lineage(name).sum(member => database.scenarios[member].outcome.flagged())
      behind = database.behind(name)
    }

    lines.add("{name}\t{value}\tflagged={flagged}\tbehind={behind}")
    if not database.rules.is_empty() {
      lines.add("\tbroken={queries.breaches_in(database, name).size}")
    }

    lines.add("\n")
  }

  lines
}

pub fn scenarios(database: Database) -> Text {
  var lines = ""
  for name in database.scenarios.keys().sorted() {
    scenario = database.scenarios[name]
    parent = if scenario.base is :parent(on) { on[..] } else { lookups.live_name }
    lines.add(row([
      name,
      "on={parent}",
      "steps={scenario.steps.size}",
      "flagged={scenario.outcome.flagged()}",
      "behind={database.behind(name)}",
    ]))
  }

  lines
}

pub fn mill_rules(database: Database) -> Text {
  database.rules.keys().sorted().map(name => row([name, database.rules[name].text])).join("")
}

pub fn steps(name: Str, scenario: Scenario) -> Text {
  var lines = ""
  for at, step in scenario.steps {
    lines.add(step_row(name, at, step, scenario.outcome.flags[at]))
  }

  lines
}

// Prints the flagged steps of the scenarios that a commit saves.
pub fn flags(commit: Commit) -> Text {
  var lines = ""
  for name, changed in commit.scenarios {
    scenario = changed else continue
    for at, flag in scenario.outcome.flags {
      if flag is not none { lines.add(step_row(name, at, scenario.steps[at], flag)) }
    }
  }

  lines
}

pub fn obstacles(flagged: [FlaggedStep]) -> Text {
  flagged.map(each => step_row(each.scenario, each.at, each.step, each.reason)).join("")
}

pub fn broken(view_name: Str, found: [Breach]) -> Text {
  var lines = ""
  for breach in found {
    lines.add(row([view_name, breach.rule, "{breach.key}", "BROKEN: {breach.fault.problem()}"]))
  }

  lines
}

pub fn empty_for_edit(view_name: Str, tables: [Text]) -> List<Text> {
  tables.map(table_name => "the table {table_name} has no record in {view_name}")
}

pub fn empty_for_rule(tables: [Text]) -> List<Text> {
  tables.map(table_name => "the table {table_name} has no live record")
}

// Gives a warning for each rule that has breaches with no miss. They come in order of rule.
pub fn unmeasured(found: [Breach]) -> List<Text> {
  found.chunks_by(breach => breach.rule[..]).map(alike => {
    first = alike[0]
    (noun, them) = if alike.size == 1 { ("breach", "it") } else { ("breaches", "them") }
    "the rule {first.rule} has {alike.size} {noun} with no miss, and the plan may have made "
      + "{them} worse. The first is {first.key}: {first.fault.problem()}"
  })
}

pub fn promoted(names: [Name]) -> Text { names.map(name => "promoted {name}\n").join("") }

fn step_row(name: Str, at: Size, step: Step, flag: Text?) -> Text {
  row([name, "{at + 1}", step.text, if flag is some(reason) { "FLAGGED: {reason}" } else { "ok" }])
}

fn row(cells: [Text]) -> Text { cells.map(cell => as_cell(cell)).join("\t") + "\n" }

// A quoted text has no raw character below a space, so this only alters a step's blanks and
// comment.
fn as_cell(text: Str) -> Text {
  var cell = ""
  for c in text.chars {
    cell.push_char(if c == '\t' { ' ' } else if c < ' ' { '\u{fffd}' } else { c })
  }

  cell
}

// Escapes the controls, direction marks and line separators that JSON's quoting lets through. They
// can only be in a quoted text, where the escape means the same, or in a comment. It's done to the
// finished output, since steps and flags are saved with theirs raw.
pub fn escaped(take output: Text) -> Text {
  var safe = "", copied = 0, at = output.bytes.skip(0, plain_bytes)
  while output.bytes.decode_char(at) is some((c, size)) {
    if needs_escape(c) {
      safe.add("{output[copied..at]}\\u{Int(c).hex(4)}")
      copied = at + size
    }

    at = output.bytes.skip(at + size, plain_bytes)
  }

  if copied == 0 { output } else { safe + output[copied..] }
}

const plain_bytes = ascii_set_where(byte => not needs_escape(Char(byte)))

fn needs_escape(c: Char) -> Bool {
  c is '\u{7f}'..='\u{9f}' | '\u{61c}' | '\u{200e}' | '\u{200f}'
    or c is '\u{2028}'..='\u{202e}' | '\u{2066}'..='\u{2069}'
}
