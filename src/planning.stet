// What a user can do to a database. Each action only reads it, and returns the commit that would
// carry it out, so one that's refused has changed nothing.
import ./database { Commit, Database, Name, Scenario }
import ./records { Patch }
import ./steps { Outcome }
import ./syntax { Step }

// Commands take this in place of a scenario's name, to mean the live records.
pub const live_name = "live"

pub type Refusal =
  | bad_name(Text)
  | name_taken(Name)
  | no_scenario(Name)
  | step_failed(step: Text, reason: Text)

pub Refusal is Shown {
  fn text(self) -> Text {
    match self {
      :bad_name(name) => "\"{name}\" isn't a name of letters, digits, '_', '-' and '.'"
      :name_taken(name) => "the name {name} is taken"
      :no_scenario(name) => "there's no open scenario {name}"
      :step_failed(step, reason) => "{step}: {reason}"
    }
  }
}

pub fn find(database: Database, name: Str) -> read Scenario {
  database.scenarios.get(name) else fail Refusal.no_scenario(name)
}

// Returns the patch that shows a scenario's records, or the live ones.
pub fn patch_named(database: Database, name: Str) -> Patch {
  if name == live_name { return Patch.new() }
  _ = find(database, name)
  database.patch_of(name)
}

// Here an assumption is a precondition: if it fails, so does the whole edit.
pub fn edit_live(database: Database, added: [Step]) -> Commit {
  outcome = steps.run(added, database.view(Patch.new()))
  for at, flag in outcome.flags {
    if flag is some(reason) { fail Refusal.step_failed(added[at].text, reason) }
  }

  Commit { records: outcome.changes }
}

const name_bytes = ascii_set_where(c => c is 'a'..='z' | 'A'..='Z' | '0'..='9' | '_' | '-' | '.')

// A name has to be safe as a column of output and as an argument.
fn is_name(name: Str) -> Bool {
  not name.is_empty() and not name.starts_with("-") and name.bytes.all(c => name_bytes.has(c))
}

pub fn open(database: Database, name: Str) -> Commit {
  if not is_name(name) { fail Refusal.bad_name(name) }
  if name == live_name or database.scenarios.has(name) { fail Refusal.name_taken(name) }
  saving(name, Scenario { base: :snapshot(Patch.new()), steps: [], outcome: Outcome.empty() })
}

// Adds steps at a scenario's end. The earlier ones don't have to run again.
pub fn append(database: Database, name: Str, added: [Step]) -> Commit {
  var scenario = copy find(database, name)
  outcome = steps.run(added, database.view(database.patch_of(name)))
  check_commands_ran(added, outcome.flags)

  scenario.steps.extend(added)
  scenario.outcome.flags.extend(outcome.flags)
  scenario.outcome.changes.merge(outcome.changes)
  saving(name, scenario)
}

// A new command that can't run is a mistake. A new assumption may be one that's yet to come true.
fn check_commands_ran(added: [Step], flags: [Text?]) {
  for at, step in added {
    if flags[at] is some(reason) and step.command is not :assume(_) {
      fail Refusal.step_failed(step.text, reason)
    }
  }
}

pub fn discard(database: Database, name: Str) -> Commit {
  _ = find(database, name)
  saving(name, none)
}

fn saving(name: Str, take scenario: Scenario?) -> Commit {
  var commit = Commit {}
  commit.scenarios[name] = scenario
  commit
}
