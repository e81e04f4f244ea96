// Runs steps in order on a base. Edits, refreshes and promotions all go through `run`.
import ./evaluate { Problem, Scope }
import ./records { Patch, Record, View }
import ./syntax { Assignment, Command, Step, Target }
import ./values { Field, Row }

// What some steps did to their base. `flags` has an item for each step, which says why it failed.
pub data Outcome { changes: Patch, flags: List<Text?> }

pub fn Outcome.empty() -> Outcome { Outcome { changes: Patch.new(), flags: [] } }

pub fn Outcome.flagged(self) -> Size { @flags.count(flag => flag is not none) }

// A step that fails is flagged and changes nothing, and the rest still run, so that a planner sees
// every failure at once.
pub fn run(steps: [Step], base: View) -> Outcome {
  var outcome = Outcome.empty(), patch = copy base.patch
  for step in steps {
    match attempt(step.command, View { live: base.live, patch }) {
      :done(changes) => {
        patch.merge(changes)
        outcome.changes.merge(changes)
        outcome.flags.push(none)
      }
      :failed(reason) => outcome.flags.push(reason)
    }
  }

  outcome
}

type Attempt = done(Patch) | failed(reason: Text)

fn attempt(command: Command, view: View) -> Attempt {
  Attempt.done(changes_of(command, Scope { view })) catch problem { :failed("{problem}") }
}

// A command reads only the records as they were before it, and never its own changes.
fn changes_of(command: Command, scope: Scope) -> Patch {
  var changes = Patch.new()
  match command {
    :insert(address, fields) => {
      key = scope.key(address)
      if scope.view.get(key) is not none { fail Problem.already_exists(key) }
      changes.put(key, :written(assigned(Row.empty(), fields, scope)))
    }
    :put(address, fields) => {
      changes.put(scope.key(address), :written(assigned(Row.empty(), fields, scope)))
    }
    :update(target, fields) => each_target(target, scope, (record, inner) => {
      changes.put(record.key, :written(assigned(record.row, fields, inner)))
    })
    :delete(target) => each_target(target, scope, (record, _) => changes.put(record.key, :deleted))
    :assume(assumption) => scope.check(assumption)
  }

  changes
}

fn each_target(target: Target, scope: Scope, visit: fn(Record, Scope) fails Problem) {
  match target {
    :one(address) => {
      key = scope.key(address)
      record = Record { key, row: scope.view.get(key) else fail Problem.no_record(key) }
      visit(record, Scope { view: scope.view, variables: [record] })
    }
    :selected(selection) => scope.each_selected(selection, (record, inner) => {
      visit(record, inner)
      true
    })
  }
}

fn assigned(row: Row, fields: [Assignment], scope: Scope) -> Row {
  row.with_fields(fields.map(each => Field { name: each.field, value: scope.value(each.value) }))
}
