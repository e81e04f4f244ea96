// Runs steps in order on a base. Edits, refreshes and promotions all go through `run`.
import ./evaluate { Problem, Scope }
import ./records { Patch, Record, Records, View }
import ./syntax { Assignment, Command, Step, Target }
import ./values { Field, Key, Row }

// What some steps did to their base. `flags` has an item for each step, which says why it failed.
pub data Outcome { changes: Patch, flags: List<Text?> }

pub fn Outcome.empty() -> Outcome { Outcome { changes: Patch.new(), flags: [] } }

pub fn Outcome.flagged(self) -> Size { @flags.count(flag => flag is not none) }

// Says that `outcome` is what comes of running these steps one after another, starting on `base`.
pub spec fn is_run(steps: [Step], live: Records, base: Patch, outcome: Outcome) -> Bool {
  opaque
  any history: History { is_run_through(steps, live, base, outcome, history) }
}

spec data History { states: List<Patch> }

spec fn is_run_through(
  steps: [Step],
  live: Records,
  base: Patch,
  outcome: Outcome,
  history: History,
) -> Bool {
  is_history(steps, live, history.states, outcome.flags)
    and identical(history.states[0], base)
    and leads_to(live, base, outcome.changes, history.states[steps.size])
}

// `states` has the records before each step, and after the last.
spec fn is_history(steps: [Step], live: Records, states: [Patch], flags: [Text?]) -> Bool {
  states.size == steps.size + 1 and flags.size == steps.size and every at in 0..steps.size {
    is_step(steps[at], live, states[at], flags[at], states[at + 1])
  }
}

spec fn is_step(step: Step, live: Records, before: Patch, flag: Text?, after: Patch) -> Bool {
  opaque
  match attempt(step.command, View { live, patch: before }) {
    :done(changes) => flag is none and leads_to(live, before, changes, after)
    :failed(reason) => flag == reason and identical(after, before)
  }
}

// Says that `after` shows the records of `before`, with `changes` made to them.
pub spec fn leads_to(live: Records, before: Patch, changes: Patch, after: Patch) -> Bool {
  every key: Key {
    after.over(key, live.get(key)) == changes.over(key, before.over(key, live.get(key)))
  }
}

// A step that fails is flagged and changes nothing, and the rest still run, so that a planner sees
// every failure at once.
pub fn run(steps: [Step], base: View) -> Outcome {
  claim result.flags.size == steps.size
  claim is_run(steps, base.live, base.patch, result)

  var outcome = Outcome.empty(), patch = copy base.patch
  spec var states: List<Patch> = [patch]
  for at, step in steps {
    invariant is_history(steps[..at], base.live, states, outcome.flags)
    invariant identical(states[0], base.patch) and identical(states[at], patch)
    invariant leads_to(base.live, base.patch, outcome.changes, patch)

    match attempt(step.command, View { live: base.live, patch }) {
      :done(changes) => {
        patch.merge(changes)
        outcome.changes.merge(changes)
        outcome.flags.push(none)
      }
      :failed(reason) => outcome.flags.push(reason)
    }

    prove is_step(step, base.live, states[at], outcome.flags[at], patch)

    spec states = states + [patch]
  }

  prove is_run_through(steps, base.live, base.patch, outcome, History { states })
  outcome
}

type Attempt = done(Patch) | failed(reason: Text)

fn attempt(command: Command, view: View) -> Attempt {
  // An assumption passes just when its value is `true`, and changes nothing.
  claim if command is :assume(assumption) {
    (result is :done(_)) == (Scope { view }.value(assumption) returns :truth(true))
  }

  claim if command is :assume(_) and result is :done(changes) { changes.is_empty() }

  Attempt.done(changes_of(command, Scope { view })) catch problem { :failed("{problem}") }
}

// A command reads only the records as they were before it, and never its own changes.
fn changes_of(command: Command, scope: Scope) -> Patch {
  var changes = Patch.new()
  match command {
    :insert(address, fields) => {
      key = scope.key(address)
      if scope.view.get(key) is not none { fail Problem.already_exists(key) }
      changes.put(key, :written(assigned(Row.empty(), fields, scope)))
    }
    :put(address, fields) => {
      changes.put(scope.key(address), :written(assigned(Row.empty(), fields, scope)))
    }
    :update(target, fields) => each_target(target, scope, (record, inner) => {
      changes.put(record.key, :written(assigned(record.row, fields, inner)))
    })
    :delete(target) => each_target(target, scope, (record, _) => changes.put(record.key, :deleted))
    :assume(assumption) => scope.check(assumption)
  }

  changes
}

fn each_target(target: Target, scope: Scope, visit: fn(Record, Scope) fails Problem) {
  match target {
    :one(address) => {
      key = scope.key(address)
      record = Record { key, row: scope.view.get(key) else fail Problem.no_record(key) }
      visit(record, Scope { view: scope.view, variables: [record] })
    }
    :selected(selection) => {
      var inner = copy scope
      for record in scope.view.scan(selection.table_name) {
        invariant inner.is_inside(scope)

        inner.bind(scope, record)
        if inner.truth(selection.filter) { visit(record, inner) }
      }
    }
  }
}

fn assigned(row: Row, fields: [Assignment], scope: Scope) -> Row {
  row.with_fields(fields.map(each => Field { name: each.field, value: scope.value(each.value) }))
}
