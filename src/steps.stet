// Runs steps in order on a base. Edits, refreshes and promotions all go through `run`.
import ./evaluate { Problem, Scope }
import ./meaning { played }
import ./records { Change, Patch, Record, View }
import ./syntax { Assignment, Command, Step, Target }
import ./values { Field, Key, Row }

// What some steps did to their base. `flags` has an item for each step, which says why it failed.
pub data Outcome { changes: Patch, flags: List<Text?> }

pub fn Outcome.empty() -> Outcome { Outcome { changes: Patch.new(), flags: [] } }

pub fn Outcome.flagged(self) -> Size { @flags.count(flag => flag is not none) }

// Says that `outcome` is what comes of running these steps one after another, starting on `base`.
pub spec fn is_run(steps: [Step], base: [Record], outcome: Outcome) -> Bool {
  outcome.flags == played(steps, base).flags
    and outcome.changes.applied_to(base) == played(steps, base).records
}

// A step that fails is flagged and changes nothing, and the rest still run, so that a planner sees
// every failure at once.
pub fn run(steps: [Step], base: View) -> Outcome {
  claim result.flags.size == steps.size
  claim is_run(steps, base.records(), result)

  var outcome = Outcome.empty(), patch = copy base.patch
  for at, step in steps {
    invariant is_run(steps[..at], base.records(), outcome)
    invariant View { live: base.live, patch }.records()
      == played(steps[..at], base.records()).records

    match attempt(step.command, View { live: base.live, patch }) {
      :done(changes) => {
        spec shown = patch
        patch.merge(changes)
        outcome.changes.merge(changes)
        proof records.merges(shown, changes, patch, base.live.listed())
        outcome.flags.push(none)
      }
      :failed(reason) => outcome.flags.push(reason)
    }
  }

  outcome
}

type Attempt = done(Patch) | failed(reason: Text)

fn attempt(command: Command, view: View) -> Attempt {
  spec meant = meaning.performed(command, view.records())
  claim if result is :done(changes) { changes.applied_to(view.records()) == meant }
  claim if result is :failed(reason) { meant fails problem and reason == describe(problem) }

  // An assumption passes just when its value is `true`, and changes nothing.
  claim if command is :assume(assumption) {
    (result is :done(_)) == (Scope { view }.context().value(assumption) returns :truth(true))
  }

  claim if command is :assume(_) and result is :done(changes) { changes.is_empty() }

  Attempt.done(changes_of(command, Scope { view })) catch problem { :failed(describe(problem)) }
}

pub fn describe(problem: Problem) -> Text { "{problem}" }

// A command reads only the records as they were before it, and never its own changes.
fn changes_of(command: Command, scope: Scope) -> Patch {
  proved require scope.variables.size == 0
  spec meant = meaning.performed(command, scope.view.records())
  claim if succeeds { result.applied_to(scope.view.records()) == meant }
  claim if fails problem { meant fails problem }

  var changes = Patch.new()
  match command {
    :insert(address, fields) => {
      key = scope.key(address)
      if scope.view.get(key) is not none { fail Problem.already_exists(key) }
      put(edit changes, key, :written(assigned(Row.empty(), fields, scope)), scope.view)
    }
    :put(address, fields) => {
      put(
        edit changes,
        scope.key(address),
        :written(assigned(Row.empty(), fields, scope)),
        scope.view,
      )
    }
    :update(target, fields) => return update_or_delete(target, fields, scope)
    :delete(target) => return update_or_delete(target, none, scope)
    :assume(assumption) => scope.check(assumption)
  }

  changes
}

// Sets these fields in each record that's targeted. If there's no list of them, it deletes each.
fn update_or_delete(target: Target, fields: read List<Assignment>?, scope: Scope) -> Patch {
  spec context = scope.context()
  spec meant = context.edited(target, fields)
  claim if succeeds { result.applied_to(context.records) == meant }
  claim if fails problem { meant fails problem }

  var changes = Patch.new(), inner = copy scope
  match target {
    :one(address) => {
      key = scope.key(address)
      record = Record { key, row: scope.view.get(key) else fail Problem.no_record(key) }
      inner.bind(scope, record)
      put(edit changes, key, update_or_delete_row(record.row, fields, inner), scope.view)
    }
    :selected(selection) => for record in scope.view.scan(selection.table_name) {
      spec so_far = changes.applied_to(context.records)
      spec rest = context.edited_each(_rest.remaining(), selection.filter, fields, so_far)

      invariant if rest returns answer { meant returns answer }
      invariant if rest fails problem { meant fails problem }

      inner.bind(scope, record)
      if inner.truth(selection.filter) {
        put(edit changes, record.key, update_or_delete_row(record.row, fields, inner), scope.view)
      }
    }
  }

  changes
}

// The view is only for the claim.
fn put(edit changes: Patch, take key: Key, take change: Change, _view: View) {
  spec before = (old changes).applied_to(_view.records())
  claim changes.applied_to(_view.records()) == records.with_change(before, key, change) by {
    records.same_rows(changes.applied_to(_view.records()), records.with_change(before, key, change))
  }

  changes.put(key, change)
}

fn update_or_delete_row(row: Row, fields: read List<Assignment>?, scope: Scope) -> Change {
  if fields is some(list) { :written(assigned(row, list, scope)) } else { :deleted }
}

fn assigned(row: Row, fields: [Assignment], scope: Scope) -> Row {
  spec meant = scope.context().assigned(row, fields, [])
  claim if succeeds { result == meant }
  claim if fails problem { meant fails problem }

  var changed = List<Field>()
  for at, each in fields {
    spec rest = scope.context().assigned(row, fields[at..], changed)

    invariant if rest returns answer { meant returns answer }
    invariant if rest fails problem { meant fails problem }

    changed.push(Field { name: each.field, value: scope.value(each.value) })
  }

  row.with_fields(changed)
}
