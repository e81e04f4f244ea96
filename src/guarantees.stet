// The terms in which the planning module's claims are stated. None of this runs.
import ./database { Base, Commit, Database, Name, Scenario, carries_snapshots, older_parents_stack }
import ./records { Patch, Record }
import ./steps

part proofs/guarantees

// Says that the database is sound once this commit has been applied.
pub spec fn keeps_sound(database: Database, commit: Commit) -> Bool {
  opaque
  every after: Database {
    if database.becomes(commit, after) { after.is_sound() }
  }
}

// Says that once this commit has been applied, a scenario is open and shows these records.
pub spec fn will_show(database: Database, commit: Commit, name: Name, records: [Record]) -> Bool {
  opaque
  every after: Database {
    if database.becomes(commit, after) {
      after.scenarios.has(name) and after.records_of(name) == records
    }
  }
}

// Says that a scenario stays open, with the steps, flags and records that it had.
pub spec fn leaves_alone(database: Database, commit: Commit, name: Name) -> Bool {
  database.scenarios.get(name) is some(before)
    and commit.over(name, before) is some(after)
    and after.steps == before.steps
    and after.outcome.flags == before.outcome.flags
    and will_show(database, commit, name, database.records_of(name))
}

// Says that a commit keeps the database sound, and leaves alone each scenario that isn't exempt.
pub spec fn spares_all_but(
  database: Database,
  commit: Commit,
  is_exempt: fn(Name) -> Bool,
) -> Bool {
  keeps_sound(database, commit) and every name, _ in database.scenarios {
    is_exempt(name) or leaves_alone(database, commit, name)
  }
}

// Says that a commit changes nothing but this scenario and those on top of it.
pub spec fn stays_within(database: Database, name: Str, commit: Commit) -> Bool {
  commit.records.is_empty()
    and every changed, _ in commit.scenarios { database.family(name).has(changed) }
}

// Says that a commit has rerun all that's on top of this scenario, each with the steps that it had,
// on what its parent now shows. `base` is what the scenario itself ran on.
pub spec fn is_passed_down(database: Database, name: Str, base: Patch, commit: Commit) -> Bool {
  opaque
  any shown: Map<Name, Patch> {
    is_rerun(database, name, base, database.family(name)[1..], commit, shown)
  }
}

// `shown` has a patch for each parent, which shows that parent's new records.
pub spec fn is_rerun(
  database: Database,
  name: Str,
  base: Patch,
  members: [Name],
  commit: Commit,
  shown: Map<Name, Patch>,
) -> Bool {
  commit.scenarios.get(name) is some(some(scenario))
    and shown.get(name) is some(own)
    and database.view(own).records()
      == scenario.outcome.changes.applied_to(database.view(base).records())
    and every member in members { is_rerun_child(database, member, commit, shown) }
}

spec fn is_rerun_child(
  database: Database,
  name: Str,
  commit: Commit,
  shown: Map<Name, Patch>,
) -> Bool {
  database.scenarios.get(name) is some(before)
    and commit.scenarios.get(name) is some(some(after))
    and after.steps == before.steps
    and after.base == before.base
    and before.base is :parent(parent)
    and shown.get(parent) is some(base)
    and steps.is_run(after.steps, database.view(base).records(), after.outcome)
    and if shown.get(name) is some(own) {
      database.view(own).records()
        == after.outcome.changes.applied_to(database.view(base).records())
    }
}
