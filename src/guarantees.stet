// The terms in which the planning module's claims are stated. None of this runs.
import ./database { Commit, Database, Name }
import ./records { Patch }
import ./steps

// Says that a commit changes nothing but this scenario and those on top of it.
pub spec fn stays_within(database: Database, name: Str, commit: Commit) -> Bool {
  commit.records.is_empty()
    and every changed, _ in commit.scenarios { database.family(name).has(changed) }
}

// Says that a commit has rerun all that's on top of this scenario, each with the steps that it had,
// on what its parent now shows. `base` is what the scenario itself ran on.
pub spec fn is_passed_down(database: Database, name: Str, base: Patch, commit: Commit) -> Bool {
  opaque
  any shown: Map<Name, Patch> {
    is_rerun(database, name, base, database.family(name)[1..], commit, shown)
  }
}

// `shown` has a patch for each parent, which shows that parent's new records.
pub spec fn is_rerun(
  database: Database,
  name: Str,
  base: Patch,
  members: [Name],
  commit: Commit,
  shown: Map<Name, Patch>,
) -> Bool {
  commit.scenarios.get(name) is some(some(scenario))
    and shown.get(name) is some(own)
    and database.view(own).records()
      == scenario.outcome.changes.applied_to(database.view(base).records())
    and every member in members { is_rerun_child(database, member, commit, shown) }
}

spec fn is_rerun_child(
  database: Database,
  name: Str,
  commit: Commit,
  shown: Map<Name, Patch>,
) -> Bool {
  database.scenarios.get(name) is some(before)
    and commit.scenarios.get(name) is some(some(after))
    and after.steps == before.steps
    and after.base == before.base
    and before.base is :parent(parent)
    and shown.get(parent) is some(base)
    and steps.is_run(after.steps, database.view(base).records(), after.outcome)
    and if shown.get(name) is some(own) {
      database.view(own).records()
        == after.outcome.changes.applied_to(database.view(base).records())
    }
}
