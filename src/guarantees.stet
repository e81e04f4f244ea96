// The terms in which the claims in planning/ and main.stet are stated. None of this runs.
import ./database { Base, Commit, Database, Name, Scenario, carries_snapshots, older_parents_stack }
import ./meaning { Context, played, standing, worsens }
import ./records { Patch, Record }
import ./steps
import ./syntax { Rule, Step }
import ./values { Key }

part proofs/guarantees

// Says that the database is sound once this commit has been applied.
pub spec fn keeps_sound(database: Database, commit: Commit) -> Bool {
  opaque
  every after: Database {
    if database.becomes(commit, after) { after.is_sound() }
  }
}

// Says that once this commit has been applied, a scenario is open and shows these records.
pub spec fn will_show(database: Database, commit: Commit, name: Name, records: [Record]) -> Bool {
  opaque
  every after: Database {
    if database.becomes(commit, after) {
      after.scenarios.has(name) and after.records_of(name) == records
    }
  }
}

// Says that a scenario stays open, with the steps, flags and records that it had.
pub spec fn leaves_alone(database: Database, commit: Commit, name: Name) -> Bool {
  database.scenarios.get(name) is some(before)
    and commit.over(name, before) is some(after)
    and after.steps == before.steps
    and after.outcome.flags == before.outcome.flags
    and will_show(database, commit, name, database.records_of(name))
}

// Says that a commit keeps the database sound, and leaves alone each scenario that isn't exempt.
pub spec fn spares_all_but(
  database: Database,
  commit: Commit,
  is_exempt: fn(Name) -> Bool,
) -> Bool {
  keeps_sound(database, commit) and every name, _ in database.scenarios {
    is_exempt(name) or leaves_alone(database, commit, name)
  }
}

// Says that a commit changes nothing but this scenario and those on top of it, in any database.
pub spec fn stays_within(database: Database, name: Name, commit: Commit) -> Bool {
  commit.changes_only(:scenarios)
    and every changed, _ in commit.scenarios { database.rests_on(changed, name) }
}

// Says that a commit saves this rule, or removes the one of this name, and does nothing else.
pub spec fn only_sets_rule(commit: Commit, name: Name, rule: Rule?) -> Bool {
  commit.changes_only(:rules)
    and commit.rules.get(name) == some(rule)
    and every changed, _ in commit.rules { changed == name }
}

// Says that every scenario stays open, with at least as many steps as it had.
pub spec fn shortens_no_plan(database: Database, commit: Commit) -> Bool {
  every name, before in database.scenarios {
    commit.over(name, before) is some(after) and after.steps.size >= before.steps.size
  }
}

// Says that every scenario stays open, with just the steps that it had.
pub spec fn changes_no_step(database: Database, commit: Commit) -> Bool {
  every name, before in database.scenarios {
    commit.over(name, before) is some(after) and after.steps == before.steps
  }
}

// Says that a commit has all that it had, and perhaps more scenarios.
pub spec fn only_adds(before: Commit, after: Commit) -> Bool {
  identical(after, Commit { ..before, scenarios: after.scenarios }) and every name: Name {
    if before.scenarios.has(name) {
      identical(after.scenarios.get(name), before.scenarios.get(name))
    }
  }
}

pub spec fn is_within_any(database: Database, member: Name, names: [Name]) -> Bool {
  any name in names { database.is_within(member, name) }
}

// Says that a commit saves a scenario with the parent or the snapshot that it had.
pub spec fn keeps_base(database: Database, name: Name, commit: Commit) -> Bool {
  database.scenarios.get(name) is some(before)
    and commit.scenarios.get(name) is some(some(after))
    and identical(after.base, before.base)
}

// Says that a commit saves a scenario that's exactly these steps run on `base`, and reruns those on
// top of it.
pub spec fn is_replanned(
  database: Database,
  commit: Commit,
  name: Name,
  all_steps: [Step],
  base: [Record],
) -> Bool {
  shown = played(all_steps, base).records
  commit.scenarios.get(name) is some(some(after))
    and after.steps == all_steps
    and steps.is_run(all_steps, base, after.outcome)
    and has_rerun_above(database, commit, name, shown)
    and spares_all_but(database, commit, other => database.is_within(other, name))
    and every member: Name {
      if database.is_within(member, name) {
        will_show(database, commit, member, shown_above(database, name, shown, member))
      }
    }
}

// Says that a commit has rerun just those on top of a scenario, which now shows these records.
pub spec fn has_rerun_above(
  database: Database,
  commit: Commit,
  name: Name,
  shown: [Record],
) -> Bool {
  every member: Name {
    commit.scenarios.has(member) == database.is_within(member, name)
      and if member != name and commit.scenarios.has(member) {
        is_rerun(database, commit, name, shown, member)
      }
  }
}

// Says that one of those keeps its steps and its parent, and has run on that parent's new records.
pub spec fn is_rerun(
  database: Database,
  commit: Commit,
  name: Name,
  shown: [Record],
  member: Name,
) -> Bool {
  database.scenarios.get(member) is some(before)
    and commit.scenarios.get(member) is some(some(after))
    and after.steps == before.steps
    and before.base is :parent(parent)
    and after.base is :parent(on)
    and on == parent
    and steps.is_run(after.steps, shown_above(database, name, shown, parent), after.outcome)
}

// What comes of running the steps of those between `name` and `member`, and then `member`'s own.
pub spec fn shown_above(database: Database, name: Name, shown: [Record], member: Name) -> [Record] {
  decreases database.depth(member)

  if member == name { return shown }
  parent = database.parent_of(member) else return shown
  played(database.scenarios[member].steps, shown_above(database, name, shown, parent)).records
}

// Says that each of these steps ran, unless it's an assumption.
pub spec fn commands_ran(added: [Step], flags: [Text?]) -> Bool {
  flags.size == added.size
    and every at, step in added { flags[at] is none or step.command is :assume(_) }
}

// What comes of running a scenario's steps, after those of all beneath it, on the current records.
pub spec fn fresh(database: Database, name: Name) -> [Record] {
  played(database.plan(name), database.live.listed()).records
}

// Says that a commit saves a scenario with the steps that it had, and the results and flags that
// they give on the current records, or on what its parent makes of those.
pub spec fn is_refreshed(database: Database, commit: Commit, name: Name) -> Bool {
  database.scenarios.get(name) is some(before)
    and commit.scenarios.get(name) is some(some(after))
    and after.steps == before.steps
    and match (before.base, after.base) {
      (:snapshot(_), :snapshot(snapshot)) =>
        snapshot.is_empty() and steps.is_run(after.steps, database.live.listed(), after.outcome)
      (:parent(was), :parent(parent)) =>
        parent == was and steps.is_run(after.steps, fresh(database, parent), after.outcome)
      else => false
    }
}

// Says that each assumption among these steps is true of the records that the earlier ones leave.
pub spec fn assumptions_hold(plan: [Step], base: [Record]) -> Bool {
  every at, step in plan {
    if step.command is :assume(assumption) {
      Context { records: played(plan[..at], base).records }.value(assumption) returns :truth(true)
    }
  }
}

// Says that these records may take the place of the live ones, as far as the mill rules go.
pub spec fn rules_allow(database: Database, after: [Record]) -> Bool {
  every _, rule in database.rules {
    every key: Key { not worsens(rule, database.live.listed(), after, key) }
  }
}

// Says that a commit leaves no record breaching a rule that it kept, no test that could be worked
// out unworkable, and no limit missed by more.
pub spec fn harms_no_record(database: Database, commit: Commit) -> Bool {
  every _, rule in database.rules {
    every key: Key {
      was = standing(rule, database.live.listed(), key)
      now = standing(rule, database.view(commit.records).records(), key)
      (if was is :kept { now is :kept })
        and (if now is :unworkable { was is :unworkable })
        and if was is :untrue(some(earlier)) and now is :untrue(some(miss)) { miss <= earlier }
    }
  }
}

// Says that once this commit has promoted `name`, a refresh or a promotion of `other` will run no
// step of `name` or of those beneath it, and all the rest that it did before.
pub spec fn will_skip_promoted(
  database: Database,
  commit: Commit,
  name: Name,
  other: Name,
) -> Bool {
  opaque
  every after: Database {
    if database.becomes(commit, after) {
      after.plan(other) == unpromoted_steps(database, name, other)
    }
  }
}

spec fn unpromoted_steps(database: Database, name: Name, other: Name) -> [Step] {
  decreases database.depth(other)

  scenario = database.scenarios.get(other) else return []
  if database.is_within(name, other) { return [] }
  parent = database.parent_of(other) else return scenario.steps
  unpromoted_steps(database, name, parent) + scenario.steps
}

// Says that once this commit has restacked `name`, a promotion of `other` will run `beneath` in
// place of the steps that were beneath `name`, and otherwise just those that it did before.
pub spec fn will_follow_restack(
  database: Database,
  commit: Commit,
  name: Name,
  beneath: [Step],
  other: Name,
) -> Bool {
  opaque
  every after: Database {
    if database.becomes(commit, after) {
      after.plan(other) == restacked_steps(database, name, beneath, other)
    }
  }
}

spec fn restacked_steps(database: Database, name: Name, beneath: [Step], other: Name) -> [Step] {
  decreases database.depth(other)
  claim if not database.is_within(other, name) { result == database.plan(other) }

  scenario = database.scenarios.get(other) else return []
  if other == name { return beneath + scenario.steps }
  parent = database.parent_of(other) else return scenario.steps
  restacked_steps(database, name, beneath, parent) + scenario.steps
}
