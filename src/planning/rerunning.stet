// Runs a scenario's steps again on a new base, and then those of the scenarios on top of it.
import ../database { Base, Commit, Database, Name, Scenario, child_rests_on }
import ../guarantees {
  can_replace, fresh, has_rerun_above, is_refreshed, is_replanned, is_rerun, is_within_any,
  keeps_sound, only_adds, spares_all_but, stays_within, will_follow_restack, will_show,
}
import ../meaning { played }
import ../records { Patch }
import ../steps
import ./lookups { base_named, find, is_view, live_name, records_named }
import ./refusals { Refusal }

// Reruns a scenario on the current records, and then those on top of it. A stacked one can't move
// to newer records by itself, since that would change the scenarios beneath it.
pub fn refresh(database: Database, name: Str) -> Commit {
  claim if succeeds { stays_within(database, name, result) }
  claim if database.is_sound() {
    succeeds
      == (database.scenarios.get(name) is some(before)
        and (before.base is :snapshot(_)
          or database.snapshot_under(name) == database.live.listed()))
  }

  claim if succeeds and database.is_sound() {
    spares_all_but(database, result, other => database.is_within(other, name))
      and every member: Name {
        result.scenarios.has(member) == database.is_within(member, name)
          and if database.is_within(member, name) {
            is_refreshed(database, result, member)
              and will_show(database, result, member, fresh(database, member))
          }
      }
  }

  scenario = find(database, name)
  if scenario.base is :parent(_) and database.behind(name) > 0 {
    fail Refusal.parent_is_behind(name, database.lineage(name)[0])
  }

  base: Base = if scenario.base is :parent(parent) { :parent(parent) } else { Base.current() }

  proof if database.is_sound() and scenario.base is :parent(parent) {
    guarantees.is_fresh_already(database, parent)
  }

  patch = database.patch_of_base(base)
  outcome = steps.run(scenario.steps, database.view(patch))
  commit =
    save_and_rerun_above(database, name, Scenario { base, steps: scenario.steps, outcome }, patch)
  proof if database.is_sound() {
    guarantees.refreshes_family(
      database,
      commit,
      name,
      scenario.steps,
      database.view(patch).records(),
    )
  }

  commit
}

pub fn refresh_all(database: Database) -> Commit {
  claim if succeeds { result.changes_only(:scenarios) }
  claim if database.is_sound() {
    succeeds
      and keeps_sound(database, result)
      and (every name: Name { result.scenarios.has(name) == database.scenarios.has(name) })
      and every name, _ in database.scenarios {
        is_refreshed(database, result, name)
          and will_show(database, result, name, fresh(database, name))
      }
  }

  var commit = Commit {}
  names = database.scenarios.keys().sorted()
  for at, name in names {
    invariant commit.changes_only(:scenarios)
    invariant every other, _ in commit.scenarios {
      not database.is_sound() or is_refreshed(database, commit, other)
    }

    invariant every bottom in names[..at] {
      if database.is_sound() and database.scenarios.get(bottom)?.base is some(:snapshot(_)) {
        every other: Name {
          if database.is_within(other, bottom) { commit.scenarios.has(other) }
        }
      }
    }

    if database.scenarios[name].base is :parent(_) { continue }
    refreshed = refresh(database, name)
    spec earlier = commit
    for member, scenario in refreshed.scenarios {
      invariant commit.changes_only(:scenarios)
      invariant every other: Name {
        identical(
          commit.scenarios.get(other),
          if refreshed.scenarios.has(other) and not _rest.has(other) {
            refreshed.scenarios.get(other)
          } else {
            earlier.scenarios.get(other)
          },
        )
      }

      commit.scenarios[member] = scenario
    }
  }

  proof if database.is_sound() {
    prove every name, _ in database.scenarios { commit.scenarios.has(name) } by {
      guarantees.has_a_bottom(database, name)
      prove names.has(database.stack(name)[0]) and database.is_within(name, database.stack(name)[0])
    }

    guarantees.refreshes_all(database, commit)
  }

  commit
}

// Moves a scenario to another parent, or to the live records, and reruns it and those on top of it.
// The parent is taken as it stands, however far behind it is.
pub fn restack(database: Database, name: Str, on: Str) -> Commit {
  claim if succeeds { stays_within(database, name, result) }
  claim if database.is_stacked() {
    succeeds
      == (database.scenarios.has(name)
        and is_view(database, on)
        and (on == live_name or not database.is_within(on, name)))
  }

  claim if succeeds {
    result.scenarios.get(name) is some(some(moved))
      and if on == live_name {
        moved.base is :snapshot(snapshot) and snapshot.is_empty()
      } else {
        moved.sits_on(on)
      }
  }

  claim if succeeds and database.is_sound() and database.scenarios.get(name) is some(before) {
    is_replanned(database, result, name, before.steps, records_named(database, on))
  }

  // No step or assumption of the stack that it left goes live with it, and none of the new one's is
  // left out.
  spec beneath = if on == live_name { [] } else { database.plan(on) }
  claim if succeeds and database.is_sound() {
    every other: Name { will_follow_restack(database, result, name, beneath, other) }
  } by {
    guarantees.only_restacks(database, result, name, beneath)
  }

  scenario = find(database, name)
  base = base_named(database, on)
  if base is :parent(parent) and database.lineage(parent).has(name) {
    fail Refusal.parent_is_on_top(name, parent)
  }

  patch = database.patch_of_base(base)
  outcome = steps.run(scenario.steps, database.view(patch))
  save_and_rerun_above(database, name, Scenario { base, steps: scenario.steps, outcome }, patch)
}

// Saves a scenario that has just run on `base`, and reruns all those on top of it.
pub fn save_and_rerun_above(
  database: Database,
  name: Str,
  take scenario: Scenario,
  base: Patch,
) -> Commit {
  spec shown_here = (old scenario).outcome.changes.applied_to(database.view(base).records())
  claim stays_within(database, name, result)
    and identical(result.scenarios.get(name), some(some(old scenario)))
  claim if database.is_stacked() { has_rerun_above(database, result, name, shown_here) }
  claim if database.is_sound()
      and can_replace(database, name, old scenario)
      and database.view(base).records() == database.records_of_base((old scenario).base) {
    is_replanned(database, result, name, (old scenario).steps, database.view(base).records())
  } by {
    guarantees.only_reruns(database, result, name, old scenario)
  }

  var commit = Commit {}, shown = base.merged(scenario.outcome.changes)
  proof records.merges(base, scenario.outcome.changes, shown, database.live.listed())
  commit.scenarios[name] = scenario
  rerun_children(database, name, edit shown, edit commit)
  commit
}

// Reruns those on top of `parent`, whose records `shown` shows. The whole tree shares that one
// patch, which may be large: each child's changes are laid on it, and then taken off again.
fn rerun_children(database: Database, parent: Name, edit shown: Patch, edit commit: Commit) {
  spec base = database.view(old shown).records()
  claim database.view(shown).records() == base
  claim only_adds(old commit, commit)
  claim every name: Name {
    if database.rests_on(parent, name) and stays_within(database, name, old commit) {
      stays_within(database, name, commit)
    }
  }

  claim if database.is_stacked() {
    every other: Name {
      if other != parent and database.is_within(other, parent) {
        is_rerun(database, commit, parent, base, other)
      } else {
        identical(commit.scenarios.get(other), (old commit).scenarios.get(other))
      }
    }
  }

  children = database.children(parent)
  for at, member in children {
    invariant database.view(shown).records() == base
    invariant only_adds(old commit, commit)
    invariant every name: Name {
      if database.rests_on(parent, name) and stays_within(database, name, old commit) {
        stays_within(database, name, commit)
      }
    }

    invariant if database.is_stacked() {
      every other: Name {
        if is_within_any(database, other, children[..at]) {
          is_rerun(database, commit, parent, base, other)
        } else {
          identical(commit.scenarios.get(other), (old commit).scenarios.get(other))
        }
      }
    }

    if commit.scenarios.has(member) { panic("a stack has no cycle") }
    prove every name: Name {
      if database.rests_on(parent, name) { database.rests_on(member, name) }
    } by {
      child_rests_on(database, member, parent, name)
    }

    child = database.scenarios[member]
    outcome = steps.run(child.steps, database.view(shown))
    commit.scenarios[member] = Scenario { ..child, outcome }
    spec above = played(child.steps, base).records
    if not database.children(member).is_empty() {
      covered = database.view(shown).covered_by(outcome.changes)
      spec bare = shown
      shown.merge(outcome.changes)
      proof records.merges(bare, outcome.changes, shown, database.live.listed())
      prove database.view(shown).records() == above
      rerun_children(database, member, edit shown, edit commit)
      shown.merge(covered)
      proof records.same_rows(database.view(shown).records(), base)
    }

    proof if database.is_stacked() {
      guarantees.within_a_child(database, member, database.children(member))
      guarantees.reruns_above_child(database, commit, parent, base, member)
    }
  }

  proof if database.is_stacked() { guarantees.within_a_child(database, parent, children) }
}
