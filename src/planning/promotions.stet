// Makes a stack of scenarios live, and provides for those that it leaves open.
import ../breaches { Breach }
import ../database { Commit, Database, Name, Scenario, stack_has_plan }
import ../guarantees {
  assumptions_hold, harms_no_record, is_last_shown, rules_allow, spares_all_but, will_skip_promoted,
}
import ../meaning { played }
import ../records { Patch }
import ../steps
import ../syntax { Step }
import ./lookups { find }
import ./refusals { FlaggedStep, Refusal }

// `unmeasured` has the breaches with no miss that the live records will have.
pub data Promotion { commit: Commit, unmeasured: List<Breach> }

// Runs the steps of a scenario and those beneath it on the current records, whatever their snapshot
// and flags were, and closes them all. The mill rules are tested on the finished result alone.
pub fn promote(database: Database, name: Str) -> Promotion {
  // It succeeds just when no step fails on the current records and the rules allow the result, and
  // writes just what the steps do.
  spec planned = played(database.plan(name), database.live.listed())
  claim if database.is_stacked() {
    succeeds
        == (database.scenarios.has(name)
          and planned.flags.all(flag => flag is none)
          and rules_allow(database, planned.records))
      and if succeeds {
        database.view(result.commit.records).records() == planned.records
      }
  }

  // Nothing goes live on a false assumption.
  claim if succeeds and database.is_stacked() {
    assumptions_hold(database.plan(name), database.live.listed())
  } by {
    guarantees.unflagged_assumptions_hold(database.plan(name), database.live.listed())
  }

  // Nothing that goes live breaks a rule that was kept, or makes a breach worse.
  claim if succeeds {
    harms_no_record(database, result.commit) and result.commit.rules.is_empty()
  }

  // A breach that could have grown without being refused is reported.
  claim if succeeds {
    breaches.are_unmeasured(
      result.unmeasured,
      database.rules,
      database.view(result.commit.records).records(),
    )
  }

  // If the scenario isn't behind, what goes live is what the planner last saw.
  claim if succeeds
      and database.is_sound()
      and database.snapshot_under(name) == database.live.listed() {
    database.view(result.commit.records).records() == database.records_of(name)
  } by {
    guarantees.is_fresh_already(database, name)
  }

  // Those that stay open keep their steps, flags and records, but not the steps that they sat on.
  claim if succeeds and database.is_sound() {
    spares_all_but(database, result.commit, other => database.is_within(name, other))
      and every other: Name { will_skip_promoted(database, result.commit, name, other) }
  } by {
    guarantees.only_promotes(database, result.commit, name)
  }

  // It closes those scenarios and no other, so their steps can't run again.
  claim if succeeds {
    every other: Name {
      (result.commit.scenarios.get(other) is some(none)) == database.lineage(name).has(other)
    }
  }

  _ = find(database, name)
  lineage = database.lineage(name)
  live = database.view(Patch.new())
  outcome = steps.run(plan_of(database, name), live)
  if outcome.flagged() > 0 {
    fail Refusal.plan_fails(name, flagged_steps(database, lineage, outcome.flags))
  }

  verdict = breaches.judge(database.rules, live, database.view(outcome.changes))
  if not verdict.worse.is_empty() { fail Refusal.plan_breaches(name, verdict.worse) }

  var scenarios = Map<Name, Scenario?>()
  for member in lineage { scenarios[member] = none }
  handed_down = last_shown(database, lineage, outcome.changes)
  Promotion {
    commit: Commit { scenarios, records: outcome.changes, handed_down },
    unmeasured: verdict.unmeasured,
  }
}

// A scenario that loses its parent keeps what it sat on as its snapshot. The parent's steps are in
// the live records from then on, so a refresh won't run them again. This returns those snapshots by
// parent, over the live records once `coming` is applied. It works up the stack with one patch, so
// each costs only what it holds, however much was changed beneath it.
fn last_shown(database: Database, lineage: [Name], coming: Patch) -> Map<Name, Frozen<Patch>> {
  proved require lineage.size > 0 and database.scenarios.get(lineage[0])?.base is some(:snapshot(_))
  proved require every member in lineage { database.scenarios.has(member) }
  proved require every at in 1..lineage.size { database.is_child(lineage[at], lineage[at - 1]) }
  claim every parent, _ in result { lineage.has(parent) }
  claim every parent in lineage {
    every child: Name {
      if database.is_child(child, parent) and not lineage.has(child) { result.has(parent) }
    }
  }

  claim if database.is_sound() {
    every parent, snapshot in result { is_last_shown(database, coming, parent, snapshot) }
  }

  var snapshots = Map<Name, Frozen<Patch>>()
  parents = lineage.filter(member => database.children(member).any(child => not lineage.has(child)))
  if parents.is_empty() { return snapshots }

  var shown = database.patch_of_base(database.scenarios[lineage[0]].base)
  shown.preserve(database.live, coming)
  for at, member in lineage {
    invariant every parent: Name {
      snapshots.has(parent) == (parents.has(parent) and lineage[..at].has(parent))
    }

    invariant if database.is_sound() {
      every parent, snapshot in snapshots { is_last_shown(database, coming, parent, snapshot) }
    }

    invariant if database.is_sound() and at < lineage.size {
      shown.shows_after(
        database.live,
        coming,
        database.records_of_base(database.scenarios[lineage[at]].base),
      )
    }

    shown.merge_over(database.scenarios[member].outcome.changes, database.view(coming))
    if parents.has(member) { snapshots[member] = Frozen.of(shown) }
  }

  snapshots
}

// Returns the steps of the scenarios beneath this one, from the bottom up, and then its own.
fn plan_of(database: Database, name: Str) -> List<Step> {
  claim if database.is_stacked() { result == database.plan(name) } by {
    stack_has_plan(database, name, database.lineage(name))
  }

  database.lineage(name).flat_map(member => database.scenarios[member].steps)
}

// `flags` has an item for each step of each of these scenarios, in order.
fn flagged_steps(database: Database, names: [Name], flags: [Text?]) -> List<FlaggedStep> {
  var flagged = List<FlaggedStep>(), position = 0
  for scenario in names {
    for at, step in database.scenarios[scenario].steps {
      if flags[position] is some(reason) {
        flagged.push(FlaggedStep { scenario, at, step, reason })
      }

      position += 1
    }
  }

  flagged
}
