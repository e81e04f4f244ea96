// Why each command's commit keeps the database sound. Each says what every scenario is going to
// show, and `all_fit` does the rest.
part of guarantees

// Says that a scenario, as a commit leaves it, is right if each shows what `shown` gives for it.
// It has to rank above its parent, which rules out a cycle.
pub spec fn fits(
  database: Database,
  commit: Commit,
  shown: fn(Name) -> [Record],
  rank: fn(Name) -> Int,
  name: Name,
) -> Bool {
  scenario = commit.over(name, database.scenarios.get(name)) else return true
  if commit.handed_to(scenario) is some(snapshot) {
    return scenario.base is :parent(parent)
      and is_last_shown(database, commit.records, parent, snapshot)
      and runs_to(scenario, database.records_of(parent), shown(name))
  }

  match scenario.base {
    :snapshot(snapshot) => snapshot.is_trimmed(database.live)
      and runs_to(scenario, database.view(snapshot).records(), shown(name))
    :parent(parent) => commit.over(parent, database.scenarios.get(parent)) is not none
      and rank(parent) < rank(name)
      and runs_to(scenario, shown(parent), shown(name))
  }
}

pub spec fn runs_to(scenario: Scenario, base: [Record], shown: [Record]) -> Bool {
  steps.is_run(scenario.steps, base, scenario.outcome)
    and scenario.outcome.changes.applied_to(base) == shown
}

pub proof fn all_fit(
  database: Database,
  commit: Commit,
  shown: fn(Name) -> [Record],
  rank: fn(Name) -> Int,
) {
  require every name: Name { fits(database, commit, shown, rank, name) }
  claim keeps_sound(database, commit)
  claim every name: Name {
    if commit.over(name, database.scenarios.get(name)) is not none {
      will_show(database, commit, name, shown(name))
    }
  }

  prove every after: Database {
    if database.becomes(commit, after) {
      after.is_sound()
        and every name, _ in after.scenarios { after.records_of(name) == shown(name) }
    }
  } by {
    all_fit_in(database, commit, shown, rank, after)
  }
}

proof fn all_fit_in(
  database: Database,
  commit: Commit,
  shown: fn(Name) -> [Record],
  rank: fn(Name) -> Int,
  after: Database,
) {
  require database.becomes(commit, after)
  require every name: Name { fits(database, commit, shown, rank, name) }
  claim after.is_sound()
  claim every name, _ in after.scenarios { after.records_of(name) == shown(name) }

  older_parents_stack(after, rank)

  prove every name, scenario in after.scenarios {
    after.records_of(name) == shown(name)
      and steps.is_run(scenario.steps, after.records_of_base(scenario.base), scenario.outcome)
      and if scenario.base is :snapshot(snapshot) { snapshot.is_trimmed(after.live) }
  } by {
    one_fits(database, commit, shown, rank, after, name)
  }
}

proof fn one_fits(
  database: Database,
  commit: Commit,
  shown: fn(Name) -> [Record],
  rank: fn(Name) -> Int,
  after: Database,
  name: Name,
) {
  require after.is_stacked(), database.becomes(commit, after), after.scenarios.has(name)
  require every other: Name { fits(database, commit, shown, rank, other) }
  decreases after.depth(name)

  scenario = after.scenarios[name]
  claim after.records_of(name) == shown(name)
  claim steps.is_run(scenario.steps, after.records_of_base(scenario.base), scenario.outcome)
  claim if scenario.base is :snapshot(snapshot) { snapshot.is_trimmed(after.live) }

  carries_snapshots(database, commit, after, name)
  if commit.over(name, database.scenarios.get(name)) is some(saved) {
    if saved.base is :parent(parent) and scenario.base is :snapshot(snapshot) {
      records.same_rows(after.view(snapshot).records(), database.records_of(parent))
    }

    if scenario.base is :parent(parent) { one_fits(database, commit, shown, rank, after, parent) }

    prove runs_to(scenario, after.records_of_base(scenario.base), shown(name))
  }
}

// A commit keeps the database sound if it saves no scenario, whatever it does to the live records
// or the rules. It may close some, if each child that stays open is handed what it sat on.
pub proof fn saves_no_scenario(database: Database, commit: Commit) {
  require database.is_sound(), every name: Name { is_closed_or_kept(database, commit, name) }
  claim spares_all_but(database, commit, name => commit.scenarios.get(name) is some(none))

  all_fit(database, commit, each => database.records_of(each), each => database.depth(each))
}

pub spec fn is_closed_or_kept(database: Database, commit: Commit, name: Name) -> Bool {
  if commit.over(name, database.scenarios.get(name)) is none { return true }
  before = database.scenarios.get(name) else return false
  not commit.scenarios.has(name)
    and if before.base is :parent(parent) {
      if commit.handed_down.get(parent) is some(snapshot) {
        is_last_shown(database, commit.records, parent, snapshot)
      } else {
        not commit.scenarios.has(parent)
      }
    }
}

// Says that a snapshot will show what this parent does, once `coming` is live.
pub spec fn is_last_shown(
  database: Database,
  coming: Patch,
  parent: Name,
  snapshot: Patch,
) -> Bool {
  snapshot.shows_after(database.live, coming, database.records_of(parent))
}

pub proof fn only_opens(database: Database, commit: Commit, name: Name, base: Base) {
  require database.is_sound(), not database.scenarios.has(name), commit.changes_only(:scenarios)
  require every changed, _ in commit.scenarios { changed == name }
  require commit.scenarios.get(name) is some(some(scenario))
    and identical(scenario.base, base)
    and scenario.steps.size == 0
    and scenario.outcome.flags.size == 0
    and scenario.outcome.changes.is_empty()
  require match base {
    :snapshot(snapshot) => snapshot.is_empty()
    :parent(parent) => database.scenarios.has(parent)
  }

  claim spares_all_but(database, commit, _ => false)
  claim will_show(database, commit, name, database.records_of_base(base))

  all_fit(
    database,
    commit,
    each => if each == name { database.records_of_base(base) } else { database.records_of(each) },
    each => if each == name { database.scenarios.size + 1 } else { database.depth(each) },
  )
}

pub proof fn only_discards(database: Database, commit: Commit, name: Name) {
  require database.is_sound(), every _, changed in commit.scenarios { changed is none }
  require commit.changes_only(:scenarios)
  require every other: Name {
    commit.scenarios.has(other) == database.is_within(other, name)
  }

  claim spares_all_but(database, commit, other => database.is_within(other, name))

  saves_no_scenario(database, commit)
}

// Says that a scenario may take the place of this one: it has a snapshot, or a parent that's
// open and is neither this one nor on top of it.
pub spec fn can_replace(database: Database, name: Name, scenario: Scenario) -> Bool {
  database.scenarios.has(name)
    and steps.is_run(scenario.steps, database.records_of_base(scenario.base), scenario.outcome)
    and match scenario.base {
      :snapshot(snapshot) => snapshot.is_trimmed(database.live)
      :parent(parent) => database.scenarios.has(parent) and not database.is_within(parent, name)
    }
}

pub proof fn only_reruns(database: Database, commit: Commit, name: Name, scenario: Scenario) {
  base = database.records_of_base(scenario.base)
  shown = played(scenario.steps, base).records

  require database.is_sound(), can_replace(database, name, scenario)
  require identical(commit.scenarios.get(name), some(some(scenario)))
  require has_rerun_above(database, commit, name, shown), commit.changes_only(:scenarios)

  claim is_replanned(database, commit, name, scenario.steps, base)

  all_fit(
    database,
    commit,
    each => shown_after(database, name, shown, each),
    each => rank_after(database, name, each),
  )
}

// A branch that's rerun keeps its own order, and ranks above all that it could have moved onto.
spec fn rank_after(database: Database, name: Name, other: Name) -> Int {
  database.depth(other)
    + if database.is_within(other, name) { database.scenarios.size + 1 } else { 0 }
}

spec fn shown_after(database: Database, name: Name, shown: [Record], other: Name) -> [Record] {
  if database.is_within(other, name) {
    shown_above(database, name, shown, other)
  } else {
    database.records_of(other)
  }
}

pub proof fn within_by_parent(database: Database, name: Name, member: Name) {
  claim database.is_within(member, name)
    == (member == name
      or (database.parent_of(member) is some(parent) and database.is_within(parent, name)))
  claim if database.parent_of(name) is some(parent) { not database.is_within(parent, name) }
}

proof fn fresh_by_parent(database: Database, name: Name) {
  require database.is_stacked()
  claim if database.scenarios.get(name) is some(scenario) {
    base = if scenario.base is :parent(parent) {
      fresh(database, parent)
    } else {
      database.live.listed()
    }

    fresh(database, name) == played(scenario.steps, base).records
  }

  if database.scenarios.get(name) is some(scenario) and scenario.base is :parent(parent) {
    meaning.plays_on(database.plan(parent), scenario.steps, database.live.listed())
  }
}

// A stack that isn't behind shows just what a refresh would give it.
pub proof fn is_fresh_already(database: Database, name: Name) {
  require database.is_sound(), database.scenarios.has(name)
  require database.snapshot_under(name) == database.live.listed()
  decreases database.depth(name)
  claim database.records_of(name) == fresh(database, name)

  fresh_by_parent(database, name)
  if database.parent_of(name) is some(parent) { is_fresh_already(database, parent) }
}

proof fn fresh_above(database: Database, name: Name, member: Name) {
  require database.is_stacked(), database.is_within(member, name)
  decreases database.depth(member)
  claim shown_above(database, name, fresh(database, name), member) == fresh(database, member)

  fresh_by_parent(database, member)
  if member != name and database.parent_of(member) is some(parent) {
    fresh_above(database, name, parent)
  }
}

// Refreshing a scenario refreshes all that's on top of it.
pub proof fn refreshes_family(
  database: Database,
  commit: Commit,
  name: Name,
  all_steps: [Step],
  base: [Record],
) {
  require database.is_stacked(), is_refreshed(database, commit, name)
  require is_replanned(database, commit, name, all_steps, base)
  require database.scenarios.get(name) is some(scenario)
    and scenario.steps == all_steps
    and base
      == if scenario.base is :parent(parent) {
        fresh(database, parent)
      } else {
        database.live.listed()
      }

  claim every member: Name {
    if database.is_within(member, name) {
      is_refreshed(database, commit, member)
        and will_show(database, commit, member, fresh(database, member))
    }
  }

  fresh_by_parent(database, name)
  prove every member: Name {
    if database.is_within(member, name) {
      is_refreshed(database, commit, member)
        and will_show(database, commit, member, fresh(database, member))
    }
  } by {
    within_by_parent(database, name, member)
    fresh_above(database, name, member)
  }
}

pub proof fn refreshes_all(database: Database, commit: Commit) {
  require database.is_stacked(), commit.changes_only(:scenarios)
  require every name, _ in commit.scenarios { is_refreshed(database, commit, name) }
  require every name, _ in database.scenarios { commit.scenarios.has(name) }
  claim keeps_sound(database, commit)
  claim every name, _ in database.scenarios {
    will_show(database, commit, name, fresh(database, name))
  }

  prove every name: Name {
    fits(database, commit, each => fresh(database, each), each => database.depth(each), name)
  } by {
    fresh_by_parent(database, name)
  }

  all_fit(database, commit, each => fresh(database, each), each => database.depth(each))
}

pub proof fn has_a_bottom(database: Database, name: Name) {
  require database.is_stacked(), database.scenarios.has(name)
  decreases database.depth(name)
  claim database.scenarios.get(database.stack(name)[0])?.base is some(:snapshot(_))

  if database.parent_of(name) is some(parent) { has_a_bottom(database, parent) }
}

pub proof fn unflagged_assumptions_hold(plan: [Step], base: [Record]) {
  require played(plan, base).flags.all(flag => flag is none)
  decreases plan.size
  claim assumptions_hold(plan, base)

  if plan.size > 0 { unflagged_assumptions_hold(plan[..plan.size - 1], base) }
}

// Says that a commit closes a scenario if it's promoted along with `name`, and otherwise hands it a
// snapshot just if its parent is.
spec fn is_promoted_or_kept(database: Database, commit: Commit, name: Name, other: Name) -> Bool {
  if database.is_within(name, other) { return commit.scenarios.get(other) is some(none) }
  not commit.scenarios.has(other)
    and if database.parent_of(other) is some(parent) {
      if commit.handed_down.get(parent) is some(snapshot) {
        database.is_within(name, parent)
          and is_last_shown(database, commit.records, parent, snapshot)
      } else {
        not database.is_within(name, parent)
      }
    }
}

pub proof fn only_promotes(database: Database, commit: Commit, name: Name) {
  require database.is_sound(),
    every other: Name { is_promoted_or_kept(database, commit, name, other) }
  claim spares_all_but(database, commit, other => database.is_within(name, other))
  claim every other: Name { will_skip_promoted(database, commit, name, other) }

  saves_no_scenario(database, commit)
  prove every other: Name { will_skip_promoted(database, commit, name, other) } by {
    prove every after: Database {
      if database.becomes(commit, after) {
        after.plan(other) == unpromoted_steps(database, name, other)
      }
    } by {
      // `saves_no_scenario` gave this, and with it that no stack has a cycle.
      prove after.is_sound()
      skips_promoted(database, commit, after, name, other)
    }
  }
}

proof fn skips_promoted(
  database: Database,
  commit: Commit,
  after: Database,
  name: Name,
  other: Name,
) {
  require database.is_stacked(), after.is_stacked(), database.becomes(commit, after)
  require every each: Name { is_promoted_or_kept(database, commit, name, each) }
  decreases database.depth(other)
  claim after.plan(other) == unpromoted_steps(database, name, other)

  prove is_promoted_or_kept(database, commit, name, other)

  if database.parent_of(other) is some(parent) {
    skips_promoted(database, commit, after, name, parent)
  }
}

// Says that a commit moves this scenario onto these steps, and changes no other's parent.
pub spec fn moves_onto(database: Database, commit: Commit, name: Name, beneath: [Step]) -> Bool {
  changes_no_step(database, commit) and commit.changes_only(:scenarios) and every other: Name {
    if commit.over(other, database.scenarios.get(other)) is some(scenario) {
      database.scenarios.has(other) and match scenario.base {
        :snapshot(_) => if other == name {
          beneath.size == 0
        } else {
          database.parent_of(other) is none
        }
        :parent(parent) => if other == name {
          not database.is_within(parent, name) and beneath == database.plan(parent)
        } else {
          database.is_child(other, parent)
        }
      }
    }
  }
}

pub proof fn only_restacks(database: Database, commit: Commit, name: Name, beneath: [Step]) {
  require database.is_stacked(), keeps_sound(database, commit)
  require moves_onto(database, commit, name, beneath)
  claim every other: Name { will_follow_restack(database, commit, name, beneath, other) }

  prove every other: Name { will_follow_restack(database, commit, name, beneath, other) } by {
    prove every after: Database {
      if database.becomes(commit, after) {
        after.plan(other) == restacked_steps(database, name, beneath, other)
      }
    } by {
      prove after.is_sound()  // `keeps_sound` gives this, and with it that no stack has a cycle.
      follows_restack(database, commit, after, name, beneath, other)
    }
  }
}

proof fn follows_restack(
  database: Database,
  commit: Commit,
  after: Database,
  name: Name,
  beneath: [Step],
  other: Name,
) {
  require database.is_stacked(), after.is_stacked(), database.becomes(commit, after)
  require moves_onto(database, commit, name, beneath)
  decreases after.depth(other)
  claim after.plan(other) == restacked_steps(database, name, beneath, other)

  if after.parent_of(other) is some(parent) {
    follows_restack(database, commit, after, name, beneath, parent)
  }
}

// Those on top of a scenario are just those within its children.
pub proof fn within_a_child(database: Database, name: Name, children: [Name]) {
  require database.is_stacked()
  require every child: Name { children.has(child) == database.is_child(child, name) }
  claim every member: Name {
    (member != name and database.is_within(member, name))
      == is_within_any(database, member, children)
  }

  prove every member: Name {
    (member != name and database.is_within(member, name))
      == is_within_any(database, member, children)
  } by {
    descends_by_a_child(database, name, children, member)
  }
}

proof fn descends_by_a_child(database: Database, name: Name, children: [Name], member: Name) {
  require database.is_stacked()
  require every child: Name { children.has(child) == database.is_child(child, name) }
  decreases database.depth(member)
  claim (member != name and database.is_within(member, name))
    == is_within_any(database, member, children)

  if database.parent_of(member) is some(parent) {
    descends_by_a_child(database, name, children, parent)
  }
}

// Rerunning a child, and then those on top of it, is what a rerun of its parent asks of them.
pub proof fn reruns_above_child(
  database: Database,
  commit: Commit,
  name: Name,
  shown: [Record],
  child: Name,
) {
  require database.is_stacked(), database.is_child(child, name)

  above = played(database.scenarios[child].steps, shown).records
  claim every member: Name {
    if member != child
        and database.is_within(member, child)
        and is_rerun(database, commit, child, above, member) {
      is_rerun(database, commit, name, shown, member)
    }
  }

  prove every member: Name {
    if member != child
        and database.is_within(member, child)
        and is_rerun(database, commit, child, above, member) {
      is_rerun(database, commit, name, shown, member)
    }
  } by {
    if database.parent_of(member) is some(parent) {
      shown_above_child(database, name, shown, child, parent)
    }
  }
}

proof fn shown_above_child(
  database: Database,
  name: Name,
  shown: [Record],
  child: Name,
  member: Name,
) {
  require database.is_stacked(), database.is_child(child, name)
  decreases database.depth(member)

  above = played(database.scenarios[child].steps, shown).records
  claim if database.is_within(member, child) {
    shown_above(database, name, shown, member) == shown_above(database, child, above, member)
  }

  if database.parent_of(member) is some(parent) {
    shown_above_child(database, name, shown, child, parent)
  }
}
