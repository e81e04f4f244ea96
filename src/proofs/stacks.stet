// Why the lists that a database works out are the ones that its claims describe.
part of database

proof fn chain_is_stack(database: Database, names: [Name]) {
  require database.is_stacked(), names.size > 0
  require database.scenarios.get(names[0])?.base is some(:snapshot(_))
  require every at in 1..names.size { database.is_child(names[at], names[at - 1]) }
  decreases names.size
  claim names == database.stack(names[names.size - 1])

  if names.size > 1 { chain_is_stack(database, names[..names.size - 1]) }
}

// A list that starts with a scenario, has only children of earlier ones and has all the children of
// each, has just those that are within it.
proof fn closure_is_family(database: Database, name: Name, names: [Name]) {
  require database.is_stacked(), names.first() == name
  require every at in 1..names.size {
    any parent in names[..at] { database.is_child(names[at], parent) }
  }

  require every parent in names {
    every child: Name {
      if database.is_child(child, parent) { names.has(child) }
    }
  }

  claim every member: Name { names.has(member) == database.is_within(member, name) }

  prove every member: Name { names.has(member) == database.is_within(member, name) } by {
    closure_has(database, name, names, member)
  }
}

proof fn closure_has(database: Database, name: Name, names: [Name], member: Name) {
  require database.is_stacked(), names.first() == name
  require every at in 1..names.size {
    any parent in names[..at] { database.is_child(names[at], parent) }
  }

  require every parent in names {
    every child: Name {
      if database.is_child(child, parent) { names.has(child) }
    }
  }

  decreases database.depth(member)
  claim names.has(member) == database.is_within(member, name)

  if database.parent_of(member) is some(parent) { closure_has(database, name, names, parent) }
}

proof fn leads_within(database: Database, member: Name, name: Name, levels: Int) {
  require database.is_stacked()
  decreases levels
  claim if database.leads_to(member, name, levels) { database.is_within(member, name) }

  if levels > 0 and database.parent_of(member) is some(parent) {
    leads_within(database, parent, name, levels - 1)
  }
}

// A child rests on all that its parent does.
pub proof fn child_rests_on(database: Database, child: Name, parent: Name, name: Name) {
  require database.is_child(child, parent)
  claim if database.rests_on(parent, name) { database.rests_on(child, name) }

  prove every levels: Levels {
    if database.leads_to(parent, name, levels.count) { database.rests_on(child, name) }
  } by {
    leads_to_rest(database, child, name, Levels { count: max(levels.count, 0) + 1 })
  }
}

proof fn leads_to_rest(database: Database, member: Name, name: Name, levels: Levels) {
  claim if database.leads_to(member, name, levels.count) { database.rests_on(member, name) }
}

proof fn family_rests_on(database: Database, name: Name, names: [Name]) {
  require names.first() == name
  require every at in 1..names.size {
    any parent in names[..at] { database.is_child(names[at], parent) }
  }

  decreases names.size
  claim every member in names { database.rests_on(member, name) }

  last = names.size - 1
  if last > 0 {
    family_rests_on(database, name, names[..last])
    prove every parent in names[..last] {
      if database.is_child(names[last], parent) { database.rests_on(names[last], name) }
    } by {
      if database.is_child(names[last], parent) {
        child_rests_on(database, names[last], parent, name)
      }
    }
  }
}

pub proof fn stack_has_plan(database: Database, name: Name, names: [Name]) {
  require database.is_stacked(), names == database.stack(name)
  require every member in names { database.scenarios.has(member) }
  decreases names.size
  claim names.flat_map(member => database.scenarios[member].steps) == database.plan(name)

  if database.parent_of(name) is some(parent) {
    stack_has_plan(database, parent, names[..names.size - 1])
  }
}

proof fn bottom_has_snapshot(database: Database, name: Name) {
  require database.is_stacked(), database.scenarios.has(name)
  decreases database.depth(name)
  claim database.scenarios.get(database.stack(name)[0]) is some(bottom)
    and database.records_of_base(bottom.base) == database.snapshot_under(name)

  if database.parent_of(name) is some(parent) { bottom_has_snapshot(database, parent) }
}

// Says that each parent is open, and older than its child.
pub spec fn is_ordered_by_age(database: Database, birth: fn(Name) -> Int) -> Bool {
  every name, scenario in database.scenarios {
    if scenario.base is :parent(parent) {
      database.scenarios.has(parent) and birth(parent) < birth(name)
    }
  }
}

pub proof fn older_parents_stack(database: Database, birth: fn(Name) -> Int) {
  require is_ordered_by_age(database, birth)
  claim database.is_stacked()

  prove every name, scenario in database.scenarios {
    if scenario.base is :parent(parent) { database.depth(parent) < database.depth(name) }
  } by {
    if scenario.base is :parent(parent) {
      depth_settles(database, birth, parent, database.scenarios.size - 1)
    }
  }
}

spec fn elders(entries: [MapEntry<Name, Scenario>], birth: fn(Name) -> Int, time: Int) -> Int {
  entries.count(entry => birth(entry.key) < time)
}

// A scenario has no more beneath it than are older than it, so a higher limit changes nothing.
proof fn depth_settles(database: Database, birth: fn(Name) -> Int, name: Name, limit: Int) {
  require is_ordered_by_age(database, birth)
  require limit >= elders(database.scenarios.entry_list(), birth, birth(name))
  decreases limit
  claim database.depth_up_to(name, limit) == database.depth_up_to(name, limit + 1)

  if database.scenarios.get(name)?.base is some(:parent(parent)) {
    depth_settles(database, birth, parent, limit - 1)
  }
}

pub proof fn carries_snapshots(before: Database, commit: Commit, after: Database, name: Name) {
  require before.becomes(commit, after)
  claim if commit.over(name, before.scenarios.get(name)) is some(saved)
      and saved.base is :snapshot(was) {
    after.scenarios.get(name) is some(scenario)
      and scenario.base is :snapshot(now)
      and after.view(now).records() == before.view(was).records()
      and if was.is_trimmed(before.live) { now.is_trimmed(after.live) }
  }

  if commit.over(name, before.scenarios.get(name)) is some(saved)
      and saved.base is :snapshot(was)
      and after.scenarios.get(name) is some(scenario)
      and scenario.base is :snapshot(now) {
    records.same_rows(after.view(now).records(), before.view(was).records())
  }
}
