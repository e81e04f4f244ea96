// The terms in which claims speak of a database. None of this runs.
part of database

// What a database always satisfies. It isn't a claim on the type, since one that's being read back
// from a checkpoint may have a child before its parent. An empty one is sound, and each command's
// commit keeps it so.
pub spec fn Database.is_sound(self) -> Bool {
  @is_stacked() and every _, scenario in @scenarios {
    steps.is_run(scenario.steps, @records_of_base(scenario.base), scenario.outcome)
      and if scenario.base is :snapshot(snapshot) { snapshot.is_trimmed(@live) }
  }
}

// Says that every parent is open, and that no scenario is beneath itself.
pub spec fn Database.is_stacked(self) -> Bool {
  every name, scenario in @scenarios {
    if scenario.base is :parent(parent) { @scenarios.has(parent) and @depth(parent) < @depth(name) }
  }
}

// How many scenarios are beneath this one. In a cycle, it stops at the number that are open.
pub spec fn Database.depth(self, name: Name) -> Int {
  opaque

  claim 0 <= result <= @scenarios.size

  @depth_up_to(name, @scenarios.size)
}

spec fn Database.depth_up_to(self, name: Name, limit: Int) -> Int {
  decreases limit
  claim 0 <= result <= max(limit, 0)

  if limit > 0 and @scenarios.get(name)?.base is some(:parent(parent)) {
    1 + @depth_up_to(parent, limit - 1)
  } else {
    0
  }
}

// The test of depth never fails if `is_stacked`. It makes the recursions below end on any database.
pub spec fn Database.parent_of(self, name: Name) -> Name? {
  scenario = @scenarios.get(name) else return none
  :parent(parent) = scenario.base else return none
  if @depth(parent) < @depth(name) { parent } else { none }
}

// The scenarios beneath this one, from the bottom up, and then this one.
pub spec fn Database.stack(self, name: Name) -> [Name] {
  decreases @depth(name)
  claim result.size > 0 and result[result.size - 1] == name
  claim every member in result { member == name or @depth(member) < @depth(name) }

  if @parent_of(name) is some(parent) { @stack(parent) + [name] } else { [name] }
}

// Says that `member` is this scenario, or is somewhere on top of it.
pub spec fn Database.is_within(self, member: Name, name: Name) -> Bool { @stack(member).has(name) }

// Says the same of any database, even one with a cycle or a missing parent: following `member`'s
// parents leads to this scenario.
pub spec fn Database.rests_on(self, member: Name, name: Name) -> Bool {
  opaque

  claim if member == name { result }
  claim if result and @is_stacked() { @is_within(member, name) } by {
    prove every levels: Levels {
      if @leads_to(member, name, levels.count) { @is_within(member, name) }
    } by {
      leads_within(self, member, name, levels.count)
    }
  }

  any levels: Levels { @leads_to(member, name, levels.count) }
}

spec data Levels { count: Int }  // An `any` over a bare Int would stop at 64 bits.

spec fn Database.leads_to(self, member: Name, name: Name, levels: Int) -> Bool {
  decreases levels

  member == name
    or (levels > 0
      and @scenarios.get(member)?.base is some(:parent(parent))
      and @leads_to(parent, name, levels - 1))
}

// The steps of the scenarios beneath this one, from the bottom up, and then its own.
pub spec fn Database.plan(self, name: Name) -> [Step] {
  decreases @depth(name)

  scenario = @scenarios.get(name) else return []
  if @parent_of(name) is some(parent) { @plan(parent) + scenario.steps } else { scenario.steps }
}

// The records that a scenario shows.
pub spec fn Database.records_of(self, name: Name) -> [Record] {
  decreases @depth(name)
  claim records.is_in_order(result)

  scenario = @scenarios.get(name) else return @live.listed()
  scenario.outcome.changes.applied_to(match scenario.base {
    :snapshot(snapshot) => @view(snapshot).records()
    :parent(_) => if @parent_of(name) is some(parent) {
      @records_of(parent)
    } else {
      @live.listed()
    }
  })
}

// The records that a scenario's steps run on.
pub spec fn Database.records_of_base(self, base: Base) -> [Record] {
  match base {
    :snapshot(snapshot) => @view(snapshot).records()
    :parent(parent) => @records_of(parent)
  }
}

// The records in the snapshot at the bottom of a scenario's stack.
pub spec fn Database.snapshot_under(self, name: Name) -> [Record] {
  decreases @depth(name)

  if @parent_of(name) is some(parent) { return @snapshot_under(parent) }
  scenario = @scenarios.get(name) else return @live.listed()
  @records_of_base(scenario.base)
}
