// Loads a database from its commits. Applying them one by one would take each change to the live
// records through every snapshot. This takes it through one patch, and mends each snapshot once.
part of database

// A new era begins when a scenario is saved. Its patch shows the live records as they were when it
// began, over those at its end. Each scenario is as it was saved, at the start of its era.
pub type Replay {
  live: Records,
  scenarios: Map<Name, Scenario>,
  rules: Map<Name, Rule>,
  era_of: Map<Name, Size>,
  eras: List<Patch>,
}

// What a key's record was when this era began, if it's `now` at the end of the last.
spec fn rewound(eras: [Patch], era: Int, key: Key, now: Row?) -> Row? {
  if eras.size <= max(era, 0) { return now }
  rewound(eras[..eras.size - 1], era, key, eras[eras.size - 1].over(key, now))
}

// Says that this is the database that applying the commits so far would have made.
pub spec fn Replay.stands_for(self, database: Database) -> Bool {
  (every key: Key { @live.get(key) == database.live.get(key) })
    and (every name: Name { @rules.get(name) == database.rules.get(name) })
    and every name: Name {
      match database.scenarios.get(name) {
        some(scenario) => @scenarios.get(name) is some(saved)
          and @era_of.get(name) is some(era)
          and era < @eras.size
          and is_kept(scenario, saved, @live, @eras, era)
        none => not @scenarios.has(name)
      }
    }
}

spec fn is_kept(
  scenario: Scenario,
  saved: Scenario,
  live: Records,
  eras: [Patch],
  era: Int,
) -> Bool {
  saved.steps == scenario.steps
    and identical(saved.outcome, scenario.outcome)
    and match (scenario.base, saved.base) {
      (:parent(now), :parent(was)) => now == was
      (:snapshot(now), :snapshot(was)) => every key: Key {
        now.over(key, live.get(key)) == was.over(key, rewound(eras, era, key, live.get(key)))
      }
      else => false
    }
}

pub fn Replay.new() -> Replay {
  claim result.stands_for(Database.new())

  Replay { live: Records.new(), scenarios: Map(), rules: Map(), era_of: Map(), eras: [] }
}

pub fn Replay.add(edit self, commit: Commit) {
  claim every before: Database, after: Database {
    if (old self).stands_for(before) and before.becomes(commit, after) { @stands_for(after) }
  }

  if not commit.scenarios.is_empty() { @eras.push(Patch.new()) }
  spec eras = @eras
  prove every era in 0..(old @eras).size {
    every key: Key {
      rewound(eras, era, key, @live.get(key)) == rewound(old @eras, era, key, @live.get(key))
    }
  }

  prove if not commit.scenarios.is_empty() {
    every key: Key {
      rewound(eras, eras.size - 1, key, @live.get(key)) == @live.get(key)
    }
  }

  for name, changed in commit.scenarios {
    invariant every other: Name {
      before = (old @scenarios).get(other)
      identical(
        @scenarios.get(other),
        if _rest.has(other) { before } else { commit.over(other, before) },
      )
    }

    invariant every other: Name {
      is_saved = not _rest.has(other) and commit.scenarios.get(other) is some(some(_))
      @era_of.get(other) == if is_saved { some(@eras.size - 1) } else { (old @era_of).get(other) }
    }

    if changed is some(scenario) {
      @scenarios[name] = scenario
      @era_of[name] = @eras.size - 1
    } else {
      @scenarios.swap_remove(name)
    }
  }

  // With no scenario open, nobody needs the records as they were.
  if @scenarios.is_empty() { @eras.clear() }
  advance(edit @live, edit @eras, commit.records)
  amend(edit @rules, commit)
  if not commit.handed_down.is_empty() { @hand_down(commit) }
}

// These snapshots are over the records that the commit left, so they begin an era of their own.
fn Replay.hand_down(edit self, commit: Commit) {
  claim identical(@live, old @live) and identical(@rules, old @rules)
  claim @eras.size == (old @eras).size + 1
  claim every era in 0..@eras.size {
    every key: Key {
      rewound(@eras, era, key, @live.get(key)) == rewound(old @eras, era, key, @live.get(key))
    }
  }

  claim every name: Name {
    if (old @scenarios).get(name) is some(saved) and commit.handed_to(saved) is some(snapshot) {
      identical(@scenarios.get(name), some(Scenario { ..saved, base: :snapshot(snapshot) }))
        and @era_of.get(name) == (old @eras).size
    } else {
      identical(@scenarios.get(name), (old @scenarios).get(name))
        and @era_of.get(name) == (old @era_of).get(name)
    }
  }

  @eras.push(Patch.new())
  for name, scenario in @scenarios {
    invariant every other: Name {
      is_handed = not _rest.has(other)
        and @scenarios.get(other) is some(saved)
        and commit.handed_to(saved) is not none
      @era_of.get(other) == if is_handed { some(@eras.size - 1) } else { (old @era_of).get(other) }
    }

    if commit.handed_to(scenario) is not none { @era_of[name] = @eras.size - 1 }
  }

  for _, edit scenario in @scenarios {
    if commit.handed_to(scenario) is some(snapshot) { scenario.base = :snapshot(snapshot) }
  }
}

fn advance(edit live: Records, edit eras: List<Patch>, coming: Patch) {
  claim eras.size == (old eras).size
  claim every key: Key { live.get(key) == coming.over(key, (old live).get(key)) }
  claim every era in 0..eras.size {
    every key: Key {
      rewound(eras, era, key, live.get(key)) == rewound(old eras, era, key, (old live).get(key))
    }
  }

  if edit eras.last() is some(era) { era.preserve(live, coming) }
  live.apply(coming)
}

pub fn Replay.finish(take self) -> Database {
  claim every database: Database {
    if (old self).stands_for(database) { database.becomes(Commit {}, result) }
  }

  var since = Patch.new()
  while @eras.pop() is some(era) {
    invariant @eras.size <= (old @eras).size
    invariant every earlier in 0..=@eras.size {
      every key: Key {
        rewound(old @eras, earlier, key, @live.get(key))
          == rewound(@eras, earlier, key, since.over(key, @live.get(key)))
      }
    }

    invariant every name: Name { (old self).is_mended(name, @scenarios.get(name), @eras.size) }

    since.merge(era)
    spec before = @scenarios
    for name, edit scenario in @scenarios {
      if @era_of[name] == @eras.size { scenario.catch_up(since, @live) }
    }

    prove every name, was in before {
      @scenarios.get(name) is some(now)
        and if @era_of.get(name) == @eras.size {
          is_caught_up(was, now, since, @live)
        } else {
          identical(now, was)
        }
    }

    prove every key: Key {
      rewound(old @eras, @eras.size, key, @live.get(key)) == since.over(key, @live.get(key))
    }
  }

  Database { live: take @live, scenarios: take @scenarios, rules: take @rules }
}

// Says what `finish` has made of a scenario, once it has gone back as far as this era.
spec fn Replay.is_mended(self, name: Name, now: Scenario?, reached: Int) -> Bool {
  saved = @scenarios.get(name) else return now is none
  scenario = now else return false
  era = @era_of.get(name) else return true
  if era < reached { return identical(scenario, saved) }
  era >= @eras.size
    or (is_kept(scenario, saved, @live, @eras, era)
      and if scenario.base is :snapshot(snapshot) { snapshot.is_trimmed(@live) })
}

// `since` shows the live records as they were when the scenario was saved.
fn Scenario.catch_up(edit self, since: Patch, live: Records) {
  claim is_caught_up(old self, self, since, live)

  if edit @base is :snapshot(snapshot) {
    snapshot = Frozen.of(since.merged(snapshot).trimmed(live))
  }
}

spec fn is_caught_up(before: Scenario, after: Scenario, since: Patch, live: Records) -> Bool {
  after.steps == before.steps
    and identical(after.outcome, before.outcome)
    and match (before.base, after.base) {
      (:parent(was), :parent(now)) => now == was
      (:snapshot(was), :snapshot(now)) => now.is_trimmed(live) and every key: Key {
        now.over(key, live.get(key)) == was.over(key, since.over(key, live.get(key)))
      }
      else => false
    }
}
