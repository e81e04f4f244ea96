// All that a store holds. It only changes by `apply`, and a `Replay` of the log is proved to give
// the same.
import bytes { Bytes }
import ./records { Patch, Record, Records, View }
import ./steps { Outcome }
import ./syntax { Rule, Step }
import ./values { Key, Row }

part replay, stacks, proofs/stacks

pub type Name = Text

// A snapshot holds just the records in which it differs from the live ones. A stacked scenario has
// none of its own: its base is whatever its parent shows.
pub type Base = snapshot(Frozen<Patch>) | parent(Name)

// A snapshot of the live records as they are.
pub fn Base.current() -> Base { :snapshot(Frozen.of(Patch.new())) }

// `Database.is_sound` says how these fit together.
pub data Scenario { base: Base, steps: List<Step>, outcome: Outcome }

pub fn Scenario.sits_on(self, name: Str) -> Bool { @base is :parent(parent) and parent == name }

pub type Database {
  pub readonly live: Records,
  pub readonly scenarios: Map<Name, Scenario>,
  pub readonly rules: Map<Name, Rule>,
}

// One atomic change. It holds results and not requests, so reading the log reruns nothing.
// A scenario that's none is closed, and a rule that's none is removed. A scenario's snapshot here
// is over the live records before the commit.
pub data Commit {
  scenarios: Map<Name, Scenario?> = Map(),
  records: Patch = Patch.new(),
  rules: Map<Name, Rule?> = Map(),
  // What each parent that's promoted showed, over the live records after the commit. Its children
  // that stay open share that as their snapshot, so it's saved once, and they needn't be.
  handed_down: Map<Name, Frozen<Patch>> = Map(),
}

pub Commit is Bytes { is_saved = true }

pub fn Commit.is_empty(self) -> Bool {
  @scenarios.is_empty() and @records.is_empty() and @rules.is_empty() and @handed_down.is_empty()
}

pub spec type Subject = scenarios | records | rules

// Says that a commit changes nothing else, as is true of every command but a promotion. The pattern
// names each field, so that a new one can't be forgotten. `is_empty` will need it too.
pub spec fn Commit.changes_only(self, subject: Subject) -> Bool {
  Commit { scenarios, records, rules, handed_down } = self
  (subject == :scenarios or scenarios.is_empty())
    and (subject == :records or records.is_empty())
    and (subject == :rules or rules.is_empty())
    and handed_down.is_empty()
}

pub fn Commit.closes_a_scenario(self) -> Bool { @scenarios.any((_, changed) => changed is none) }

// Returns the snapshot that a scenario gets in place of its parent, if it does.
pub fn Commit.handed_to(self, scenario: Scenario) -> read Frozen<Patch>? {
  :parent(parent) = scenario.base else return none
  @handed_down.get(parent)
}

// What a commit makes of a scenario, if it's `before` without it, until anything is handed down.
pub spec fn Commit.over(self, name: Name, before: Scenario?) -> Scenario? {
  if @scenarios.get(name) is some(changed) { changed } else { before }
}

// What a commit makes of a rule, if it's `before` without it.
pub spec fn Commit.rule_over(self, name: Name, before: Rule?) -> Rule? {
  if @rules.get(name) is some(changed) { changed } else { before }
}

pub fn Database.new() -> Database {
  claim result.is_sound() and result.rules.is_empty()

  Database { live: Records.new(), scenarios: Map(), rules: Map() }
}

// Says that a scenario is the same one, and sits on the same records once `coming` is live.
spec fn is_carried(before: Scenario, after: Scenario, live: Records, coming: Patch) -> Bool {
  after.steps == before.steps
    and identical(after.outcome, before.outcome)
    and match (before.base, after.base) {
      (:parent(was), :parent(now)) => now == was
      (:snapshot(was), :snapshot(now)) => (every key: Key {
        now.over(key, coming.over(key, live.get(key))) == was.over(key, live.get(key))
      }) and if was.is_trimmed(live) { now.is_trimmed_after(live, coming) }
      else => false
    }
}

// Says the same, unless the commit hands the scenario a snapshot.
spec fn is_moved_on(before: Scenario, after: Scenario, live: Records, commit: Commit) -> Bool {
  snapshot = commit.handed_to(before) else return is_carried(before, after, live, commit.records)
  identical(after, Scenario { ..before, base: :snapshot(snapshot) })
}

// Says that `after` is what a commit makes of this database.
pub spec fn Database.becomes(self, commit: Commit, after: Database) -> Bool {
  // The live records change only as the commit says.
  (every key: Key {
    after.live.get(key) == commit.records.over(key, @live.get(key))
  })
    // So do the rules.
    and (every name: Name {
      after.rules.get(name) == commit.rule_over(name, @rules.get(name))
    })
    // So do the scenarios: a change to the live records doesn't show in any of them.
    and every name: Name {
      match commit.over(name, @scenarios.get(name)) {
        some(saved) =>
          after.scenarios.get(name) is some(now) and is_moved_on(saved, now, @live, commit)
        none => not after.scenarios.has(name)
      }
    }
}

pub fn Database.apply(edit self, commit: Commit) {
  claim (old self).becomes(commit, self)

  for name, changed in commit.scenarios {
    invariant every other: Name {
      before = (old @scenarios).get(other)
      identical(
        @scenarios.get(other),
        if _rest.has(other) { before } else { commit.over(other, before) },
      )
    }

    if changed is some(scenario) {
      @scenarios[name] = scenario
    } else {
      @scenarios.swap_remove(name)
    }
  }

  for _, edit scenario in @scenarios { scenario.move_on(@live, commit) }
  @live.apply(commit.records)
  amend(edit @rules, commit)
}

fn amend(edit rules: Map<Name, Rule>, commit: Commit) {
  claim every name: Name {
    rules.get(name) == commit.rule_over(name, (old rules).get(name))
  }

  for name, changed in commit.rules {
    if changed is some(rule) { rules[name] = rule } else { rules.swap_remove(name) }
  }
}

fn Scenario.move_on(edit self, live: Records, commit: Commit) {
  claim is_moved_on(old self, self, live, commit)

  if commit.handed_to(self) is some(snapshot) {
    @base = :snapshot(snapshot)
  } else if edit @base is :snapshot(snapshot) and not commit.records.is_empty() {
    snapshot.edit_value((edit patch) => patch.preserve(live, commit.records))
  }
}

pub fn Database.view(self, patch: Patch) -> View { View { live: @live, patch } }

pub spec fn Database.is_child(self, child: Str, parent: Str) -> Bool {
  @scenarios.get(child) is some(scenario) and scenario.base is :parent(on) and on == parent
}

// Returns the scenarios beneath this one, from the bottom up, and then this one.
pub fn Database.lineage(self, name: Str) -> List<Name> {
  claim result.last() == name and @scenarios.get(result[0])?.base is some(:snapshot(_))
  claim every at in 1..result.size { @is_child(result[at], result[at - 1]) }
  claim every member in result { @scenarios.has(member) }
  claim if @is_stacked() { result == @stack(name) } by { chain_is_stack(self, result) }

  var names: List<Name> = [name]
  while @scenarios[names[names.size - 1]].base is :parent(parent) { names.push(parent) }
  names.reverse()
  names
}

// Returns this scenario and all those on top of it, each after its parent.
pub fn Database.family(self, name: Str) -> List<Name> {
  claim result.first() == name
  claim every at in 1..result.size {
    any parent in result[..at] { @is_child(result[at], parent) }
  }

  claim every parent in result {
    every child: Name {
      if @is_child(child, parent) { result.has(child) }
    }
  }

  claim every member in result { @rests_on(member, name) } by {
    family_rests_on(self, name, result)
  }

  claim if @is_stacked() {
    every member: Name { result.has(member) == @is_within(member, name) }
  } by {
    closure_is_family(self, name, result)
  }

  var names: List<Name> = [name], done = 0
  while done < names.size {
    names.append(@children(names[done]))
    done += 1
  }

  names
}

pub fn Database.children(self, name: Str) -> List<Name> {
  claim every child: Name { result.has(child) == @is_child(child, name) }

  var names = List<Name>()
  for child, scenario in @scenarios {
    if scenario.sits_on(name) { names.push(child) }
  }

  names.sort()
  names
}

// Returns the snapshot at the bottom of a scenario's stack.
fn Database.snapshot_of(self, name: Str) -> read Patch {
  claim if @is_stacked() { @view(result).records() == @snapshot_under(name) } by {
    bottom_has_snapshot(self, name)
  }

  claim if @is_sound() { result.is_trimmed(@live) }

  bottom = @lineage(name)[0]
  :snapshot(snapshot) = @scenarios[bottom].base else panic("a stack ends in a snapshot")
  snapshot
}

// Returns the patch that shows what a scenario's steps run on.
pub fn Database.patch_of_base(self, base: Base) -> Patch {
  claim if @is_stacked() { @view(result).records() == @records_of_base(base) }

  match base {
    :snapshot(snapshot) => snapshot
    :parent(parent) => @patch_of(parent)
  }
}

// Returns the patch that shows a scenario's records.
pub fn Database.patch_of(self, name: Str) -> Patch {
  claim if @is_stacked() { @view(result).records() == @records_of(name) }

  var patch = @patch_of_base(@scenarios[name].base)
  spec base = patch
  patch.merge(@scenarios[name].outcome.changes)
  proof records.merges(base, @scenarios[name].outcome.changes, patch, @live.listed())
  patch
}

// Says whether a scenario shows any record of a table. Merging its stack's changes would cost as
// much as they hold, so this looks down through them for one that nothing above has changed.
pub fn Database.shows_table(self, name: Str, table_name: Str) -> Bool {
  nothing = Records.new()
  var above = List<read Patch>()
  for member in reverse @lineage(name) {
    changes = @scenarios[member].outcome.changes
    if shows_through(View { live: nothing, patch: changes }, table_name, above) { return true }
    above.push(changes)
  }

  shows_through(@view(@snapshot_of(name)), table_name, above)
}

fn shows_through(view: View, table_name: Str, above: [read Patch]) -> Bool {
  view.scan(table_name).any(record => not above.any(patch => patch.has(record.key)))
}

// Returns how many live records differ from the snapshot at the bottom of a scenario's stack.
pub fn Database.behind(self, name: Str) -> Size {
  claim if @is_sound() {
    records.is_count_of_differences(result, @snapshot_under(name), @live.listed())
      and (result == 0) == (@snapshot_under(name) == @live.listed())
  } by {
    records.size_counts_differences(@snapshot_of(name), @live)
  }

  @snapshot_of(name).size()
}

const records_per_dumped_commit = 4096

// Emits commits that rebuild this database from an empty one. They take the live records through
// each snapshot in turn and open its scenarios there, so that what snapshots share is saved once.
pub fn Database.dump(self, emit: fn(Commit)) {
  snapshots = @snapshots_in_order()
  var shown = if snapshots.first() is some(first) { copy first.patch } else { Patch.new() }
  var batch = Patch.new()
  for record in @view(shown).scan_all() {
    batch.put(record.key, :written(record.row))
    if batch.size() == records_per_dumped_commit {
      emit(Commit { records: replace(edit batch, Patch.new()) })
    }
  }

  emit(Commit { records: batch })

  for snapshot in snapshots {
    if snapshot.patch != shown {
      emit(Commit { records: @view(shown).changes_to(@view(snapshot.patch)) })
      shown = snapshot.patch
    }

    emit(saving(snapshot.name, @scenarios[snapshot.name], Base.current()))
  }

  emit(Commit { records: @view(shown).changes_to(@view(Patch.new())) })
  for name, scenario in @scenarios {
    if scenario.base is :parent(_) { emit(saving(name, scenario, scenario.base)) }
  }

  for name, rule in @rules { emit(Commit { rules: Map.of_pairs([(name, rule)]) }) }
}

fn saving(name: Str, scenario: Scenario, take base: Base) -> Commit {
  Commit { scenarios: Map.of_pairs([(name, Scenario { ..scenario, base })]) }
}

data Snapshot { name: Str, patch: read Patch, encoded: List<u8> }

// Any order would be right. This one has the stalest first, and equal ones side by side.
fn Database.snapshots_in_order(self) -> List<Snapshot> {
  var snapshots = List<Snapshot>()
  for name, scenario in @scenarios {
    if scenario.base is :snapshot(patch) {
      encoded = bytes.encode(Commit { records: patch })
      snapshots.push(Snapshot { name, patch, encoded })
    }
  }

  snapshots.sort_by(snapshot => (-snapshot.patch.size(), snapshot.encoded[..]))
  snapshots
}
