// The live records are stored once. Every other state, whether it's an old snapshot or the result
// of a scenario, is a patch that's read over them.
import sorted { Entry, SortedMap }
import ./values { Id, Key, Row }

part proofs/records

pub type Records { rows: SortedMap<Key, Row> }
  claim @rows.is_valid()

pub fn Records.new() -> Records { Records { rows: SortedMap.new() } }

pub fn Records.get(self, key: Key) -> read Row? { @rows.get(key) }

pub fn Records.size(self) -> Size { @rows.size }

pub fn Records.apply(edit self, patch: Patch) {
  claim every key: Key { @get(key) == patch.over(key, (old self).get(key)) }

  for entry in patch.changes.iter() {
    invariant @rows.is_valid()
    invariant _rest.is_valid() and is_rest_of(_rest.entries(), patch)
    invariant every key: Key {
      @rows.get(key)
        == if is_done(key, _rest.entries()) {
          patch.over(key, (old self).get(key))
        } else {
          (old self).get(key)
        }
    }

    match entry.value {
      :written(row) => _ = @rows.put(entry.key, row)
      :deleted => _ = @rows.remove(entry.key)
    }
  }
}

pub type Change = written(Row) | deleted

pub fn Change.to_row(self) -> read Row? {
  match self {
    :written(row) => row
    :deleted => none
  }
}

pub fn Change.of_row(row: read Row?) -> Change {
  if row is some(found) { :written(found) } else { :deleted }
}

// What some records become. It says nothing about the others.
pub type Patch { changes: SortedMap<Key, Change> }
  claim @changes.is_valid()

pub Patch is StandIn {
  fn stand_in(self) -> List<(Key, Change)> { @changes.iter().map((key, change) => (key, change)) }

  fn from_stand_in(take pairs: List<(Key, Change)>) -> Patch? {
    var patch = Patch.new()
    for (key, change) in take pairs { patch.put(key, change) }
    patch
  }
}

pub fn Patch.new() -> Patch { Patch { changes: SortedMap.new() } }

// What a key's record is under this patch, if it's `beneath` without it.
pub spec fn Patch.over(self, key: Key, beneath: Row?) -> Row? {
  match @changes.get(key) {
    some(:written(row)) => row
    some(:deleted) => none
    none => beneath
  }
}

// These two describe a loop over a patch, which has `rest` still to visit.
spec fn is_rest_of(rest: [Entry<Key, Change>], patch: Patch) -> Bool {
  rest.size <= patch.changes.entries().size
    and rest == patch.changes.entries()[patch.changes.entries().size - rest.size..]
}

spec fn is_done(key: Key, rest: [Entry<Key, Change>]) -> Bool {
  every entry in rest { entry.key != key }
}

pub fn Patch.is_empty(self) -> Bool { @changes.is_empty() }

pub fn Patch.size(self) -> Size { @changes.size }

pub fn Patch.has(self, key: Key) -> Bool { @changes.has(key) }

pub fn Patch.put(edit self, take key: Key, take change: Change) { _ = @changes.put(key, change) }

// Adds a later patch, which wins wherever both have a key.
pub fn Patch.merge(edit self, later: Patch) {
  claim is_merged(old self, later, self)

  for entry in later.changes.iter() {
    invariant _rest.is_valid() and is_rest_of(_rest.entries(), later)
    invariant every key: Key {
      @changes.get(key)
        == if is_done(key, _rest.entries()) {
          later.changes.get(key) else (old @changes).get(key)
        } else {
          (old @changes).get(key)
        }
    }

    @put(entry.key, entry.value)
  }
}

pub spec fn is_merged(first: Patch, later: Patch, both: Patch) -> Bool {
  every key: Key {
    both.changes.get(key) == (later.changes.get(key) else first.changes.get(key))
  }
}

pub fn Patch.merged(self, later: Patch) -> Patch {
  claim is_merged(self, later, result)

  var both = copy self
  both.merge(later)
  both
}

// Says that a patch holds no record that's the same as the live one.
pub spec fn Patch.is_trimmed(self, live: Records) -> Bool {
  every key: Key {
    not @changes.has(key) or @over(key, live.get(key)) != live.get(key)
  }
}

// Returns a patch that shows the same records, and holds only those that differ from the live ones.
pub fn Patch.trimmed(self, live: Records) -> Patch {
  claim every key: Key { result.over(key, live.get(key)) == @over(key, live.get(key)) }
  claim result.is_trimmed(live)

  var trimmed = Patch.new()
  for entry in @changes.iter() {
    invariant trimmed.is_trimmed(live)
    invariant _rest.is_valid() and is_rest_of(_rest.entries(), self)
    invariant every key: Key {
      if is_done(key, _rest.entries()) {
        trimmed.over(key, live.get(key)) == @over(key, live.get(key))
      } else {
        trimmed.changes.get(key) is none
      }
    }

    if entry.value.to_row() != live.get(entry.key) { trimmed.put(entry.key, entry.value) }
  }

  trimmed
}

// Says that a patch will be trimmed once `coming` is applied to the live records.
pub spec fn Patch.is_trimmed_after(self, live: Records, coming: Patch) -> Bool {
  every key: Key {
    not @changes.has(key) or @over(key, none) != coming.over(key, live.get(key))
  }
}

// Says that it will show these records then, too.
pub spec fn Patch.shows_after(self, live: Records, coming: Patch, shown: [Record]) -> Bool {
  @is_trimmed_after(live, coming) and every key: Key {
    @over(key, coming.over(key, live.get(key))) == row_in(shown, key)
  }
}

// Call this just before `coming` is applied to the live records, to keep showing what they were.
pub fn Patch.preserve(edit self, live: Records, coming: Patch) {
  claim every key: Key {
    @over(key, coming.over(key, live.get(key))) == (old self).over(key, live.get(key))
  }

  claim if (old self).is_trimmed(live) { @is_trimmed_after(live, coming) }

  for entry in coming.changes.iter() {
    invariant every key: Key {
      if (old self).is_trimmed(live) and is_done(key, _rest.entries()) and @changes.has(key) {
        @over(key, none) != coming.over(key, live.get(key))
      }
    }

    invariant @changes.is_valid()
    invariant _rest.is_valid() and is_rest_of(_rest.entries(), coming)
    invariant every key: Key {
      if is_done(key, _rest.entries()) {
        @over(key, coming.over(key, live.get(key))) == (old self).over(key, live.get(key))
      } else {
        @changes.get(key) == (old @changes).get(key)
      }
    }

    shown = Change.of_row(View { live, patch: self }.get(entry.key))
    if shown == entry.value { _ = @changes.remove(entry.key) } else { @put(entry.key, shown) }
  }
}

// Adds a later patch to one that's read over `beneath`, and leaves out what that shows already.
pub fn Patch.merge_over(edit self, later: Patch, beneath: View) {
  claim every key: Key {
    @over(key, beneath.get(key)) == later.over(key, (old self).over(key, beneath.get(key)))
  }

  claim if (old self).is_trimmed_after(beneath.live, beneath.patch) {
    @is_trimmed_after(beneath.live, beneath.patch)
  }

  for entry in later.changes.iter() {
    invariant @changes.is_valid()
    invariant _rest.is_valid() and is_rest_of(_rest.entries(), later)
    invariant if (old self).is_trimmed_after(beneath.live, beneath.patch) {
      @is_trimmed_after(beneath.live, beneath.patch)
    }

    invariant every key: Key {
      if is_done(key, _rest.entries()) {
        @over(key, beneath.get(key)) == later.over(key, (old self).over(key, beneath.get(key)))
      } else {
        @changes.get(key) == (old @changes).get(key)
      }
    }

    if entry.value.to_row() == beneath.get(entry.key) {
      _ = @changes.remove(entry.key)
    } else {
      @put(entry.key, entry.value)
    }
  }
}

// The live records as they look through a patch.
pub data View { live: read Records, patch: read Patch }

// All the records that a view shows, in order of key. Claims compare these, since many different
// pairs of live records and a patch show the same ones.
pub spec fn View.records(self) -> [Record] { @patch.applied_to(@live.listed()) }

pub spec fn Records.listed(self) -> [Record] {
  opaque

  claim is_in_order(result)
  claim every key: Key { row_in(result, key) == @get(key) }

  as_records(@rows.entries())
}

pub spec fn Patch.applied_to(self, records: [Record]) -> [Record] {
  opaque

  claim if is_in_order(records) { is_in_order(result) } by {
    overlay_is_in_order(records, @changes.entries())
  }

  claim if is_in_order(records) {
    every key: Key { row_in(result, key) == @over(key, row_in(records, key)) }
  } by {
    prove every key: Key { row_in(result, key) == @over(key, row_in(records, key)) } by {
      overlay_shows(records, @changes.entries(), key)
    }
  }

  overlay(records, @changes.entries())
}

pub spec fn with_change(records: [Record], key: Key, change: Change) -> [Record] {
  opaque

  claim if is_in_order(records) {
    is_in_order(result) and every other: Key {
      row_in(result, other) == if other == key { change.to_row() } else { row_in(records, other) }
    }
  } by {
    overlay_is_in_order(records, [Entry { key, value: change }])
    prove every other: Key {
      row_in(result, other) == if other == key { change.to_row() } else { row_in(records, other) }
    } by {
      overlay_shows(records, [Entry { key, value: change }], other)
    }
  }

  overlay(records, [Entry { key, value: change }])
}

pub spec fn is_in_order(records: [Record]) -> Bool {
  opaque
  every later in 0..records.size {
    every earlier in 0..later { sorted.lt(records[earlier].key, records[later].key) }
  }
}

pub spec fn row_in(records: [Record], key: Key) -> Row? {
  claim (result is none) == every record in records { record.key != key }
  claim if result is some(row) {
    any record in records { record.key == key and record.row == row }
  }

  first = records.first() else return none
  if first.key == key { first.row } else { row_in(records[1..], key) }
}

// Says that two lists have different rows for just this many keys.
pub spec fn is_count_of_differences(count: Int, a: [Record], b: [Record]) -> Bool {
  any keys: List<Key> { keys.size == count and are_differences(keys, a, b) }
}

spec fn are_differences(keys: [Key], a: [Record], b: [Record]) -> Bool {
  (every later in 0..keys.size {
    every earlier in 0..later { keys[earlier] != keys[later] }
  }) and every key: Key { keys.has(key) == (row_in(a, key) != row_in(b, key)) }
}

pub spec fn table_in(records: [Record], table_name: Str) -> [Record] {
  records.filter(record => record.key.table_name == table_name)
}

pub fn View.get(self, key: Key) -> read Row? {
  claim result == @patch.over(key, @live.get(key))
  claim result == row_in(@records(), key)

  if @patch.changes.get(key) is some(change) { change.to_row() } else { @live.get(key) }
}

// Returns the records of one table, in order of id.
pub fn View.scan(self, table_name: Str) -> Scan {
  claim result.remaining() == table_in(@records(), table_name)

  first = Key { table_name, id: Id.lowest() }

  // No name sorts between this one and the table's own.
  end = Key { table_name: "{table_name}\0", id: Id.lowest() }
  rows = @live.rows.iter().at_least(first).less_than(end)
  changes = @patch.changes.iter().at_least(first).less_than(end)
  prove every key: Key {
    (not sorted.lt(key, first) and sorted.lt(key, end)) == (key.table_name == table_name)
  } by {
    bounds_hold_table(first, end, key)
  }

  proof scans_table(self, table_name, rows.entries(), changes.entries())
  Scan.new(rows, changes)
}

// Returns every record, in order of table and id.
pub fn View.scan_all(self) -> Scan {
  claim result.remaining() == @records()

  Scan.new(@live.rows.iter(), @patch.changes.iter())
}

// Returns the keys of the records that differ, in order. Both views are of the same live records.
pub fn View.differences(self, other: View) -> List<Key> {
  proved require identical(@live, other.live)
  claim every key: Key {
    result.has(key) == (row_in(@records(), key) != row_in(other.records(), key))
  }

  @patch.merged(other.patch).changes.keys().filter(key => @get(key) != other.get(key))
}

// Returns the changes that would make this view show what the other does.
pub fn View.changes_to(self, other: View) -> Patch {
  proved require identical(@live, other.live)
  claim every key: Key {
    result.over(key, row_in(@records(), key)) == row_in(other.records(), key)
  }

  var changes = Patch.new()
  keys = @differences(other)
  for at, key in keys {
    invariant every each: Key {
      changes.over(each, @get(each))
        == if keys[..at].has(each) { other.get(each) } else { @get(each) }
    }

    changes.put(key, Change.of_row(other.get(key)))
  }

  changes
}

// Returns a patch that takes `changes` off again, once they've been laid on this view.
pub fn View.covered_by(self, changes: Patch) -> Patch {
  claim every key: Key { result.over(key, changes.over(key, @get(key))) == @get(key) }

  var covered = Patch.new()
  for entry in changes.changes.iter() {
    invariant _rest.is_valid() and is_rest_of(_rest.entries(), changes)
    invariant every key: Key {
      if is_done(key, _rest.entries()) {
        covered.over(key, changes.over(key, @get(key))) == @get(key)
      }
    }

    covered.put(entry.key, Change.of_row(@get(entry.key)))
  }

  covered
}

pub data Record { key: read Key, row: read Row }

// Merges a range of the live records with the same range of a patch.
pub type Scan {
  rows: sorted.Iter<Key, Row>,
  changes: sorted.Iter<Key, Change>,
  next_row: read Entry<Key, Row>?,
  next_change: read Entry<Key, Change>?,
}
  claim is_forward(@rows) and is_forward(@changes)

// The records that a scan has yet to give.
pub spec fn Scan.remaining(self) -> [Record] {
  overlay(as_records(pending(@next_row, @rows)), pending(@next_change, @changes))
}

fn Scan.new(take rows: sorted.Iter<Key, Row>, take changes: sorted.Iter<Key, Change>) -> Scan {
  proved require is_forward(rows) and is_forward(changes)
  claim result.remaining() == overlay(as_records(rows.entries()), changes.entries())

  next_row = rows.next()
  next_change = changes.next()
  Scan { rows, changes, next_row, next_change }
}

pub Scan is Iterator {
  fn next(edit self) -> Record? {
    claim (old self).remaining()
      == if result is some(record) { [record] + @remaining() } else { [] }

    while @next_change is some(change) {
      invariant @remaining() == (old self).remaining()

      if @next_row is some(row) {
        if row.key < change.key { break }
        if row.key == change.key { @next_row = @rows.next() }
      }

      @next_change = @changes.next()
      if change.value is :written(row) { return Record { key: change.key, row } }
    }

    row = try @next_row
    @next_row = @rows.next()
    Record { key: row.key, row: row.value }
  }
}
