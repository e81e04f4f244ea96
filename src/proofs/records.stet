// Why a scan gives just the records that `View.get` finds.
part of records

spec fn as_records(entries: [Entry<Key, Row>]) -> [Record] {
  entries.map(entry => Record { key: entry.key, row: entry.value })
}

// Merges two lists that are in order of key.
spec fn overlay(records: [Record], changes: [Entry<Key, Change>]) -> [Record] {
  decreases records.size + changes.size
  claim every record in result {
    records.has(record) or any change in changes { change.key == record.key }
  }

  change = changes.first() else return records
  if records.size > 0 and sorted.lt(records[0].key, change.key) {
    return [records[0]] + overlay(records[1..], changes)
  }

  rest = if records.size > 0 and records[0].key == change.key { records[1..] } else { records }
  match change.value {
    :written(row) => [Record { key: change.key, row }] + overlay(rest, changes[1..])
    :deleted => overlay(rest, changes[1..])
  }
}

spec fn is_forward<V: Any>(entries: sorted.Iter<Key, V>) -> Bool {
  entries.is_valid() and not entries.is_reversed()
}

spec fn pending<V: Any>(next: Entry<Key, V>?, rest: sorted.Iter<Key, V>) -> [Entry<Key, V>] {
  if next is some(entry) { [entry] + rest.entries() } else { [] }
}

spec fn changed(changes: [Entry<Key, Change>], key: Key, beneath: Row?) -> Row? {
  at = sorted.index_of(changes, key)
  if at < 0 { return beneath }
  if changes[at].value is :written(row) { row } else { none }
}

proof fn overlay_is_in_order(records: [Record], changes: [Entry<Key, Change>]) {
  require is_in_order(records), sorted.is_ascending(changes)
  decreases records.size + changes.size
  claim is_in_order(overlay(records, changes))

  if changes.size == 0 { return }
  if records.size > 0 and sorted.lt(records[0].key, changes[0].key) {
    overlay_is_in_order(records[1..], changes)
    prove every change in changes { sorted.lt(records[0].key, change.key) }
    return
  }

  rest = if records.size > 0 and records[0].key == changes[0].key { records[1..] } else { records }
  overlay_is_in_order(rest, changes[1..])
  prove every change in changes[1..] { sorted.lt(changes[0].key, change.key) }
}

proof fn overlay_shows(records: [Record], changes: [Entry<Key, Change>], key: Key) {
  require is_in_order(records), sorted.is_ascending(changes)
  decreases records.size + changes.size
  claim row_in(overlay(records, changes), key) == changed(changes, key, row_in(records, key))

  if changes.size == 0 { return }
  if records.size > 0 and sorted.lt(records[0].key, changes[0].key) {
    overlay_shows(records[1..], changes, key)
    prove every change in changes { change.key != records[0].key }
    return
  }

  rest = if records.size > 0 and records[0].key == changes[0].key { records[1..] } else { records }
  overlay_shows(rest, changes[1..], key)
  prove every change in changes[1..] { change.key != changes[0].key }
}

// Two lists that are in order are equal if they have the same row for each key.
pub proof fn same_rows(a: [Record], b: [Record]) {
  require is_in_order(a), is_in_order(b), every key: Key { row_in(a, key) == row_in(b, key) }
  decreases a.size
  claim a == b

  if a.size > 0 { prove row_in(b, a[0].key) == a[0].row }
  if b.size > 0 { prove row_in(a, b[0].key) == b[0].row }
  if a.size == 0 or b.size == 0 { return }
  prove every record in a[1..] { sorted.lt(a[0].key, record.key) }
  prove every record in b[1..] { sorted.lt(b[0].key, record.key) }

  same_rows(a[1..], b[1..])
}

pub proof fn changes_nothing(patch: Patch, records: [Record]) {
  about patch.applied_to(records)
  claim if patch.is_empty() { patch.applied_to(records) == records }
}

// Merging two patches is the same as applying one and then the other.
pub proof fn merges(first: Patch, later: Patch, both: Patch, records: [Record]) {
  require is_in_order(records), is_merged(first, later, both)
  claim both.applied_to(records) == later.applied_to(first.applied_to(records))

  same_rows(both.applied_to(records), later.applied_to(first.applied_to(records)))
}

proof fn table_is_in_order(records: [Record], table_name: Str) {
  require is_in_order(records)
  claim is_in_order(table_in(records, table_name))
}

proof fn table_shows(records: [Record], table_name: Str, key: Key) {
  claim row_in(table_in(records, table_name), key)
    == if key.table_name == table_name { row_in(records, key) } else { none }
}

proof fn no_name_between(name: [u8], other: [u8]) {
  claim (not other.less(name) and other.less(name + [0])) == (other == name)
  claim name.less(name + [0])
  decreases name.size

  if name.size > 0 and other.size > 0 and name[0] == other[0] {
    no_name_between(name[1..], other[1..])
  }
}

proof fn bounds_hold_table(first: Key, end: Key, key: Key) {
  require first.id == Id.lowest(), end.id == Id.lowest()
  require end.table_name.bytes == first.table_name.bytes + [0]
  claim (not sorted.lt(key, first) and sorted.lt(key, end)) == (key.table_name == first.table_name)

  no_name_between(first.table_name, key.table_name)
}

// Says that `part` has just those entries of `whole` that are in one table.
spec fn is_table_of<V: Any>(
  part: [Entry<Key, V>],
  whole: [Entry<Key, V>],
  table_name: Str,
) -> Bool {
  sorted.is_ascending(part)
    and (every entry in part {
      entry.key.table_name == table_name and sorted.has_entry(whole, entry)
    })
    and every entry in whole {
      if entry.key.table_name == table_name { sorted.has_entry(part, entry) }
    }
}

proof fn rows_show(entries: [Entry<Key, Row>], key: Key) {
  claim row_in(as_records(entries), key)
    == if sorted.index_of(entries, key) >= 0 {
      some(entries[sorted.index_of(entries, key)].value)
    } else {
      none
    }
}

proof fn scans_table(
  view: View,
  table_name: Str,
  rows: [Entry<Key, Row>],
  changes: [Entry<Key, Change>],
) {
  require is_table_of(rows, view.live.rows.entries(), table_name)
  require is_table_of(changes, view.patch.changes.entries(), table_name)
  claim overlay(as_records(rows), changes) == table_in(view.records(), table_name)

  scanned = overlay(as_records(rows), changes)
  wanted = table_in(view.records(), table_name)
  prove is_in_order(as_records(rows))
  overlay_is_in_order(as_records(rows), changes)
  table_is_in_order(view.records(), table_name)
  prove every key: Key { row_in(scanned, key) == row_in(wanted, key) } by {
    overlay_shows(as_records(rows), changes, key)
    table_shows(view.records(), table_name, key)
    rows_show(rows, key)
    if key.table_name == table_name {
      prove row_in(as_records(rows), key) == view.live.get(key)
      prove changed(changes, key, view.live.get(key)) == view.patch.over(key, view.live.get(key))
    } else {
      prove sorted.index_of(rows, key) < 0 and sorted.index_of(changes, key) < 0
    }
  }

  same_rows(scanned, wanted)
}

// A trimmed patch has an entry for each record that differs from the live one, and for no other.
pub proof fn size_counts_differences(patch: Patch, live: Records) {
  require patch.is_trimmed(live)
  claim is_count_of_differences(patch.size(), View { live, patch }.records(), live.listed())
  claim (patch.size() == 0) == (View { live, patch }.records() == live.listed())

  entries = patch.changes.entries()
  prove are_differences(
    entries.map(entry => entry.key),
    View { live, patch }.records(),
    live.listed(),
  )
}

// No two records of a list that's in order have the same key.
pub proof fn has_own_rows(records: [Record]) {
  require is_in_order(records)
  claim every record in records { row_in(records, record.key) == record.row }
}
