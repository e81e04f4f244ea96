import ./helpers { key_of, patch_of, row_of }
import ./values { Value }

// There are few keys, so that writes often meet, and one table's name starts with another's.
type TableName = loom | looms | order
type Small = Int where 0 <= it <= 3
data Write { table_name: TableName, id: Small, value: Small? }

fn Write.key(self) -> Key {
  key_of(@table_name.name, if @id == 3 { :text("x") } else { :number(@id - 1) })
}

fn Write.row(self) -> Row? { row_of(:number(try @value)) }

fn as_patch(writes: [Write]) -> Patch {
  patch_of(writes.map(write => (write.key(), write.value.map(n => Value.number(n)))))
}

fn records_of(writes: [Write]) -> Records {
  var records = Records.new()
  records.apply(as_patch(writes))
  records
}

fn pairs_in(scan: Scan) -> List<(Key, Row)> {
  var found = List<(Key, Row)>()
  for record in copy scan { found.push((record.key, record.row)) }
  found
}

test "a view shows the last write to each key, in order" (
  first: List<Write>,
  second: List<Write>,
  third: List<Write>,
  fourth: List<Write>,
) {
  var live = records_of(first), patch = as_patch(third)
  live.apply(as_patch(second))
  patch.merge(as_patch(fourth))
  view = View { live, patch }

  writes = first + second + third + fourth
  var expected = List<(Key, Row)>()
  for at, write in writes {
    if writes[at + 1..].any(later => later.key() == write.key()) { continue }
    expect view.get(write.key()) == write.row()
    if write.row() is some(row) { expected.push((write.key(), row)) }
  }

  expected.sort_by(pair => pair.0)
  expect pairs_in(view.scan_all()) == expected
  for name in TableName.all {
    expect pairs_in(view.scan(name.name)) == expected.filter(pair => pair.0.table_name == name.name)
  }
}

test "a preserved patch shows the same records after the live ones change" (
  first: List<Write>,
  own: List<Write>,
  later: List<Write>,
) {
  var live = records_of(first), patch = as_patch(own)
  before = pairs_in(View { live, patch }.scan_all())
  patch.preserve(live, as_patch(later))
  live.apply(as_patch(later))
  expect pairs_in(View { live, patch }.scan_all()) == before
}
