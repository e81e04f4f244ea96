import ./values { Field }

// There are few keys, so that writes often meet, and one table's name starts with another's.
type TableName = loom | looms | order
type Small = Int where 0 <= it <= 3
data Write { table_name: TableName, id: Small, value: Small? }

fn Write.key(self) -> Key {
  id = Id.of_value(if @id == 3 { :text("x") } else { :number(@id - 1) }) else panic("it's an id")
  Key { table_name: @table_name.name, id }
}

fn Write.row(self) -> Row? {
  Row.empty().with_fields([Field { name: "n", value: :number(try @value) }])
}

fn patch_of(writes: [Write]) -> Patch {
  var patch = Patch.new()
  for write in writes { patch.put(write.key(), Change.of_row(write.row())) }
  patch
}

fn records_of(writes: [Write]) -> Records {
  var records = Records.new()
  records.apply(patch_of(writes))
  records
}

fn listed(scan: Scan) -> List<(Key, Row)> {
  var found = List<(Key, Row)>()
  for record in copy scan { found.push((record.key, record.row)) }
  found
}

test "a view shows the last write to each key, in order" (
  first: List<Write>,
  second: List<Write>,
  third: List<Write>,
  fourth: List<Write>,
) {
  var live = records_of(first), patch = patch_of(third)
  live.apply(patch_of(second))
  patch.merge(patch_of(fourth))
  view = View { live, patch }

  writes = first + second + third + fourth
  var expected = List<(Key, Row)>()
  for at, write in writes {
    if writes[at + 1..].any(later => later.key() == write.key()) { continue }
    expect view.get(write.key()) == write.row()
    if write.row() is some(row) { expected.push((write.key(), row)) }
  }

  expected.sort_by(pair => pair.0)
  expect listed(view.scan_all()) == expected
  for name in TableName.all {
    expect listed(view.scan(name.name)) == expected.filter(pair => pair.0.table_name == name.name)
  }
}

test "a preserved patch shows the same records after the live ones change" (
  first: List<Write>,
  own: List<Write>,
  later: List<Write>,
) {
  var live = records_of(first), patch = patch_of(own)
  before = listed(View { live, patch }.scan_all())
  patch.preserve(live, patch_of(later))
  live.apply(patch_of(later))
  expect listed(View { live, patch }.scan_all()) == before
}
