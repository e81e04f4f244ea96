// The evaluator and the definitions that it's proved against both use these, so no proof would
// notice a slip in them.
type FieldName = due | loom | meters

test "rows are equal just when their fields are, however they were set" (
  edits: List<(FieldName, Value)>,
) {
  var row = Row.empty(), model = Map<Text, Value>()
  for (name, value) in edits {
    next = row.with_fields([Field { name: name.name, value }])
    expect (next == row) == (model.get(name.name) == value)
    row = next
    model[name.name] = value
  }

  for name in FieldName.all { expect row.get(name.name) == model.get(name.name) }
  expect row == Row.empty().with_fields(model.map((name, value) => Field { name, value }))
}

test "an id is the value that it was made from" (value: Value) {
  expect Id.of_value(value)?.to_value() == if value is :truth(_) { none } else { some(value) }
}
