// What a record is made of: a key, and a row of named values. Each prints as it's written in a
// command, so that output can be fed back in.
import bytes { Bytes }
import json

pub type Value = truth(Bool) | number(Int) | text(Text)

pub Value is Bytes

pub Value is Shown {
  fn text(self) -> Text {
    match self {
      :truth(truth) => "{truth}"
      :number(number) => "{number}"
      :text(text) => json.encode(text)
    }
  }
}

// A number or a text. It's a record because a variant can't be ordered. Numbers sort first.
pub type Id { is_text: Bool = false, number: Int = 0, text: Text = "" }

pub Id is Ordered
pub Id is Bytes

pub fn Id.of_value(take value: Value) -> Id? {
  match take value {
    :truth(_) => none
    :number(number) => Id { number }
    :text(text) => Id { is_text: true, text }
  }
}

pub fn Id.lowest() -> Id { Id { number: Int.min_value() } }

pub fn Id.to_value(self) -> Value {
  if @is_text { :text(@text) } else { :number(@number) }
}

pub data Key { table_name: Text, id: Id }

pub Key is Ordered
pub Key is Bytes

pub Key is Shown {
  fn text(self) -> Text { "{@table_name}[{@id.to_value()}]" }
}

pub data Field { name: Text, value: Value }

// The fields are sorted by name, so rows with the same contents are equal. They're frozen so that
// the live records, snapshots and scenarios can share a row.
pub type Row { fields: Frozen<List<Field>> }

pub Row is Bytes

pub fn Row.empty() -> Row { Row { fields: Frozen.of(List<Field>()) } }

pub fn Row.get(self, name: Str) -> read Value? {
  for field in @fields.value {
    if field.name == name { return field.value }
  }

  none
}

// Returns this row with some fields added or replaced.
pub fn Row.with_fields(self, take changed: List<Field>) -> Row {
  for field in @fields.value {
    if not changed.any(other => other.name == field.name) { changed.push(field) }
  }

  changed.sort_by(field => field.name[..])
  changed.shrink_to_fit()
  Row { fields: Frozen.of(changed) }
}

pub Row is Shown {
  fn text(self) -> Text {
    if @fields.value.is_empty() { return "\{}" }
    fields = @fields.value.map(field => "{field.name}: {field.value}").join(", ")
    "\{ {fields} }"
  }
}

test "a row's fields are replaced by name, and print in order" {
  row = Row.empty().with_fields([
    Field { name: "meters", value: :number(5) },
    Field { name: "fabric", value: :text("say \"denim\"\n") },
  ])
  changed = row.with_fields([Field { name: "meters", value: :truth(true) }])
  expect "{row}" == `{ fabric: "say \"denim\"\n", meters: 5 }`
  expect changed.get("meters") == Value.truth(true) and changed.get("due") is none
  expect changed.get("fabric") == row.get("fabric")
  expect "{Row.empty()}" == `{}`
}

test "numbers sort by size, and before texts" {
  ids = [Value.number(Int.min_value()), :number(9), :number(10), :text(""), :text("a")].filter_map(
    value => Id.of_value(value)
  )
  expect ids.size == 5 and ids.is_sorted() and ids[0] == Id.lowest()
  expect Id.of_value(:truth(true)) is none
}
