// What the tests of single modules share. model.tests uses none of this, and main.tests has the
// helpers for running the whole program.
import bytes
import ./database { Commit }
import ./records { Patch, View }
import ./syntax { Rule, Step }
import ./values { Field, Id, Key, Row, Value }

pub fn step_of(line: Str) -> Step {
  syntax.parse_step(line) catch e { panic("{line}: {e}") }
}

pub fn rule_of(line: Str) -> Rule {
  syntax.parse_rule(line) catch e { panic("{line}: {e}") }
}

// Returns a commit as a later run would have it, from its saved bytes.
pub fn read_back(commit: Commit) -> Commit {
  bytes.try_decode<Commit>(bytes.encode(commit)) else panic("it doesn't read back")
}

pub fn key_of(table_name: Str, id: Value) -> Key {
  Key { table_name, id: Id.of_value(id) else panic("{id} isn't an id") }
}

// The row's one field is `n`.
pub fn row_of(n: Value) -> Row { Row.empty().with_fields([Field { name: "n", value: n }]) }

// A write with no value is a deletion.
pub fn patch_of(writes: [(Key, Value?)]) -> Patch {
  var patch = Patch.new()
  for (key, value) in writes {
    patch.put(key, if value is some(n) { :written(row_of(n)) } else { :deleted })
  }

  patch
}

// Returns each record that a view shows, as in `t[1] { n: 2 }`.
pub fn printed_records(view: View) -> List<Text> {
  view.scan_all().map(record => "{record.key} {record.row}")
}
