// What the commands print.
import ./records { View }

// Prints each record as the command that would write it, so that `edit` can read it back.
pub fn records(view: View, table_name: Text?) -> Text {
  scan = if table_name is some(name) { view.scan(name) } else { view.scan_all() }
  var lines = ""
  for record in copy scan { lines.add("put {record.key} {record.row}\n") }
  lines
}
