import system { FakeDisk }
import ./database { Scenario }
import ./records { Patch }
import ./steps { Outcome }
import ./syntax

with Fs, Disk, FileInfo, FileControl = FakeDisk.new()

// The log's checksums pass here. Skipping the record would silently lose a confirmed command.
test "a store is refused if it has a commit that can't be read" {
  store = Store { folder: "mill", checkpoint_bytes: 1 << 20 }
  store.create()
  var commit = Commit {}
  commit.scenarios["rush"] = Scenario {
    base: :snapshot(Patch.new()),
    steps: [syntax.parse_step("assume true")],
    outcome: Outcome { changes: Patch.new(), flags: [none] },
  }

  record = bytes.encode(commit)
  add_to_log(record)
  expect store.read().scenarios.has("rush")

  add_to_log(each(record.replace("assume", "asxume"), copy record[..record.size - 1]))
  expect store.read() fails
}

fn add_to_log(record: [u8]) {
  var log = wal.open_blocking("mill", log_name, _ => true)
  log.append(record)
}
