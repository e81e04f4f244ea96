import system { FakeDisk }
import ./database { Scenario }
import ./records { Patch }
import ./steps { Outcome }
import ./syntax
import ./values { Field, Id, Key, Row }

with Fs, Disk, FileInfo, FileControl = FakeDisk.new()

// The log's checksums pass here. Skipping the record would silently lose a confirmed command.
test "a store is refused if it has a commit that can't be read" {
  store = Store { folder: "mill", checkpoint_bytes: 1 << 20 }
  store.create()
  var commit = Commit {}
  commit.scenarios["rush"] = Scenario {
    base: :snapshot(Patch.new()),
    steps: [syntax.parse_step("assume true")],
    outcome: Outcome { changes: Patch.new(), flags: [none] },
  }

  record = bytes.encode(commit)
  add_to_log(record)
  expect store.read().scenarios.has("rush")

  add_to_log(each(record.replace("assume", "asxume"), copy record[..record.size - 1]))
  expect store.read() fails
}

fn add_to_log(record: [u8]) {
  var log = wal.open_blocking("mill", log_name, _ => true)
  log.append(record)
}

const orders = 400

fn update_of_every_order(night: Int) -> Commit {
  var records = Patch.new()
  row = Row.empty().with_fields([Field { name: "night", value: :number(night) }])
  for number in 0..orders {
    records.put(
      Key { table_name: "order", id: Id.of_value(:number(number)) else continue },
      :written(row),
    )
  }

  Commit { records }
}

// Opening or refreshing a scenario that has no steps saves this.
fn fresh_scenarios(first: Int, end: Int) -> Commit {
  var commit = Commit {}
  for number in first..end {
    commit.scenarios["s{number}"] = Scenario {
      base: :snapshot(Patch.new()),
      steps: [],
      outcome: Outcome.empty(),
    }
  }

  commit
}

// The log has 320,000 changes. Taking each through every scenario would outlast the time limit.
test "a store that's updated and refreshed each night loads in the time that its log takes" {
  store = Store { folder: "mill", checkpoint_bytes: 1 << 20 }
  var log = wal.open_blocking("mill", log_name, _ => true)
  for night in 0..800 {
    log.append(bytes.encode(update_of_every_order(night)))
    log.append(bytes.encode(fresh_scenarios(0, 400)))
  }

  _ = take log
  expect store.read().behind("s0") == 0
}
