import system { FakeDisk }
import ./database { Base, Scenario }
import ./helpers { key_of, patch_of, row_of }
import ./records { Patch }
import ./steps { Outcome }
import ./syntax
import ./values { Key, Value }

with Fs, Disk, FileInfo, FileControl = FakeDisk.new()

// With these, the log is rewritten whenever it has doubled.
pub const least_allowances = Allowances { growth_bytes: 1, wasted_items: 0, wasted_bytes: 0 }

// The log's checksums pass here. Skipping the record would silently lose a confirmed command.
test "a store is refused if it has a commit that can't be read" {
  store = Store { folder: "mill" }
  store.create()
  var commit = Commit {}
  commit.scenarios["rush"] = Scenario {
    base: Base.current(),
    steps: [syntax.parse_step("assume true")],
    outcome: Outcome { changes: Patch.new(), flags: [none] },
  }

  record = bytes.encode(commit)
  add_to_log(record)
  expect store.read().scenarios.has("rush")

  add_to_log(each(record.replace("assume", "asxume"), copy record[..record.size - 1]))
  expect store.read() fails
}

test "a log that has changed since it was loaded isn't rewritten" {
  store = Store { folder: "mill" }
  store.create()
  _ = store.change(_ => (fresh_scenarios(0, 1), ()))
  store.rewrite_log(Logged {}, Database.new())
  expect store.read().scenarios.has("s0")
}

fn add_to_log(record: [u8]) {
  var log = wal.open_blocking("mill", log_name, _ => true)
  log.append(record)
}

const orders = 400

fn order(number: Int) -> Key { key_of("order", :number(number)) }

fn scenario_on(take base: Base) -> Scenario {
  Scenario { base, steps: [], outcome: Outcome.empty() }
}

fn update_of_every_order(night: Int) -> Commit {
  var records = Patch.new()
  for number in 0..orders { records.put(order(number), :written(row_of(:number(night)))) }
  Commit { records }
}

// Opening or refreshing scenarios that have no steps saves this.
fn fresh_scenarios(first: Int, end: Int) -> Commit {
  var commit = Commit {}
  for number in first..end { commit.scenarios["s{number}"] = scenario_on(Base.current()) }

  commit
}

test "the log may waste just as much as README.md and NOTES.md say" {
  store = Store { folder: "mill" }
  var database = Database.new(), size = 0
  database.apply(update_of_every_order(0))
  for (has_closing, allowed) in [(false, orders * 2 + 16_384), (true, orders * 5 / 4 + 16_384)] {
    expect not store.has_wasted_items(Logged { items: allowed, has_closing }, database)
    expect store.has_wasted_items(Logged { items: allowed + 1, has_closing }, database)
  }

  database.dump(part => { size += bytes.encode(part).size })
  expect not store.has_wasted_bytes(Logged { size: size * 5 / 4 + 65_536 }, database)
  expect store.has_wasted_bytes(Logged { size: size * 5 / 4 + 65_537 }, database)
}

const nights = 800
const planners = 400

// Which scenarios are refreshed each night.
type Habit = everybody | nobody | one_each_night

// The log has 320,000 changes. Taking each through every scenario would outlast the time limit.
test "a store loads in the time that its log takes, however its scenarios are refreshed" {
  habit = each(Habit.all)
  store = Store { folder: "mill" }
  var log = wal.open_blocking("mill", log_name, _ => true)
  log.append(bytes.encode(fresh_scenarios(0, planners)))
  for night in 0..nights {
    log.append(bytes.encode(update_of_every_order(night)))
    log.append(bytes.encode(match habit {
      :everybody => fresh_scenarios(0, planners)
      :nobody => Commit {}
      :one_each_night => fresh_scenarios(night % planners, night % planners + 1)
    }))
  }

  _ = take log
  expect store.read().behind("s0") == if habit == :everybody { 0 } else { orders }
}

// A write with no value is a deletion. Few keys and values are drawn, so that they often meet.
type Few = Int where 0 <= it <= 2
type Write = (Few, Few?)
type Saving = closed | on_snapshot(List<Write>) | on_parent(Few)

fn patch_of_orders(writes: [Write]) -> Patch {
  patch_of(writes.map(((number, value)) => (order(number), value.map(n => Value.number(n)))))
}

test "a store loads as its commits left it, before and after a checkpoint" (
  history: List<(List<(Few, Saving)>, List<Write>, List<(Few, List<Write>)>)>,
) {
  store = Store { folder: "mill", allowances: each(least_allowances, Allowances {}) }
  store.create()
  var expected = Database.new()
  for (savings, writes, handed_down) in history {
    var commit = Commit { records: patch_of_orders(writes) }
    for (number, saving) in savings {
      commit.scenarios["s{number}"] = match saving {
        :closed => none
        :on_snapshot(held) =>
          scenario_on(:snapshot(Frozen.of(patch_of_orders(held).trimmed(expected.live))))
        :on_parent(parent) => scenario_on(:parent("s{parent}"))
      }
    }

    for (parent, held) in handed_down {
      var snapshot = Patch.new()
      snapshot.merge_over(patch_of_orders(held), expected.view(commit.records))
      commit.handed_down["s{parent}"] = Frozen.of(snapshot)
    }

    _ = store.change(_ => (commit, ()))
    expected.apply(commit)
    loaded = store.read()
    expect loaded.scenarios == expected.scenarios

    // Otherwise every query would rewrite the log again.
    var dumped = Logged {}
    loaded.dump(part => dumped.add(part, 0))
    expect not store.has_wasted_items(dumped, loaded)

    for number in 0..=2 {
      expect loaded.live.get(order(number)) == expected.live.get(order(number))
    }
  }
}
