// The proofs stop at a commit in memory. These tests cover the way to the log and back.
import ./helpers { patch_of, printed_records, read_back }
import ./values { Id, Value }

// Writes to the table `t`, and skips a value that can't be an id.
fn patch_by_id(writes: [(Value, Value?)]) -> Patch {
  patch_of(writes.filter_map(((id, value)) => {
    Id.of_value(id).map(valid => (Key { table_name: "t", id: valid }, value))
  }))
}

test "a commit reads back as it was saved" (
  live: List<(Value, Value?)>,
  snapshot: List<(Value, Value?)>,
  own: List<(Value, Value?)>,
  value: Value,
  flag: Text?,
) {
  steps: List<Step> = [syntax.parse_step("put t[1] \{ n: {value} }")]
  outcome = Outcome { changes: patch_by_id(own), flags: [flag] }
  var commit = Commit { records: patch_by_id(live) }
  commit.scenarios["bottom"] = Scenario {
    base: :snapshot(Frozen.of(patch_by_id(snapshot))),
    steps,
    outcome,
  }

  commit.scenarios["top"] = Scenario { base: :parent("bottom"), steps, outcome }
  commit.scenarios["closed"] = none
  commit.rules["kept"] = syntax.parse_rule("r in t where r.id != {value}: r.n == {value}")
  commit.rules["removed"] = none
  commit.handed_down["closed"] = Frozen.of(patch_by_id(snapshot))

  saved = read_back(commit)
  expect saved.scenarios == commit.scenarios and saved.records == commit.records
  expect saved.rules == commit.rules and saved.handed_down == commit.handed_down
}

test "a checkpoint has every record, and children that come before their parents" {
  batch = records_per_dumped_commit
  size = each(0, 1, batch - 1, batch, batch + 1, 2 * batch + 1)
  var database = Database.new()
  database.apply(Commit {
    records: patch_by_id(List.filled_by(size, n => (Value.number(n), some(Value.number(n))))),
  })

  snapshot = patch_by_id([(:number(0), :text("earlier")), (:number(size), :text("gone since"))])
  outcome = Outcome { changes: patch_by_id([(:number(1), none)]), flags: [] }
  var commit = Commit {}
  commit.scenarios["top"] = Scenario { base: :parent("bottom"), steps: [], outcome }
  commit.scenarios["bottom"] = Scenario {
    base: :snapshot(Frozen.of(snapshot)),
    steps: [],
    outcome: Outcome.empty(),
  }

  database.apply(commit)

  var rebuilt = Database.new()
  database.dump(part => rebuilt.apply(read_back(part)))
  expect printed_records(rebuilt.view(Patch.new())).size == size
  expect printed_records(rebuilt.view(Patch.new())) == printed_records(database.view(Patch.new()))
  expect rebuilt.scenarios == database.scenarios
  expect printed_records(rebuilt.view(rebuilt.patch_of("top")))
    == printed_records(database.view(database.patch_of("top")))
}

fn orders_of_night(night: Int) -> Commit {
  Commit {
    records: patch_by_id(List.filled_by(100, n => (Value.number(n), some(Value.number(night))))),
  }
}

fn opening(name: Str) -> Commit {
  scenario = Scenario { base: Base.current(), steps: [], outcome: Outcome.empty() }
  Commit { scenarios: Map.of_pairs([(name, scenario)]) }
}

fn rows_in_checkpoint(database: Database) -> Int {
  var rows = 0
  database.dump(part => {
    rows += part.records.size()
    for _, scenario in part.scenarios {
      if scenario?.base is some(:snapshot(snapshot)) { rows += snapshot.size() }
    }
  })

  rows
}

test "a checkpoint holds the old records once, however many scenarios show them" {
  var database = Database.new()
  database.apply(orders_of_night(1))
  for number in 0..60 { database.apply(opening("s{number}")) }
  database.apply(orders_of_night(2))
  expect rows_in_checkpoint(database) == 200
}

// Opening a scenario that's open refreshes it.
type Planner = Int where 0 <= it <= 5

test "a checkpoint has no more rows than the different snapshots need" (
  nights: List<List<Planner>>,
) {
  var database = Database.new(), last_night = Map<Planner, Int>()
  for night, planners in nights {
    database.apply(orders_of_night(night))
    for planner in planners {
      database.apply(opening("s{planner}"))
      last_night[planner] = night
    }

    expect rows_in_checkpoint(database) == 100 * Set.of(last_night.values() + [night]).size
  }
}
