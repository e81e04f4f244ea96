// When the log is rewritten, and why. Every command loads the whole log, and so pays for all that
// later commits have replaced. A checkpoint rewrites it with only what the database holds now.
//
// There are three reasons for one:
// - Growth. This spreads the cost of a checkpoint over the changes that made it necessary, but
//   takes no account of a store that shrinks.
// - Wasted items. Counting these costs nothing, so every command does it, even a query. That also
//   mends what a kill, a full disk or an earlier release left undone.
// - Wasted bytes. A few long texts are few items, so a command that closes a scenario measures too.
//
// There are two ways to make one. The log library watches for growth, and makes that checkpoint
// itself. It knows nothing of waste, so `rewrite_log` forces the others.
part of store

// However small the store is, its log is allowed this much before it's rewritten, so that a small
// store isn't rewritten every few commands. Tests lower these, to meet checkpoints sooner.
pub data Allowances {
  // The log may grow by this, or by the size of its last checkpoint if that's more.
  growth_bytes: Size = 1 << 20,
  // At a usual 64 bytes each, this many items are as much as `growth_bytes`.
  wasted_items: Size = 16_384,
  // This is much less, since a user who closes a scenario expects to see its room come back.
  wasted_bytes: Size = 64 << 10,
}

// Once a scenario has closed, the log may also waste a quarter of what the database needs. That
// keeps it near the size of a new store, yet closing a small scenario doesn't rewrite a large one.
fn spare_after_closing(needed: Int) -> Int { needed / 4 }

// Every command ends with this, while it still has the lock. A query's commit is empty.
fn Store.checkpoint_if_needed(
  self,
  take log: wal.BlockingLog,
  logged: Logged,
  database: Database,
  commit: Commit,
) {
  if @has_wasted_items(logged, database)
      or (commit.closes_a_scenario() and @has_wasted_bytes(logged, database)) {
    _ = take log
    @rewrite_log(logged, database)
  } else if not commit.is_empty() {
    log.set_checkpoint_size(@allowances.growth_bytes)
    log.checkpoint_if_due(put => database.dump(part => put(bytes.encode(part))))
  }
}

// Until a scenario closes, the log may double, as it may by growth. This is never true of a log
// that was just rewritten, or every query would rewrite it again.
fn Store.has_wasted_items(self, logged: Logged, database: Database) -> Bool {
  needed = items_in_database(database)
  spare = if logged.has_closing { spare_after_closing(needed) } else { needed }
  logged.items > needed + spare + @allowances.wasted_items
}

// This is exact, but it encodes the whole database, which takes a third as long as loading it.
fn Store.has_wasted_bytes(self, logged: Logged, database: Database) -> Bool {
  var needed = 0
  database.dump(part => { needed += bytes.encode(part).size })
  logged.size > needed + spare_after_closing(needed) + @allowances.wasted_bytes
}

// How much the log holds, including what later commits have replaced.
data Logged { size: Int = 0, items: Int = 0, has_closing: Bool = false }

fn Logged.add(edit self, commit: Commit, size: Size) {
  @size += size
  @items += items_in_commit(commit)
  if commit.closes_a_scenario() { @has_closing = true }
}

// An item is a record, a step, a scenario or a rule. Loading takes time and memory for each.
fn items_in_commit(commit: Commit) -> Int {
  commit.records.size()
    + commit.rules.size
    + commit.scenarios
      .map((_, changed) => if changed is some(scenario) { items_in_scenario(scenario) } else { 1 })
      .sum()
    + commit.handed_down.map((_, snapshot) => snapshot.size()).sum()
}

// A `dump` never has more.
fn items_in_database(database: Database) -> Int {
  database.live.size()
    + database.rules.size
    + database.scenarios.map((_, scenario) => items_in_scenario(scenario)).sum()
}

// A snapshot's records count twice, since a `dump` takes the live records there and back.
fn items_in_scenario(scenario: Scenario) -> Int {
  behind = if scenario.base is :snapshot(snapshot) { snapshot.size() } else { 0 }
  1 + 2 * behind + scenario.steps.size + scenario.outcome.changes.size()
}

// Makes a checkpoint now. A `BlockingLog` can't be asked for one, so close that first. Every commit
// is already saved, so a failure here is only logged, and leaves the old log in use.
fn Store.rewrite_log(self, logged: Logged, database: Database) {
  {
    var size = 0
    var writer = wal.open_existing(@folder, log_name, saved => {
      size += saved.size
      true
    })

    // The lock doesn't stop someone from putting a backup in the store's place.
    if size != logged.size { return }

    writer.set_checkpoint_size(Int.max_value())  // Or it might first make one of its own.
    with wal.Wal = edit writer {
      _ = tasks.cancel_when(wal.checkpoint_now, () => write_checkpoints(database))
    }

    // A writer may note the log's length here. No other command would keep that up to date.
    io.remove("{@folder}/{log_name}.end")
  } catch e {
    Log.line("trials: warning: the log may not have been rewritten: {e}")
  }
}

fn write_checkpoints(database: Database) {
  wal.run_writer(
    dump: checkpoint => {
      database.dump(part => checkpoint.put(bytes.encode(part)))
      true
    },
    can_replay: _ => true,
  )
}
