// Keeps a database in a folder, as a write-ahead log of commits that begins with a checkpoint.
import bytes
import io
import tasks
import server/wal
import ./database { Commit, Database, Replay }

const log_name = "trials"

pub data NoStore {}

// The log is rewritten once it has grown by `checkpoint_bytes`, and by its last checkpoint's size.
// That takes no account of a store that shrinks, so it's also rewritten if it holds too much waste.
pub data Store { folder: Path, checkpoint_bytes: Size }

// Makes an empty store, unless there's one already.
pub fn Store.create(self) {
  io.make_folders(@folder)
  _lock = io.lock("{@folder}/")
  _ = wal.open_blocking(@folder, log_name, _ => true)
}

// The lock is released before this returns, so a slow query or a slow reader holds nobody up.
pub fn Store.read(self) -> Database {
  _lock = @lock()
  var replay = Replay.new(), logged = Logged {}
  _ = @open_log(edit replay, edit logged)
  database = replay.finish()

  // A kill, a full disk or an earlier release may have left this undone.
  if @has_wasted_items(logged, database) { @rewrite_log(logged, database) }
  database
}

// Saves the commit that `decide` returns. No other run can change the store in between. Returns
// the database as that left it, which can be read without the lock.
pub fn Store.change<E>(self, decide: fn(Database) -> Commit fails E) -> Database {
  claim if succeeds { Store.save returned _ or Commit.is_empty returned true }

  _lock = @lock()
  var replay = Replay.new(), logged = Logged {}
  var log = @open_log(edit replay, edit logged)
  var database = replay.finish()
  commit = decide(database)
  if not commit.is_empty() {
    logged.add(commit, @save(edit log, database, commit))
    database.apply(commit)
  }

  if @has_wasted_items(logged, database)
      or (commit.closes_a_scenario() and @has_wasted_bytes(logged, database)) {
    _ = take log
    @rewrite_log(logged, database)
  } else if not commit.is_empty() {
    log.set_checkpoint_size(@checkpoint_bytes)
    log.checkpoint_if_due(put => database.dump(part => put(bytes.encode(part))))
  }

  database
}

// The claims in main.stet are about this call. They need the database that the commit is for.
// Returns the number of bytes.
fn Store.save(self, edit log: wal.BlockingLog, _database: Database, commit: Commit) -> Size {
  claim if succeeds { wal.BlockingLog.append returned _ }
  claim before wal.BlockingLog.append(_, record) { record == bytes.encode(commit) }

  encoded = bytes.encode(commit)
  log.append(encoded)
  encoded.size
}

// How much the log holds, including what later commits have replaced.
data Logged { size: Int = 0, items: Int = 0, has_closing: Bool = false }

fn Logged.add(edit self, commit: Commit, size: Size) {
  @size += size
  @items += commit.items()
  if commit.closes_a_scenario() { @has_closing = true }
}

const usual_item_bytes = 64

// This costs nothing, so every command asks it. It's never true of a log that was just rewritten.
// Until a scenario closes, it allows as much waste as the log's own checkpoints do.
fn Store.has_wasted_items(self, logged: Logged, database: Database) -> Bool {
  needed = database.items()
  spare = if logged.has_closing { needed / 4 } else { needed }
  logged.items > needed + spare + @checkpoint_bytes / usual_item_bytes
}

// This is exact, but it encodes the whole database, which takes a third as long as loading it.
fn Store.has_wasted_bytes(self, logged: Logged, database: Database) -> Bool {
  var needed = 0
  database.dump(part => { needed += bytes.encode(part).size })
  logged.size > needed + needed / 4 + @checkpoint_bytes / 16
}

// Makes a checkpoint now. A `BlockingLog` can't be asked for one, so close that first. Every commit
// is already saved, so a failure here is only logged, and leaves the old log in use.
fn Store.rewrite_log(self, logged: Logged, database: Database) {
  {
    var size = 0
    var writer = wal.open_existing(@folder, log_name, saved => {
      size += saved.size
      true
    })

    // The lock doesn't stop someone from putting a backup in the store's place.
    if size != logged.size { return }

    writer.set_checkpoint_size(Int.max_value())  // Or it might first make one of its own.
    with wal.Wal = edit writer {
      _ = tasks.cancel_when(wal.checkpoint_now, () => write_checkpoints(database))
    }

    // A writer may note the log's length here. No other command would keep that up to date.
    io.remove("{@folder}/{log_name}.end")
  } catch e {
    Log.line("trials: warning: the log may not have been rewritten: {e}")
  }
}

fn write_checkpoints(database: Database) {
  wal.run_writer(
    dump: checkpoint => {
      database.dump(part => checkpoint.put(bytes.encode(part)))
      true
    },
    can_replay: _ => true,
  )
}

// Readers take turns too. Opening the log may repair it, which makes sure that what a reader is
// shown after a kill will also survive a power cut.
fn Store.lock(self) -> io.Lock {
  lock = io.lock("{@folder}/") catch io.Error { reason: :missing | :not_folder, .. } {
    fail NoStore {}
  }

  // Opening a missing or empty log would make a new one, and hide a mistyped path or a failed
  // backup. This needs the lock, or another run could change the files between the two looks.
  if not @has_bytes_in(0) and not @has_bytes_in(1) { fail NoStore {} }
  lock
}

fn Store.has_bytes_in(self, file_number: Int) -> Bool {
  io.stat("{@folder}/{log_name}.{file_number}") is some(file) and file.size > 0
}

fn Store.open_log(self, edit replay: Replay, edit logged: Logged) -> wal.BlockingLog {
  wal.open_blocking(@folder, log_name, saved => {
    commit = bytes.try_decode<Commit>(saved) else return false
    logged.add(commit, saved.size)
    replay.add(commit)
    true
  })
}
