// Keeps a database in a folder, as a write-ahead log of commits that begins with a checkpoint.
import bytes
import io
import server/wal
import ./database { Commit, Database, Replay }

const log_name = "trials"

pub data NoStore {}

// The log is rewritten once it has grown by `checkpoint_bytes`, and by its last checkpoint's size.
pub data Store { folder: Path, checkpoint_bytes: Size }

// Makes an empty store, unless there's one already.
pub fn Store.create(self) {
  io.make_folders(@folder)
  _lock = io.lock("{@folder}/")
  _ = wal.open_blocking(@folder, log_name, _ => true)
}

// The lock is released before this returns, so a slow query or a slow reader holds nobody up.
pub fn Store.read(self) -> Database {
  _lock = @lock()
  var replay = Replay.new()
  _ = @open_log(edit replay)
  replay.finish()
}

// Saves the commit that `decide` returns. No other run can change the store in between. Returns
// the database as that left it, which can be read without the lock.
pub fn Store.change<E>(self, decide: fn(Database) -> Commit fails E) -> Database {
  claim if succeeds { Store.save returned _ or Commit.is_empty returned true }

  _lock = @lock()
  var replay = Replay.new()
  var log = @open_log(edit replay)
  var database = replay.finish()
  commit = decide(database)
  if commit.is_empty() { return database }

  @save(edit log, database, commit)
  database.apply(commit)
  log.set_checkpoint_size(@checkpoint_bytes)
  log.checkpoint_if_due(put => database.dump(part => put(bytes.encode(part))))
  database
}

// The claims in main.stet are about this call. They need the database that the commit is for.
fn Store.save(self, edit log: wal.BlockingLog, _database: Database, commit: Commit) {
  claim if succeeds { wal.BlockingLog.append returned _ }
  claim before wal.BlockingLog.append(_, record) { record == bytes.encode(commit) }

  log.append(bytes.encode(commit))
}

// Readers take turns too. Opening the log may repair it, which makes sure that what a reader is
// shown after a kill will also survive a power cut.
fn Store.lock(self) -> io.Lock {
  lock = io.lock("{@folder}/") catch io.Error { reason: :missing | :not_folder, .. } {
    fail NoStore {}
  }

  // Opening a missing or empty log would make a new one, and hide a mistyped path or a failed
  // backup. This needs the lock, or another run could change the files between the two looks.
  if not @has_bytes_in(0) and not @has_bytes_in(1) { fail NoStore {} }
  lock
}

fn Store.has_bytes_in(self, file_number: Int) -> Bool {
  io.stat("{@folder}/{log_name}.{file_number}") is some(file) and file.size > 0
}

fn Store.open_log(self, edit replay: Replay) -> wal.BlockingLog {
  wal.open_blocking(@folder, log_name, saved => {
    replay.add(bytes.try_decode<Commit>(saved) else return false)
    true
  })
}
