// Keeps a database in a folder, as a write-ahead log of commits that begins with a checkpoint.
// checkpoints.stet says when the log is rewritten.
import bytes
import io
import tasks
import server/wal
import ./database { Commit, Database, Replay, Scenario }

part checkpoints

const log_name = "trials"

pub data NoStore {}

pub data Store { folder: Path, allowances: Allowances = Allowances {} }

// Makes an empty store, unless there's one already.
pub fn Store.create(self) {
  io.make_folders(@folder)
  _lock = io.lock("{@folder}/")
  _ = wal.open_blocking(@folder, log_name, _ => true)
}

// The lock is released before this returns, so a slow query or a slow reader holds nobody up.
pub fn Store.read(self) -> Database {
  _lock = @lock()
  (log, logged, database) = @load()
  @checkpoint_if_needed(log, logged, database, Commit {})
  database
}

// Saves the commit that `decide` returns. No other run can change the store in between. Returns
// whatever came with the commit, and the database as that left it, which can be read without the
// lock.
pub fn Store.change<T: Owned, E>(
  self,
  decide: fn(Database) -> (Commit, T) fails E,
) -> (T, Database) {
  claim if succeeds { Store.save returned _ or Commit.is_empty returned true }

  _lock = @lock()
  var (log, logged, database) = @load()
  (commit, answer) = decide(database)
  if not commit.is_empty() {
    logged.add(commit, @save(edit log, database, commit))
    database.apply(commit)
  }

  @checkpoint_if_needed(log, logged, database, commit)
  (answer, database)
}

// The claims in main.stet are about this call. They need the database that the commit is for.
// Returns the number of bytes.
fn Store.save(self, edit log: wal.BlockingLog, _database: Database, commit: Commit) -> Size {
  claim if succeeds { wal.BlockingLog.append returned _ }
  claim before wal.BlockingLog.append(_, record) { record == bytes.encode(commit) }

  encoded = bytes.encode(commit)
  log.append(encoded)
  encoded.size
}

// Readers take turns too. Opening the log may repair it, which makes sure that what a reader is
// shown after a kill will also survive a power cut.
fn Store.lock(self) -> io.Lock {
  lock = io.lock("{@folder}/") catch io.Error { reason: :missing | :not_folder, .. } {
    fail NoStore {}
  }

  // Opening a missing or empty log would make a new one, and hide a mistyped path or a failed
  // backup. This needs the lock, or another run could change the files between the two looks.
  if not @has_bytes_in(0) and not @has_bytes_in(1) { fail NoStore {} }
  lock
}

fn Store.has_bytes_in(self, file_number: Int) -> Bool {
  io.stat("{@folder}/{log_name}.{file_number}") is some(file) and file.size > 0
}

// Call this under the lock.
fn Store.load(self) -> (wal.BlockingLog, Logged, Database) {
  var replay = Replay.new(), logged = Logged {}
  log = wal.open_blocking(@folder, log_name, saved => {
    commit = bytes.try_decode<Commit>(saved) else return false
    logged.add(commit, saved.size)
    replay.add(commit)
    true
  })

  (log, logged, replay.finish())
}
