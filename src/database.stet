// All that a store holds. It only changes by `apply`, both as a command runs and as the log is read
// back, so that the two can't disagree.
import bytes { Bytes }
import ./records { Patch, Records, View }

pub type Database { pub readonly live: Records }

// One atomic change. It holds results and not requests, so reading the log reruns nothing.
pub data Commit { records: Patch }

pub Commit is Bytes { is_saved = true }

pub fn Commit.is_empty(self) -> Bool { @records.is_empty() }

pub fn Database.new() -> Database { Database { live: Records.new() } }

pub fn Database.apply(edit self, take commit: Commit) { @live.apply(commit.records) }

const records_per_dumped_commit = 4096

// Emits commits that rebuild this database from an empty one.
pub fn Database.dump(self, emit: fn(Commit)) {
  var batch = Patch.new()
  for record in (View { live: @live, patch: Patch.new() }).scan_all() {
    batch.put(record.key, :written(record.row))
    if batch.size() == records_per_dumped_commit {
      emit(Commit { records: replace(edit batch, Patch.new()) })
    }
  }

  emit(Commit { records: batch })
}
