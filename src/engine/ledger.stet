// The storage engine. The files are a write-ahead log of every change that was accepted, and the
// schedule is rebuilt by replaying them. The log is never compacted, since it's the court's record
// and a snapshot would be nearly as large.
pub module

import backoff
import bytes
import io
import rules/schedule { Change, Refusal, Schedule }
import server/wal

const log_name = "assignments"

// Those that hold a Text have the system's reason.
pub type StorageError =
  | no_ledger
  | in_use
  | damaged(Text)
  | cannot_open(Text)
  | not_saved(Text)
  | maybe_saved(Text)

// An open ledger, which keeps other runs out until it's dropped. All of its schedule is on disk, so
// whatever is printed from it will still be there after a crash.
pub unique type Ledger { pub readonly schedule: Schedule, log: wal.BlockingLog }

// Opens a ledger that has had an interpreter added, so that a mistyped folder isn't taken for a
// court with nothing booked.
pub fn Ledger.open(folder: Path) -> Ledger fails StorageError {
  has_log = (io.exists("{folder}/{log_name}.0") or io.exists("{folder}/{log_name}.1")) catch e {
    fail StorageError.cannot_open("{e}")
  }

  if not has_log { fail StorageError.no_ledger }
  ledger = Ledger.open_or_create(folder)
  if ledger.schedule.roster.interpreters.is_empty() { fail StorageError.no_ledger }
  ledger
}

// Waits for about a minute if another run has the ledger open.
pub fn Ledger.open_or_create(folder: Path) -> Ledger fails StorageError {
  var retries = backoff.Backoff.new(max_attempts: 800, first_delay: 5ms, max_delay: 100ms)
  loop {
    return try_open(folder) catch problem {
      if problem is :in_use and retries.wait() { continue }
      fail problem
    }
  }
}

// Even a run that only prints has to open the log for writing. `wal.read` would show a record that
// a killed run never synced, and a power cut could then take back a sheet that was handed out.
fn try_open(folder: Path) -> Ledger fails StorageError {
  var schedule = Schedule.new()
  log = wal.open_blocking(folder, log_name, record => replay(edit schedule, record)) catch e {
    if e.cause is :busy { fail StorageError.in_use }
    if e.cause is :damaged { fail StorageError.damaged(e.operator_message()) }
    fail StorageError.cannot_open(e.operator_message())
  }

  if not log.is_ok() {
    fail StorageError.cannot_open("the disk has no room to recover from a crash")
  }

  Ledger { schedule, log }
}

// Returns false if the record can't be read, or would break a rule.
fn replay(edit schedule: Schedule, record: [u8]) -> Bool {
  change = bytes.try_decode<Change>(record) else return false
  schedule.apply(change) catch _ { return false }
  true
}

// A change that keeps the rules, but isn't saved yet. It holds the ledger, so no day can be printed
// and nothing else can be booked until it has been committed or canceled.
pub unique type Booking { ledger: Ledger, pub readonly change: Change } must finish
  claim @ledger.schedule.refusal(@change) is none

// A refusal closes the ledger.
pub fn Ledger.hold(take self, take change: Change) -> Booking fails Refusal {
  if @schedule.refusal(change) is some(reason) { fail reason }
  Booking { ledger: self, change }
}

// Returns once the change is on disk. A failure closes the ledger, since only a new replay can tell
// what the files then hold.
pub fn Booking.commit(take self) -> Ledger fails StorageError {
  claim if succeeds {
    wal.BlockingLog.append(record: bytes.encode(old @change)) returned _
  }

  Booking { ledger, change } = take self
  Ledger { schedule, log } = take ledger
  var open_log = log, changed = schedule
  record = bytes.encode(change)
  open_log.append(record) catch e {
    if e.had_no_effect() { fail StorageError.not_saved(e.operator_message()) }
    fail StorageError.maybe_saved(e.operator_message())
  }

  // Going through the record means that this run sees exactly what a later one will.
  if not replay(edit changed, record) { panic("the change was checked when it was held") }
  Ledger { schedule: changed, log: open_log }
}

// Gives the ledger back as it was.
pub fn Booking.cancel(take self) -> Ledger {
  claim identical(result.schedule, old @ledger.schedule)

  Booking { ledger, .. } = take self
  ledger
}

pub proof fn a_record_reads_back(change: Change) {
  claim bytes.try_decode<Change>(bytes.encode(change)) == change
}
