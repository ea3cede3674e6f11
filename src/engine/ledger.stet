// The storage engine. The files are a write-ahead log of every change that was accepted, and the
// schedule is rebuilt by replaying them. The log is never compacted, since it's the court's record
// and a snapshot would be nearly as large.
pub module

import backoff
import bytes
import io
import rules/schedule { Change, Refusal, Schedule }
import server/wal
import ./history { History }

const log_name = "assignments"

// Those that hold a Text have the system's reason.
pub type StorageError =
  | no_ledger
  | in_use
  | damaged(Text)
  | cannot_open(Text)
  | not_saved(Text)
  | maybe_saved(Text)

// An open ledger, which keeps other runs out until it's dropped. All of its schedule is on disk, so
// whatever is printed from it will still be there after a crash.
pub unique type Ledger { history: History, log: wal.BlockingLog }

pub fn Ledger.schedule(self) -> read Schedule { @history.schedule }

// Opens a ledger that has had an interpreter added, so that a mistyped folder isn't taken for a
// court with nothing booked.
pub fn Ledger.open(folder: Path) -> Ledger fails StorageError {
  has_log = (io.exists("{folder}/{log_name}.0") or io.exists("{folder}/{log_name}.1")) catch e {
    fail StorageError.cannot_open("{e}")
  }

  if not has_log { fail StorageError.no_ledger }
  ledger = Ledger.open_or_create(folder)
  if ledger.schedule().roster.interpreters.is_empty() { fail StorageError.no_ledger }
  ledger
}

// Waits for about a minute if another run has the ledger open.
pub fn Ledger.open_or_create(folder: Path) -> Ledger fails StorageError {
  var retries = backoff.Backoff.new(max_attempts: 800, first_delay: 5ms, max_delay: 100ms)
  loop {
    return try_open(folder) catch problem {
      if problem is :in_use and retries.wait() { continue }
      fail problem
    }
  }
}

// Even a run that only prints has to open the log for writing. `wal.read` would show a record that
// a killed run never synced, and a power cut could then take back a sheet that was handed out.
fn try_open(folder: Path) -> Ledger fails StorageError {
  var history: History? = History.new()
  log = wal.open_blocking(folder, log_name, record => replay(edit history, record)) catch e {
    if e.cause is :busy { fail StorageError.in_use }
    if e.cause is :damaged { fail StorageError.damaged(e.operator_message()) }
    fail StorageError.cannot_open(e.operator_message())
  }

  if not log.is_ok() {
    fail StorageError.cannot_open("the disk has no room to recover from a crash")
  }

  Ledger { history: history else panic("a log with a refused record doesn't open"), log }
}

// Returns false, and leaves no history, if the record can't be read or would break a rule.
fn replay(edit history: History?, record: [u8]) -> Bool {
  claim if old history is some(earlier) and bytes.try_decode<Change>(record) is some(change) {
    result == (earlier.schedule.refusal(change) is none)
  }

  // No record is skipped.
  claim if result {
    old history is some(earlier)
      and history is some(later)
      and later.records == earlier.records + [record]
  }

  earlier = history.take() else return false
  history = earlier.after(record)
  history is not none
}

// A change that keeps the rules, but isn't saved yet. It holds the ledger, so no day can be printed
// and nothing else can be booked until it has been committed or canceled.
pub unique type Booking { ledger: Ledger, pub readonly change: Change } must finish
  claim @ledger.schedule().refusal(@change) is none

// The schedule that the change was checked against.
pub spec fn Booking.schedule(self) -> Schedule { @ledger.schedule() }

// A refusal closes the ledger.
pub fn Ledger.hold(take self, take change: Change) -> Booking fails Refusal {
  claim fails == ((old self).schedule().refusal(old change) is not none)
  claim if succeeds {
    result.change == old change and identical(result.ledger.schedule(), (old self).schedule())
  }

  if @schedule().refusal(change) is some(reason) { fail reason }
  Booking { ledger: self, change }
}

// Returns once the change is on disk. A failure closes the ledger, since only a new replay can tell
// what the files then hold.
pub fn Booking.commit(take self) -> Ledger fails StorageError {
  // The change's record is appended once, and nothing else is.
  claim before wal.BlockingLog.append(_, record) { record == bytes.encode(old @change) }
  claim wal.BlockingLog.append.calls.size == 1
  claim never uses files except [wal.BlockingLog.append]
  claim succeeds == (wal.BlockingLog.append returned _)

  // The coordinator is only told that nothing was saved if the log is sure of it.
  claim every wal.BlockingLog.append failed problem {
    problem.had_no_effect() or fails :maybe_saved(_)
  }

  // The new schedule is the old one with the change, and is what the longer log replays to.
  claim if succeeds {
    result.schedule().is_after(old @ledger.schedule(), old @change)
      and result.history.records == old @ledger.history.records + [bytes.encode(old @change)]
  }

  // A record that has been saved is never one that replay would refuse.
  claim History.after never returned none

  Booking { ledger, change } = take self
  Ledger { history, log } = take ledger
  var open_log = log
  record = bytes.encode(change)
  open_log.append(record) catch e {
    if e.had_no_effect() { fail StorageError.not_saved(e.operator_message()) }
    fail StorageError.maybe_saved(e.operator_message())
  }

  // Going through the record means that this run sees exactly what a later one will.
  later = history.after(record) else panic("the change was checked when it was held")
  Ledger { history: later, log: open_log }
}

// Gives the ledger back as it was.
pub fn Booking.cancel(take self) -> Ledger {
  claim identical(result.schedule(), old @ledger.schedule())

  Booking { ledger, .. } = take self
  ledger
}

pub proof fn a_record_reads_back(change: Change) {
  claim bytes.try_decode<Change>(bytes.encode(change)) == change
}
