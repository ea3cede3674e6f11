import system { FakeDisk }
import rules/examples { ana, ben, hours, in_spanish, monday, named, rotation_of }

with Fs, Disk, FileInfo, FileControl = FakeDisk.new()

// Saves a change in the folder "court", just as it is, and returns the schedule after it.
pub fn save(change: Change) -> Schedule {
  Ledger.open_or_create("court").hold(change).commit().schedule()
}

fn save_interpreters() -> Schedule {
  _ = save(:add_interpreter(named("Ana"), [named("Spanish")]))
  save(:add_interpreter(named("Ben"), [named("Spanish")]))
}

fn trial() -> Change { :book(monday, in_spanish("trial", hours(9, 12), [ben, ana])) }

test "replay after a power cut rebuilds the same schedule" {
  _ = save_interpreters()
  _ = save(trial())
  _ = save(:book(monday, in_spanish("plea", hours(12, 13), [ana])))
  _ = save(:cancel(monday, named("plea")))
  before = save(:extend(monday, named("trial"), rotation_of(hours(9, 13), [ben, ana])))

  Disk.restart(each(0..10))
  ledger = Ledger.open("court")
  after = ledger.schedule()
  expect after.day(monday).in_order() == [in_spanish("trial", hours(9, 13), [ben, ana])]
  expect after.day(monday).in_order() == before.day(monday).in_order()
}

test "a canceled booking leaves nothing behind" {
  _ = save_interpreters()
  expect Ledger.open("court").hold(trial()).cancel().schedule().find(monday, named("trial")) is none
  expect Ledger.open("court").schedule().find(monday, named("trial")) is none
}

test "a change that breaks a rule isn't written" {
  _ = save_interpreters()
  _ = save(trial())
  expect save(:book(monday, in_spanish("plea", hours(9, 10), [ana]))) fails Refusal.busy(_, _)
  expect Ledger.open("court").schedule().day(monday).in_order().size == 1
}

test "a record whose sync fails is taken back, or else is reported as maybe saved" {
  _ = save_interpreters()
  booking = Ledger.open("court").hold(trial())
  Disk.failing_syncs = 1
  if each(true, false) {
    expect booking.commit() fails StorageError.not_saved(_)
    expect Ledger.open("court").schedule().find(monday, named("trial")) is none
  } else {
    Disk.truncate_and_reopen.answer_next(:failed(:other))
    expect booking.commit() fails StorageError.maybe_saved(_)
  }
}

test "a log whose records can't be read, or break a rule, is refused" {
  record = each(copy "nonsense".bytes, bytes.encode(trial()))
  var log = wal.open_blocking("court", log_name, _ => true)
  log.append(record)
  _ = take log
  expect Ledger.open("court") fails StorageError.damaged(_)
}

test "opening a missing ledger doesn't create one" {
  expect Ledger.open("court") fails StorageError.no_ledger
  expect not io.exists("court")
}

test "a ledger that stays open elsewhere is given up on" {
  _held = Ledger.open_or_create("court")
  expect Ledger.open("court") fails StorageError.in_use
}
