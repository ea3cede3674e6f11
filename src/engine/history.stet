// A schedule, together with the records that it was built from. Opening a ledger and committing to
// it both go through `History.after`, so a run sees exactly what a later one will.
import bytes
import rules/schedule { Change, Schedule }

// Returns none if the record can't be read, or would break a rule.
fn replay(take schedule: Schedule, record: [u8]) -> Schedule? {
  change = try bytes.try_decode<Change>(record)
  schedule.apply(change) catch _ { return none }
  schedule
}

// The schedule that a log of these records stands for.
spec fn replayed(records: [List<u8>]) -> Schedule? {
  last = records.last() else return Schedule.new()
  if last.size > Size.max_items() { return none }
  replay(try replayed(records[..records.size - 1]), last)
}

// The records are only there for the proofs, and aren't kept in memory.
pub type History {
  pub readonly schedule: Schedule,
  pub readonly records: ProofOnly<List<List<u8>>>,
}
  // Replaying the records from the start gives this very schedule.
  claim replayed(@records) is some(rebuilt) and identical(rebuilt, @schedule)

pub fn History.new() -> History {
  claim result.records.is_empty()

  History { schedule: Schedule.new(), records: proof_only([]) }
}

// Returns none if the record can't be read, or would break a rule.
pub fn History.after(take self, record: [u8]) -> History? {
  claim (result is not none)
    == (bytes.try_decode<Change>(record) is some(change)
      and (old @schedule).refusal(change) is none)
  claim if result is some(later) { later.records == old @records + [record] }
  claim if result is some(later) and bytes.try_decode<Change>(record) is some(change) {
    later.schedule.is_after(old @schedule, change)
  }

  History { schedule, records } = take self
  History { schedule: try replay(schedule, record), records: proof_only(records + [record]) }
}
