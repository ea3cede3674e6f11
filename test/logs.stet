// Helpers for the scripts that need a long log. Making one by running a command for each change
// would take hours.
import bytes
import time { Date }
import rules/absence { Period, last_date }
import rules/day { Proceeding }
import rules/name { Name }
import rules/rotation { InterpreterId, Rotation }
import rules/schedule { Change }
import rules/span { Span }
import server/wal

// Ten years of a large court.
pub const interpreters = 300
pub const days = 2500
pub const proceedings_a_day = 100

// Dates are counted in days from this Monday.
const first_date = Date { year: 2027, month: 1, day: 11 }
pub const for_good = last_date.day_number() - first_date.day_number()

const all_day = Span { start: 0, end: 24 * 60 }
pub const evening = Span { start: 18 * 60, end: 24 * 60 }

pub fn date_at(day: Int) -> Date { first_date.plus_days(day) else panic("the date is in range") }

pub fn period(first: Int, last: Int, hours: Span = all_day) -> Period {
  Period { first: date_at(first).day_number(), last: date_at(last).day_number(), hours }
}

pub fn named(text: Str) -> Name { Name.of(text) else panic("the name is valid") }

pub fn addition(person: Int, language: Str = "Spanish") -> Change {
  :add_interpreter(named("Interpreter-{person}"), [named(language)])
}

pub fn roster(people: Int) -> List<Change> { List.filled_by(people, person => addition(person)) }

pub fn booking(day: Int, name: Str, room: Str, span: Span, team: [Int]) -> Change {
  rotation =
    Rotation.of(span, team.map(person => InterpreterId(person))) else panic("the team fits")
  :book(date_at(day), Proceeding {
    name: named(name),
    room: named(room),
    language: named("Spanish"),
    rotation,
  })
}

// Starts a ledger in data/. A checkpoint holds ordinary records, and is synced only once.
pub fn write_log(changes: [Change]) {
  var log = wal.open_blocking("data", "assignments", _ => true)
  log.set_checkpoint_size(1)
  log.append(bytes.encode(changes[0]))
  log.checkpoint_if_due(put => {
    for change in changes { put(bytes.encode(change)) }
  })
}
