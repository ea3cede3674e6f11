// Helpers that the tests share.
import time { Date }
import ./absence { Period }
import ./day { Proceeding }
import ./name { Name }
import ./rotation { InterpreterId, Rotation }
import ./schedule { Schedule }
import ./span { Span }

pub const monday = Date { year: 2027, month: 1, day: 11 }
pub const tuesday = Date { year: 2027, month: 1, day: 12 }

// These are their ids in `small_court`.
pub const ana = InterpreterId(0)
pub const ben = InterpreterId(1)
pub const cho = InterpreterId(2)

pub fn named(text: Str) -> Name { Name.of(text) else panic("a test's names are valid") }

pub fn hours(from: Int, to: Int) -> Span { Span { start: from * 60, end: to * 60 } }

pub fn period_of(first: Date, last: Date, span: Span) -> Period {
  Period { first: first.day_number(), last: last.day_number(), hours: span }
}

pub fn rotation_of(span: Span, members: [InterpreterId]) -> Rotation {
  Rotation.of(span, members) else panic("a test's teams fit")
}

pub fn in_spanish(name: Str, span: Span, members: [InterpreterId]) -> Proceeding {
  rotation = rotation_of(span, members)
  Proceeding { name: named(name), room: named("4B"), language: named("Spanish"), rotation }
}

pub fn small_court() -> Schedule {
  var schedule = Schedule.new()
  schedule.apply(:add_interpreter(named("Ana"), [named("Spanish")]))
  schedule.apply(:add_interpreter(named("Ben"), [named("Spanish"), named("Korean")]))
  schedule.apply(:add_interpreter(named("Cho"), [named("Korean")]))
  schedule
}
