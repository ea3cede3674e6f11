// The times that interpreters are away.
pub module

import bytes { Bytes }
import time { Date, DayNumber }
import ./rotation { InterpreterId }
import ./span { Span }

// No later date can be written, so whoever is away until then is away for good.
pub const last_date: Date = Date { year: 9999, month: 12, day: 31 }

// The same hours on each date from the first through the last.
pub data Period { first: DayNumber, last: DayNumber, hours: Span } where first <= last

pub Period is Bytes

pub fn Period.has_date(self, date: Date) -> Bool { @first <= date.day_number() <= @last }

pub spec fn Period.covers(self, day: Int, minute: Int) -> Bool {
  @first <= day <= @last and @hours.covers(minute)
}

pub fn Period.overlaps(self, date: Date, span: Span) -> Bool {
  @has_date(date) and @hours.overlaps(span)
}

// Returns what's left on the dates before and after the other period, and around its hours.
fn Period.without(self, other: Period) -> List<Period> {
  claim every day: Int, minute: Int {
    (any piece in result { piece.covers(day, minute) })
      == (@covers(day, minute) and not other.covers(day, minute))
  }

  (first, last) = (max(@first, other.first), min(@last, other.last))
  if first > last or not @hours.overlaps(other.hours) { return [self] }

  var pieces = List<Period>()
  if @first < first { pieces.push(Period { ..self, last: first - 1 }) }
  if last < @last { pieces.push(Period { ..self, first: last + 1 }) }
  if @hours.start < other.hours.start {
    pieces.push(Period { first, last, hours: Span { ..@hours, end: other.hours.start } })
  }

  if other.hours.end < @hours.end {
    pieces.push(Period { first, last, hours: Span { ..@hours, start: other.hours.end } })
  }

  pieces
}

const no_periods: List<Period> = []

// One person's periods may overlap.
pub type Absences { periods: Map<InterpreterId, List<Period>> }

pub fn Absences.new() -> Absences {
  claim every id: InterpreterId, date: Date, minute: Int { not result.is_away(id, date, minute) }

  Absences { periods: Map() }
}

fn Absences.periods_of(self, id: InterpreterId) -> read List<Period> {
  @periods.get(id) else no_periods
}

pub spec fn Absences.is_away(self, id: InterpreterId, date: Date, minute: Int) -> Bool {
  any period in @periods_of(id) { period.covers(date.day_number(), minute) }
}

pub spec fn Absences.leaves_free(self, id: InterpreterId, date: Date, span: Span) -> Bool {
  every minute: Int { not (span.covers(minute) and @is_away(id, date, minute)) }
}

pub fn Absences.overlaps(self, id: InterpreterId, date: Date, span: Span) -> Bool {
  claim result == not @leaves_free(id, date, span)

  @periods_of(id).any(period => period.overlaps(date, span))
}

// The interpreter is away, or isn't, for all of the period. Every other minute is as it was.
pub spec fn Absences.is_after_marking(
  self,
  earlier: Absences,
  marked: InterpreterId,
  period: Period,
  is_away: Bool,
) -> Bool {
  every id: InterpreterId, date: Date, minute: Int {
    is_marked = id == marked and period.covers(date.day_number(), minute)
    @is_away(id, date, minute)
      == if is_marked { is_away } else { earlier.is_away(id, date, minute) }
  }
}

pub fn Absences.add(edit self, id: InterpreterId, period: Period) {
  claim @is_after_marking(old self, id, period, is_away: true)

  @periods.get_or_insert(id, []).push(period)
}

pub fn Absences.clear(edit self, id: InterpreterId, period: Period) {
  claim @is_after_marking(old self, id, period, is_away: false)

  @periods[id] = @periods_of(id).flat_map(each => each.without(period))
}

// Returns the time away on a date, in order. Stretches that overlap or touch are joined.
pub fn Absences.stretches(self, id: InterpreterId, date: Date) -> List<Span> {
  claim every minute: Int {
    (any stretch in result { stretch.covers(minute) }) == @is_away(id, date, minute)
  }

  claim every at in 1..result.size { result[at - 1].end < result[at].start }

  joined(@periods_of(id).filter(period => period.has_date(date)).map(period => period.hours))
}

fn joined(spans: [Span]) -> List<Span> {
  claim every minute: Int {
    (any stretch in result { stretch.covers(minute) }) == any span in spans { span.covers(minute) }
  }

  claim every at in 1..result.size { result[at - 1].end < result[at].start }

  var stretches = List<Span>()
  sorted = spans.sorted_by(each => each.start)
  for at, span in sorted {
    invariant every next in 1..stretches.size { stretches[next - 1].end < stretches[next].start }
    invariant every stretch in stretches {
      every later in sorted[at..] { stretch.start <= later.start }
    }

    invariant every minute: Int {
      (any stretch in stretches { stretch.covers(minute) })
        == any done in sorted[..at] { done.covers(minute) }
    }

    if stretches.last() is some(latest) and span.start <= latest.end {
      stretches[stretches.size - 1] = Span { ..latest, end: max(latest.end, span.end) }
    } else {
      stretches.push(span)
    }
  }

  stretches
}
