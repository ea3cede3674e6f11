// The times that interpreters are away. Each person's are kept in an AwayTree.
pub module

import bitset { BitSet }
import bytes { Bytes }
import time { Date, DayNumber }
import ./away_tree { AwayTree }
import ./rotation { InterpreterId }
import ./span { Span }

// No later date can be written, so whoever is away until then is away for good.
pub const last_date: Date = Date { year: 9999, month: 12, day: 31 }

// The same hours on each date from the first through the last.
pub data Period { first: DayNumber, last: DayNumber, hours: Span } where first <= last

pub Period is Bytes

pub fn Period.has_date(self, date: Date) -> Bool { @first <= date.day_number() <= @last }

pub spec fn Period.covers(self, day: Int, minute: Int) -> Bool {
  @first <= day <= @last and @hours.covers(minute)
}

pub fn Period.overlaps(self, date: Date, span: Span) -> Bool {
  @has_date(date) and @hours.overlaps(span)
}

const whole_day = Span { start: 0, end: 24 * 60 }

pub type Absences { trees: Map<InterpreterId, AwayTree> }

pub fn Absences.new() -> Absences {
  claim every id: InterpreterId, date: Date, minute: Int { not result.is_away(id, date, minute) }

  Absences { trees: Map() }
}

pub spec fn Absences.is_away(self, id: InterpreterId, date: Date, minute: Int) -> Bool {
  whole_day.covers(minute)
    and @trees.get(id) is some(tree)
    and tree.is_away(date.day_number(), minute)
}

pub spec fn Absences.leaves_free(self, id: InterpreterId, date: Date, span: Span) -> Bool {
  every minute: Int { not (span.covers(minute) and @is_away(id, date, minute)) }
}

pub fn Absences.overlaps(self, id: InterpreterId, date: Date, span: Span) -> Bool {
  claim result == not @leaves_free(id, date, span)

  tree = @trees.get(id) else return false
  tree.away_during(date.day_number(), span).first_from(0) is not none
}

// The interpreter is away, or isn't, for all of the period. Every other minute is as it was.
pub spec fn Absences.is_after_marking(
  self,
  earlier: Absences,
  marked: InterpreterId,
  period: Period,
  is_away: Bool,
) -> Bool {
  every id: InterpreterId, date: Date, minute: Int {
    is_marked = id == marked and period.covers(date.day_number(), minute)
    @is_away(id, date, minute)
      == if is_marked { is_away } else { earlier.is_away(id, date, minute) }
  }
}

// Marks the interpreter away for the period, or back.
pub fn Absences.mark(edit self, id: InterpreterId, period: Period, is_away: Bool) {
  claim @is_after_marking(old self, id, period, is_away)

  edit tree = @trees.get_or_insert(id, AwayTree.new())
  tree = tree.marked(period.first, period.last, period.hours, is_away)
}

// Returns the time away on a date, in order. Stretches that overlap or touch are joined.
pub fn Absences.stretches(self, id: InterpreterId, date: Date) -> List<Span> {
  claim every minute: Int {
    (any stretch in result { stretch.covers(minute) }) == @is_away(id, date, minute)
  }

  claim every at in 1..result.size { result[at - 1].end < result[at].start }

  tree = @trees.get(id) else return []
  stretches_of(tree.away_during(date.day_number(), whole_day))
}

fn stretches_of(minutes: BitSet) -> List<Span> {
  proved require every minute: Int {
    if minutes.has(minute) { whole_day.covers(minute) }
  }

  claim every minute: Int {
    (any stretch in result { stretch.covers(minute) }) == minutes.has(minute)
  }

  claim every at in 1..result.size { result[at - 1].end < result[at].start }

  var gaps = whole_day.minute_set(), stretches = List<Span>(), done = 0
  gaps.remove_all(minutes)
  while minutes.first_from(done) is some(start) {
    invariant every minute: Int {
      (any stretch in stretches { stretch.covers(minute) })
        == (minute < done and minutes.has(minute))
    }

    invariant every at in 1..stretches.size { stretches[at - 1].end < stretches[at].start }
    invariant if stretches.last() is some(latest) { latest.end == done and not minutes.has(done) }

    done = gaps.first_from(start) else whole_day.end
    stretches.push(Span { start, end: done })
  }

  stretches
}
