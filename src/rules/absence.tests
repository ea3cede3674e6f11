import random
import ./examples { ana, ben, hours, monday, period_of, tuesday }

test "stretches that overlap or touch are joined" {
  var absences = Absences.new()
  for span in [hours(13, 24), hours(9, 10), hours(14, 15), hours(8, 9)] {
    absences.mark(ana, period_of(monday, monday, span), is_away: true)
  }

  expect absences.stretches(ana, monday) == [hours(8, 10), hours(13, 24)]
  expect absences.stretches(ana, tuesday).is_empty() and absences.stretches(ben, monday).is_empty()
}

test "an hour can be cleared from the middle of an absence that never ends" {
  var absences = Absences.new()
  absences.mark(ana, period_of(monday, last_date, hours(0, 24)), is_away: true)
  absences.mark(ana, period_of(tuesday, tuesday, hours(9, 10)), is_away: false)

  expect absences.stretches(ana, tuesday) == [hours(0, 9), hours(10, 24)]
  expect absences.stretches(ana, each(monday, last_date)) == [hours(0, 24)]
  expect not absences.overlaps(ana, tuesday, hours(9, 10))
  expect absences.overlaps(ana, tuesday, Span { start: 540, end: 601 })
}

// Six dates and six hours, so that periods often meet.
type Point = Int where 0 <= it <= 5

data Mark { is_away: Bool, dates: (Point, Point), hours: (Point, Point) }

fn date_at(point: Int) -> Date { monday.plus_days(point) else panic("the date is in range") }

fn in_order(ends: (Point, Point)) -> (Int, Int) { (min(ends.0, ends.1), max(ends.0, ends.1)) }

test "each hour is as it was last marked" (marks: List<Mark>) {
  var absences = Absences.new(), grid = [[false; 6]; 6]
  for mark in marks {
    (first, last) = in_order(mark.dates)
    (from, through) = in_order(mark.hours)
    period = period_of(date_at(first), date_at(last), hours(from, through + 1))
    absences.mark(ana, period, mark.is_away)
    for day in first..=last {
      for hour in from..=through { grid[day][hour] = mark.is_away }
    }
  }

  for day, row in grid {
    stretches = absences.stretches(ana, date_at(day))
    for hour, is_away in row {
      span = hours(hour, hour + 1)
      expect absences.overlaps(ana, date_at(day), span) == is_away
      expect stretches.any(stretch => stretch.overlaps(span)) == is_away
    }
  }
}

// These go deeper into an AwayTree than six dates can.
test "after hundreds of marks, each minute is as it was last marked" {
  var rng = random.new(each(0..4)), absences = Absences.new(), marks = List<(Period, Bool)>()
  for _ in 0..300 {
    (first, start) = (date_at(rng.below(100)), rng.below(1440))
    last = if rng.chance(0.1) { last_date } else { first.plus_days(rng.below(20)) else last_date }
    period = period_of(first, last, Span { start, end: rng.between(start + 1, 1440) })
    is_away = rng.chance(0.5)
    absences.mark(ana, period, is_away)
    marks.push((period, is_away))
  }

  for day in -1..125 {
    date = date_at(day)
    stretches = absences.stretches(ana, date)
    for start in 0..1440 {
      minute = Span { start, end: start + 1 }
      is_away = marks.last_where(mark => mark.0.overlaps(date, minute)) is some((_, true))
      expect absences.overlaps(ana, date, minute) == is_away
      expect stretches.any(stretch => stretch.overlaps(minute)) == is_away
    }
  }
}
