import ./absence { last_date }
import ./examples {
  ana, ben, cho, hours, in_spanish, monday, named, period_of, small_court, tuesday,
}
import ./span { Span }

// Ana's proceedings are booked out of order, and Ben and Cho are free.
fn busy_ana() -> Schedule {
  var schedule = small_court()
  schedule.apply(:add_interpreter(named("Cho"), [named("Spanish")]))
  schedule.apply(:book(tuesday, in_spanish("a", hours(8, 9), [ana])))
  schedule.apply(:book(monday, in_spanish("b", hours(12, 13), [ana])))
  schedule.apply(:book(monday, in_spanish("c", hours(9, 11), [ana])))
  schedule.apply(:book(monday, in_spanish("d", hours(11, 12), [ana])))
  schedule
}

fn planned(schedule: Schedule, span: Span) -> List<(Text, InterpreterId)> {
  hand_overs = plan_absence(schedule, ana, period_of(monday, last_date, span))
  hand_overs.map(each => (each.name.text, each.substitute))
}

test "work is handed over in order, and earlier hand-overs on that date count" {
  expect planned(busy_ana(), hours(0, 24)) == [("c", ben), ("d", cho), ("b", cho), ("a", ben)]
}

test "time away doesn't count as work" {
  var schedule = busy_ana()
  schedule.apply(:away(ben, period_of(monday, monday, hours(13, 24)), []))
  expect planned(schedule, hours(11, 12)) == [("d", ben)]
}

test "a minute of overlap is enough, and touching isn't" {
  expect planned(busy_ana(), Span { start: 779, end: 800 }) == [("b", ben)]
  expect planned(busy_ana(), each(hours(13, 24), hours(0, 8))).is_empty()
}

test "a refusal has each proceeding that nobody can take" {
  var schedule = busy_ana()
  schedule.apply(:away(cho, period_of(monday, last_date, hours(0, 24)), []))
  schedule.apply(:away(ben, period_of(monday, tuesday, hours(8, 10)), []))
  uncovered = [
    (monday, in_spanish("c", hours(9, 11), [ana])),
    (tuesday, in_spanish("a", hours(8, 9), [ana])),
  ]
  expect planned(schedule, hours(0, 24)) fails :no_substitute(_, work) and work == uncovered
}
