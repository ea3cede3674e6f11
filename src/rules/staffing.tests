import ./examples { ana, ben, hours, monday, named, small_court }

fn book(edit schedule: Schedule, name: Str, span: Span, wanted: [Str] = []) -> List<InterpreterId> {
  request = Request {
    date: monday,
    name: named(name),
    room: named("1"),
    language: named("Spanish"),
    span,
  }

  schedule.apply(:book(monday, plan_booking(schedule, request, wanted.map(each => named(each)))))
  members_of(schedule, name)
}

fn extend(
  edit schedule: Schedule,
  name: Str,
  hour: Int,
  wanted: [Str] = [],
) -> List<InterpreterId> {
  names = wanted.map(each => named(each))
  extended = plan_extension(schedule, monday, named(name), hour * 60, names)
  schedule.apply(:extend(monday, named(name), extended.rotation))
  members_of(schedule, name)
}

fn members_of(schedule: Schedule, name: Str) -> List<InterpreterId> {
  (schedule.find(monday, named(name)) else panic("it was booked")).rotation.team.members()
}

test "work goes to whoever has least that day, and then by the roster's order" {
  var schedule = small_court()
  expect book(edit schedule, "a", hours(8, 10)) == [ana]
  expect book(edit schedule, "b", hours(10, 11)) == [ben]
  expect book(edit schedule, "c", hours(11, 14)) == [ben, ana]
}

test "an interpreter who is asked for goes first" {
  var schedule = small_court()
  expect book(edit schedule, "a", hours(9, 12), ["ben"]) == [ben, ana]
}

test "a team that's asked for has to fit" {
  var schedule = small_court()
  expect book(edit schedule, "a", hours(9, 12), ["Zed"]) fails StaffingProblem.unknown_interpreter(
    _
  )
  expect book(edit schedule, "a", hours(9, 12), ["Ana", "ANA"]) fails StaffingProblem.named_twice(_)
  expect book(edit schedule, "a", hours(9, 11), [
    "Ana", "Ben",
  ]) fails StaffingProblem.too_many_named(1)
  expect book(edit schedule, "a", hours(9, 12), ["Cho"]) fails Refusal.does_not_speak(_, _)
}

test "a long proceeding isn't booked with only one interpreter" {
  var schedule = small_court()
  _ = book(edit schedule, "a", hours(11, 12))
  expect book(edit schedule, "b", hours(9, 12)) fails StaffingProblem.too_few_free(_, _, 2, 1)
}

test "extending past two hours adds a partner, who has to be free from the start" {
  var schedule = small_court()
  expect book(edit schedule, "a", hours(9, 10), ["Ben"]) == [ben]
  expect book(edit schedule, "b", hours(9, 10)) == [ana]
  expect extend(edit schedule, "a", 11) == [ben]
  expect extend(edit schedule, "a", 12) fails StaffingProblem.too_few_free(_, _, 2, 1)

  schedule.apply(:cancel(monday, named("b")))
  expect extend(edit schedule, "a", 12) == [ben, ana]
  expect extend(edit schedule, "a", 12) fails Refusal.not_an_extension(_)
}
