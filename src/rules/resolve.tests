import ./examples { ana, ben, hours, in_spanish, monday, named, small_court, tuesday }

test "two names that look the same in an earlier ledger keep their places" {
  var roster = Roster.new()
  roster.add(named("Ana"), [named("Spanish")])
  roster.add(named("Ana\u{200b}"), [named("French")])
  roster.add(named("Ben"), [named("French")])

  expect interpreter(roster, named("Ana")) == InterpreterId(0)
  expect interpreter(roster, named("Ana\u{200b}")) == InterpreterId(1)
  expect interpreter(roster, named("Ben")) == InterpreterId(2)
  expect interpreter(roster, named("Bén")) is none
}

test "a language is spelled as the roster first had it" {
  var roster = Roster.new()
  roster.add(named("Ana"), [named("K'iche'")])

  typed = ["K\u{2019}ICHE\u{2019}", "Mam\u{200b}", "mam"].map(text => named(text))
  expect languages_to_add(roster, typed) == [named("K'iche'"), typed[1], typed[1]]
}

test "two proceedings that look the same in an earlier ledger can each be found" {
  var schedule = small_court()
  schedule.apply(:book(monday, in_spanish("trial", hours(9, 12), [ana, ben])))
  pasted = named("trial\u{200b}")
  schedule.apply(:book(monday, in_spanish(pasted.text, hours(13, 14), [ana])))

  expect proceeding(schedule.day(monday), named("TRIAL")) == named("trial")
  expect proceeding(schedule.day(monday), pasted) == pasted

  schedule.apply(:cancel(monday, named("trial")))
  expect proceeding(schedule.day(monday), named("trial")) == pasted
  expect proceeding(schedule.day(tuesday), named("trial")) == named("trial")
}
