import ./examples {
  ana, ben, cho, hours, in_spanish, monday, named, period_of, rotation_of, small_court, tuesday,
}

fn with_trial() -> Schedule {
  var schedule = small_court()
  schedule.apply(:book(monday, in_spanish("trial", hours(9, 12), [ana, ben])))
  schedule
}

test "an interpreter is taken even during their partner's turn" {
  var schedule = with_trial()
  anas_turn = Span { start: 545, end: 555 }
  expect schedule.apply(:book(monday, in_spanish("plea", anas_turn, [ben]))) fails :busy(_, _)

  schedule.apply(:book(tuesday, in_spanish("plea", anas_turn, [ben])))
  schedule.apply(:book(monday, in_spanish("plea", hours(12, 13), [ben])))
}

test "both members have to be on the roster, and speak the language" {
  var schedule = small_court()
  expect schedule.apply(:book(monday, in_spanish("trial", hours(9, 12), [
    ana,
    cho,
  ]))) fails :does_not_speak(_, _)
  expect schedule.apply(:book(monday, in_spanish("trial", hours(9, 12), [
    ana,
    InterpreterId(3),
  ]))) fails :not_on_roster(_)
}

test "a name is used once on a date, until it's canceled" {
  var schedule = with_trial()
  again = Change.book(monday, in_spanish("TRIAL", hours(9, 10), [ana]))
  expect schedule.apply(again) fails :already_booked(_, _)
  expect schedule.apply(:cancel(tuesday, named("trial"))) fails :not_booked(_, _)

  schedule.apply(:cancel(monday, named("trial")))
  schedule.apply(again)
}

test "an extension keeps the start and the team, and stops at the next proceeding" {
  var schedule = with_trial()
  schedule.apply(:book(monday, in_spanish("plea", hours(13, 14), [ben])))
  trial = named("trial")
  unfit = each(
    rotation_of(hours(9, 12), [ana, ben]),
    rotation_of(hours(8, 13), [ana, ben]),
    rotation_of(hours(9, 13), [ben, ana]),
  )
  expect schedule.apply(:extend(monday, trial, unfit)) fails :not_an_extension(_)
  expect schedule.apply(:extend(monday, trial, rotation_of(hours(9, 14), [ana, ben]))) fails :busy(
    _, _,
  )

  schedule.apply(:extend(monday, trial, rotation_of(hours(9, 13), [ana, ben])))
  expect schedule.find(monday, trial)?.rotation.span == hours(9, 13)
}

fn trial_to(substitute: InterpreterId) -> HandOver {
  HandOver { date: monday, name: named("trial"), substitute }
}

test "a substitute takes the leaver's place in the team" {
  var schedule = with_trial()
  schedule.apply(:add_interpreter(named("Cho"), [named("Spanish")]))

  schedule.apply(:replace(ana, trial_to(cho)))
  expect schedule.find(monday, named("trial")) == in_spanish("trial", hours(9, 12), [cho, ben])
  schedule.apply(:replace(ben, trial_to(ana)))
  expect schedule.find(monday, named("trial")) == in_spanish("trial", hours(9, 12), [cho, ana])
}

test "a substitute is a free speaker from outside the team, and the leaver is on it" {
  var schedule = with_trial()
  expect schedule.apply(:replace(ana, trial_to(each(ana, ben)))) fails :already_on_team(_, _)
  expect schedule.apply(:replace(ana, trial_to(cho))) fails :does_not_speak(_, _)
  expect schedule.apply(:replace(cho, trial_to(cho))) fails :not_on_team(_, _)
  expect schedule.apply(:replace(InterpreterId(3), trial_to(cho))) fails :not_on_roster(_)

  schedule.apply(:add_interpreter(named("Cho"), [named("Spanish")]))
  schedule.apply(:book(monday, in_spanish("plea", Span { start: 719, end: 780 }, [cho])))
  expect schedule.apply(:replace(ana, trial_to(cho))) fails :busy(_, _)

  schedule.apply(:cancel(monday, named("trial")))
  expect schedule.apply(:replace(ana, trial_to(cho))) fails :not_booked(_, _)
}

test "nobody is booked, extended or brought in for time that they're away" {
  var schedule = with_trial()
  schedule.apply(:add_interpreter(named("Cho"), [named("Spanish")]))
  schedule.apply(:away(ben, period_of(monday, tuesday, hours(12, 13)), []))
  schedule.apply(:away(cho, period_of(monday, monday, Span { start: 719, end: 720 }), []))

  plea = Change.book(tuesday, in_spanish("plea", hours(12, 13), [ben]))
  longer = rotation_of(Span { start: 540, end: 721 }, [ana, ben])
  change = each(plea, :extend(monday, named("trial"), longer), :replace(ana, trial_to(cho)))
  expect schedule.apply(change) fails :away(_, _, _)

  for id in [ben, cho] {
    schedule.apply(:back(id, period_of(monday, tuesday, hours(11, 13))))
  }

  schedule.apply(change)
}

test "an absence comes with a hand-over for each proceeding that it overlaps, and no other" {
  var schedule = with_trial()
  schedule.apply(:add_interpreter(named("Cho"), [named("Spanish")]))
  schedule.apply(:book(monday, in_spanish("plea", hours(13, 14), [ana])))
  morning = period_of(monday, monday, hours(0, 13))
  (trial, plea) = (trial_to(cho), HandOver { ..trial_to(cho), name: named("plea") })

  wrong: List<HandOver> = each([], [plea], [trial, plea], [trial, trial])
  expect schedule.apply(:away(ana, morning, wrong)) fails :wrong_hand_overs(_)
  expect schedule.apply(:away(ana, morning, [trial_to(ben)])) fails :already_on_team(_, _)
  expect schedule.absences.stretches(ana, monday).is_empty()

  schedule.apply(:away(ana, morning, [trial]))
  expect schedule.absences.stretches(ana, monday) == [hours(0, 13)]
  expect schedule.day(monday).in_order()
    == [in_spanish("trial", hours(9, 12), [cho, ben]), in_spanish("plea", hours(13, 14), [ana])]
}

test "only someone on the roster can be away, or back" {
  var schedule = small_court()
  (nobody, period) = (InterpreterId(3), period_of(monday, monday, hours(0, 24)))
  change = each(Change.away(nobody, period, []), Change.back(nobody, period))
  expect schedule.apply(change) fails :not_on_roster(_)
}

fn dropping(id: InterpreterId, languages: [Str]) -> Change {
  :drop_languages(id, languages.map(text => named(text)))
}

test "only a language that they have can be dropped, and never their last" {
  var schedule = small_court()
  expect schedule.apply(dropping(InterpreterId(3), ["Korean"])) fails :not_on_roster(_)
  expect schedule.apply(dropping(ana, ["Spanish", "Korean"])) fails :does_not_speak(_, _)
  expect schedule.apply(dropping(ben, ["Korean", "Spanish"])) fails :no_language_left(_)

  schedule.apply(dropping(ben, ["Spanish", "SPANISH"]))
  expect schedule.roster.get(ben).languages == [named("Korean")]
}

test "nobody drops the language of a proceeding that they're assigned to" {
  var schedule = with_trial()
  schedule.apply(:add_interpreter(named("Ben"), [named("Mam")]))
  schedule.apply(:add_interpreter(named("Cho"), [named("Spanish")]))
  expect schedule.apply(dropping(ben, ["Mam", "SPANISH"])) fails :still_assigned(_, _)

  // Neither their work in another language nor other people's work is in the way.
  schedule.apply(dropping(ben, ["Mam"]))
  schedule.apply(each(Change.replace(ben, trial_to(cho)), :cancel(monday, named("trial"))))
  schedule.apply(dropping(ben, ["Spanish"]))
}
