// Says what each change does to a schedule. None of this runs: applying.stet is proved to match it.
part of schedule

// This schedule is the earlier one with that change, and nothing else.
pub spec fn Schedule.is_after(self, earlier: Schedule, change: Change) -> Bool {
  has_change = match change {
    :add_interpreter(name, languages) => @roster.is_after_adding(earlier.roster, name, languages)
    :book(date, proceeding) =>
      earlier.find(date, proceeding.name) is none and @find(date, proceeding.name) == proceeding
    :extend(date, name, rotation) => earlier.find(date, name) is some(was)
      and rotation.extends(was.rotation)
      and @find(date, name) == Proceeding { ..was, rotation }
    :cancel(date, name) => earlier.find(date, name) is some(was)
      and @find(date, name) is none
      // The date remembers the name, so that a repeat can't take a lookalike for it.
      and @day(date).name_history.just_removed().has(was.name)
    :replace(leaver, hand_over) => @has_handed_over(earlier, leaver, hand_over)
    :away(leaver, period, hand_overs) => earlier.is_cleared_by(hand_overs, leaver, period)
      and @absences.is_after_marking(earlier.absences, leaver, period, is_away: true)
      and every hand_over in hand_overs { @has_handed_over(earlier, leaver, hand_over) }
    :back(id, period) => @absences.is_after_marking(earlier.absences, id, period, is_away: false)
    :drop_languages(id, languages) => @roster.is_after_dropping(earlier.roster, id, languages)
  }

  has_change
    // Only `add` and `drop` change the roster.
    and (change is :add_interpreter(_, _) | :drop_languages(_, _)
      or identical(@roster, earlier.roster))
    // Only `away` and `back` change who is away.
    and (change is :away(_, _, _) | :back(_, _) or identical(@absences, earlier.absences))
    // No other proceeding is touched.
    and every date: Date, name: Name {
      change.is_about(date, name) or @find(date, name) == earlier.find(date, name)
    }
}

// Each of the leaver's proceedings in the period is handed over once, and no other is. This is what
// an absence promises, so it doesn't rest on `work_during` or on any order, as `allows_all` does.
spec fn Schedule.is_cleared_by(
  self,
  hand_overs: [HandOver],
  leaver: InterpreterId,
  period: Period,
) -> Bool {
  (every each in hand_overs {
    @allows(leaver, each)
      and @find(each.date, each.name) is some(was)
      and @needs(leaver, period, each.date, was)
  })
    and (every date: Date, was: Proceeding {
      if @needs(leaver, period, date, was) {
        any each in hand_overs { each.is_about(date, was.name) }
      }
    })
    and every later, each in hand_overs {
      every earlier in 0..later { not hand_overs[earlier].is_about(each.date, each.name) }
    }
}

// The proceeding is as it was earlier, but for who has the leaver's place.
spec fn Schedule.has_handed_over(
  self,
  earlier: Schedule,
  leaver: InterpreterId,
  hand_over: HandOver,
) -> Bool {
  earlier.find(hand_over.date, hand_over.name) is some(was)
    and @find(hand_over.date, hand_over.name) is some(now)
    and now == Proceeding { ..was, rotation: now.rotation }
    and now.rotation.is_handed_over(was.rotation, leaver, hand_over.substitute)
}

spec fn Change.is_about(self, date: Date, name: Name) -> Bool {
  match self {
    :add_interpreter(_, _) | :back(_, _) | :drop_languages(_, _) => false
    :book(its_date, proceeding) => its_date == date and proceeding.name.key == name.key
    :extend(its_date, its_name, _) | :cancel(its_date, its_name) =>
      its_date == date and its_name.key == name.key
    :replace(_, hand_over) => hand_over.is_about(date, name)
    :away(_, _, hand_overs) => any hand_over in hand_overs { hand_over.is_about(date, name) }
  }
}

spec fn HandOver.is_about(self, date: Date, name: Name) -> Bool {
  @date == date and @name.key == name.key
}
