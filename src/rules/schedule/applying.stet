// Makes the changes that aren't refused.
part of schedule

// Every change comes through here, whether it's new or replayed.
pub fn Schedule.apply(edit self, change: Change) fails Refusal {
  claim fails == ((old self).refusal(change) is not none)
  claim if fails { identical(self, old self) } else { @is_after(old self, change) }
  claim if change is :add_interpreter(_, _) { succeeds }

  if @refusal(change) is some(reason) { fail reason }
  match change {
    :add_interpreter(name, languages) => @roster.add(name, languages)
    :book(date, proceeding) => {
      @work_index.add_team(date, proceeding.rotation)
      @days.get_or_insert(date, Day.new()).put(proceeding)
    }
    :extend(date, name, rotation) => @extend(date, name, rotation)
    // The work stays in the index, where it changes no answer, until an absence covers it.
    :cancel(date, name) => if edit @days.get(date) is some(day) { day.remove(name) }
    :replace(leaver, hand_over) => @hand_over(leaver, hand_over)
    :away(leaver, period, hand_overs) => @send_away(leaver, period, hand_overs)
    :back(id, period) => @absences.mark(id, period, is_away: false)
    :drop_languages(id, languages) => @drop_languages(id, languages)
  }
}

fn Schedule.extend(edit self, date: Date, name: Name, rotation: Rotation) {
  proved require @refusal(:extend(date, name, rotation)) is none
  claim @is_after(old self, :extend(date, name, rotation))

  @work_index.add_team(date, rotation)
  @set_rotation(date, name, rotation)
}

fn Schedule.hand_over(edit self, leaver: InterpreterId, hand_over: HandOver) {
  proved require @allows(leaver, hand_over)
  claim @is_after(old self, :replace(leaver, hand_over))

  HandOver { date, name, substitute } = hand_over
  existing = @find(date, name) else panic("an unknown proceeding is refused")
  rotation = existing.rotation.handed_over(leaver, substitute)
  @work_index.add(substitute, date, rotation.span)
  @set_rotation(date, name, rotation)
}

fn Schedule.set_rotation(edit self, date: Date, name: Name, rotation: Rotation) {
  proved require @find(date, name) is some(was) and every member in rotation.team.members() {
    @can_work(member, date, name, was.language, rotation.span)
      and @work_index.has(member, date, rotation.span)
  }

  claim (old self).find(date, name) is some(was)
    and @find(date, name) == Proceeding { ..was, rotation }
  claim every its_date: Date, its_name: Name {
    (its_date == date and its_name.key == name.key)
      or @find(its_date, its_name) == (old self).find(its_date, its_name)
  }

  edit day = @days.get(date) else panic("an unknown proceeding is refused")
  existing = day.proceedings.get(name.key) else panic("an unknown proceeding is refused")
  day.put(Proceeding { ..existing, rotation })
}

fn Schedule.send_away(
  edit self,
  leaver: InterpreterId,
  period: Period,
  hand_overs: List<HandOver>,
) {
  proved require @is_cleared_by(hand_overs, leaver, period)
  claim @is_after(old self, :away(leaver, period, hand_overs))

  spec start = self
  for at, hand_over in hand_overs {
    invariant identical(@roster, start.roster) and identical(@absences, start.absences)
    invariant every done in 0..at { @has_handed_over(start, leaver, hand_overs[done]) }
    invariant every next in at..hand_overs.size { @allows(leaver, hand_overs[next]) }
    invariant every date: Date, name: Name {
      (any done in 0..at { hand_overs[done].is_about(date, name) })
        or @find(date, name) == start.find(date, name)
    }

    spec before = self
    @hand_over(leaver, hand_over)
    prove every next in at + 1..hand_overs.size { @allows(leaver, hand_overs[next]) } by {
      another_hand_over_is_still_allowed(before, self, leaver, hand_over, hand_overs[next])
    }
  }

  prove every date, day in @days {
    every _, proceeding in day.proceedings { not @needs(leaver, period, date, proceeding) }
  } by {
    no_work_is_left(start, self, leaver, period, hand_overs, date, proceeding)
  }

  @absences.mark(leaver, period, is_away: true)

  // The leaver has no work left in the period, so all that the index has there is stale. Unless
  // it's cleared, each later absence would look at those dates again, which makes replay slow.
  @work_index.clear(leaver, period)
}

// The leaver's proceedings don't overlap, so taking over one keeps nobody from another.
proof fn another_hand_over_is_still_allowed(
  earlier: Schedule,
  later: Schedule,
  leaver: InterpreterId,
  done: HandOver,
  next: HandOver,
) {
  require earlier.allows(leaver, done), earlier.allows(leaver, next)
  require later.is_after(earlier, :replace(leaver, done)), not done.is_about(next.date, next.name)
  claim later.allows(leaver, next)

  prove later.find(next.date, next.name) == earlier.find(next.date, next.name)
  prove every _, other in later.day(next.date).proceedings {
    later.find(next.date, other.name) == other
  }
}

// Once the hand-overs are made, the leaver has no proceeding in the period.
proof fn no_work_is_left(
  earlier: Schedule,
  later: Schedule,
  leaver: InterpreterId,
  period: Period,
  hand_overs: [HandOver],
  date: Date,
  proceeding: Proceeding,
) {
  require every each in hand_overs { earlier.allows(leaver, each) }
  require if earlier.needs(leaver, period, date, proceeding) {
    any each in hand_overs { each.is_about(date, proceeding.name) }
  }

  require every each in hand_overs { later.has_handed_over(earlier, leaver, each) }
  require (any each in hand_overs { each.is_about(date, proceeding.name) })
    or later.find(date, proceeding.name) == earlier.find(date, proceeding.name)
  claim not later.needs(leaver, period, date, proceeding)
}

fn Schedule.drop_languages(edit self, id: InterpreterId, languages: List<Name>) {
  proved require @can_drop(id, languages)
  claim @is_after(old self, :drop_languages(id, languages))

  prove every date, day in @days {
    every _, proceeding in day.proceedings { not @needs_languages(id, languages, date, proceeding) }
  }

  @roster.drop(id, languages)
}
