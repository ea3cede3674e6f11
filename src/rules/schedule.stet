// All that the ledger knows, and the changes that can be made to it.
pub module

import bytes { Bytes }
import time { Date }
import ./absence { Absences, Period }
import ./agenda { Agenda }
import ./day { Day, Proceeding }
import ./name { Name }
import ./roster { Roster }
import ./rotation { InterpreterId, Rotation }
import ./span { Span }

// Gives someone's place in a proceeding to a substitute.
pub data HandOver { date: Date, name: Name, substitute: InterpreterId }

pub HandOver is Bytes

// A change holds the team that was chosen and not the request for one, so replay chooses nothing.
// An absence and its hand-overs are one change, so a crash can't part them.
pub type Change =
  | add_interpreter(name: Name, languages: List<Name>)
  | book(date: Date, proceeding: Proceeding)
  | extend(date: Date, name: Name, rotation: Rotation)
  | cancel(date: Date, name: Name)
  | replace(leaver: InterpreterId, hand_over: HandOver)
  | away(leaver: InterpreterId, period: Period, hand_overs: List<HandOver>)
  | back(interpreter: InterpreterId, period: Period)
  | drop_languages(interpreter: InterpreterId, languages: List<Name>)

pub Change is Bytes { is_saved = true }

pub type Refusal =
  | not_on_roster(InterpreterId)
  | does_not_speak(interpreter: Name, language: Name)
  | busy(interpreter: Name, other: Proceeding)
  | already_booked(date: Date, existing: Proceeding)
  | not_booked(date: Date, name: Name)
  | not_an_extension(existing: Proceeding)
  | not_on_team(interpreter: Name, existing: Proceeding)
  | already_on_team(interpreter: Name, existing: Proceeding)
  | away(interpreter: Name, date: Date, stretches: List<Span>)
  | wrong_hand_overs(leaver: Name)
  | no_language_left(interpreter: Name)
  | still_assigned(interpreter: Name, work: List<(Date, Proceeding)>)

const empty_day = Day.new()

pub type Schedule {
  pub readonly roster: Roster,
  pub readonly absences: Absences,
  days: Map<Date, Day>,
  agenda: Agenda,
}
  // Everyone who is assigned speaks the proceeding's language.
  claim every _, day in @days {
    every _, proceeding in day.proceedings {
      every member in proceeding.rotation.team.members() {
        @roster.speaks(member, proceeding.language)
      }
    }
  }

  // Nobody is assigned to a proceeding that overlaps their time away.
  claim every date, day in @days {
    every _, proceeding in day.proceedings {
      every member in proceeding.rotation.team.members() {
        @absences.leaves_free(member, date, proceeding.rotation.span)
      }
    }
  }

  // The agenda misses nobody's work.
  claim every date, day in @days {
    every _, proceeding in day.proceedings {
      every member in proceeding.rotation.team.members() {
        @agenda.has(member, date, proceeding.rotation.span)
      }
    }
  }

pub fn Schedule.new() -> Schedule {
  Schedule { roster: Roster.new(), absences: Absences.new(), days: Map(), agenda: Agenda.new() }
}

pub fn Schedule.day(self, date: Date) -> read Day { @days.get(date) else empty_day }

pub fn Schedule.find(self, date: Date, name: Name) -> read Proceeding? {
  @day(date).proceedings.get(name.key)
}

// Returns the spelling that a proceeding was booked with, or the typed name if it's new.
pub fn Schedule.as_booked(self, date: Date, typed: Name) -> Name {
  // It never leads to some other proceeding.
  claim result.key == typed.key or (@find(date, typed) is none and result.looks_like(typed))

  // It misses none that looks like it.
  claim if @find(date, result) is none {
    result == typed
      and every _, other in @day(date).proceedings { not other.name.looks_like(typed) }
  }

  typed.as_known(@day(date).names())
}

// Returns the interpreter's proceedings that overlap the period, in order of date and start.
pub fn Schedule.work_during(self, id: InterpreterId, period: Period) -> List<(Date, Proceeding)> {
  claim every date: Date, proceeding: Proceeding {
    result.has((date, proceeding)) == @needs(id, period, date, proceeding)
  }

  claim is_in_order(result)

  var work = List<(Date, Proceeding)>()
  dates = @dates_in(id, period)
  for at, date in dates {
    invariant is_in_order(work)
    invariant every each in work { dates[..at].has(each.0) }
    invariant every its_date: Date, proceeding: Proceeding {
      work.has((its_date, proceeding))
        == (dates[..at].has(its_date) and @needs(id, period, its_date, proceeding))
    }

    work.append(@work_on(id, period, date))
  }

  work
}

fn Schedule.work_on(
  self,
  id: InterpreterId,
  period: Period,
  date: Date,
) -> List<(Date, Proceeding)> {
  proved require period.has_date(date)
  claim is_in_order(result)
  claim every each in result { each.0 == date }
  claim every proceeding: Proceeding {
    result.has((date, proceeding)) == @needs(id, period, date, proceeding)
  }

  @day(date).work_during(id, period.hours).map(proceeding => (date, proceeding))
}

// A period may be thousands of years long, so this has only those of its dates on which the
// interpreter may have work.
fn Schedule.dates_in(self, id: InterpreterId, period: Period) -> List<Date> {
  claim every date in result { period.has_date(date) }
  claim every date: Date, proceeding: Proceeding {
    if @needs(id, period, date, proceeding) { result.has(date) }
  }

  claim every later in 0..result.size {
    every earlier in 0..later { result[earlier].is_before(result[later]) }
  }

  dates = @agenda.dates_during(id, period).keys()
  prove dates.all_distinct(date => date)
  sorted = dates.sorted_by(date => date.day_number())
  prove sorted.all_distinct(date => date)
  prove every date in sorted { time.date_of_epoch_day(date.day_number()) == date } by {
    time.epoch_day_round_trip(date)
  }

  sorted
}

// The proceeding is booked on that date, has the interpreter on its team, and overlaps the period.
pub spec fn Schedule.needs(
  self,
  id: InterpreterId,
  period: Period,
  date: Date,
  proceeding: Proceeding,
) -> Bool {
  @find(date, proceeding.name) == proceeding
    and proceeding.rotation.team.members().has(id)
    and period.overlaps(date, proceeding.rotation.span)
}

spec fn is_in_order(work: [(Date, Proceeding)]) -> Bool {
  every later in 0..work.size {
    every earlier in 0..later { comes_before(work[earlier], work[later]) }
  }
}

spec fn comes_before(one: (Date, Proceeding), other: (Date, Proceeding)) -> Bool {
  one.0.is_before(other.0)
    or (one.0 == other.0 and one.1.rotation.span.end <= other.1.rotation.span.start)
}

// The interpreter speaks the language, and at no time in the span are they away, or needed by a
// proceeding but the one called `name`.
pub spec fn Schedule.can_work(
  self,
  id: InterpreterId,
  date: Date,
  name: Name,
  language: Name,
  span: Span,
) -> Bool {
  @roster.speaks(id, language)
    and @absences.leaves_free(id, date, span)
    and every key, other in @day(date).proceedings {
      key == name.key
        or not other.rotation.team.members().has(id)
        or other.rotation.span.end <= span.start
        or span.end <= other.rotation.span.start
    }
}

// Returns the reason that an interpreter can't work the proceeding called `name`, if there is one.
pub fn Schedule.obstacle(
  self,
  id: InterpreterId,
  date: Date,
  name: Name,
  language: Name,
  span: Span,
) -> Refusal? {
  claim (result is none) == @can_work(id, date, name, language, span)

  if not @roster.has(id) { return :not_on_roster(id) }
  interpreter = @roster.get(id)
  if @absences.overlaps(id, date, span) {
    return :away(interpreter.name, date, @absences.stretches(id, date))
  }

  if not interpreter.speaks(language) { return :does_not_speak(interpreter.name, language) }
  :busy(interpreter.name, try @day(date).clash(id, span, except: name))
}

fn Schedule.team_obstacle(
  self,
  date: Date,
  name: Name,
  language: Name,
  rotation: Rotation,
) -> Refusal? {
  match rotation.team {
    :solo(only) => @obstacle(only, date, name, language, rotation.span)
    :pair(first, second) => @obstacle(first, date, name, language, rotation.span)
      else @obstacle(second, date, name, language, rotation.span)
  }
}

pub spec fn Schedule.can_substitute(self, id: InterpreterId, date: Date, was: Proceeding) -> Bool {
  not was.rotation.team.members().has(id)
    and @can_work(id, date, was.name, was.language, was.rotation.span)
}

// The leaver is on the proceeding's team, and the substitute can take their place.
pub spec fn Schedule.allows(self, leaver: InterpreterId, hand_over: HandOver) -> Bool {
  @find(hand_over.date, hand_over.name) is some(was)
    and was.rotation.team.members().has(leaver)
    and @can_substitute(hand_over.substitute, hand_over.date, was)
}

fn Schedule.hand_over_refusal(self, leaver: InterpreterId, hand_over: HandOver) -> Refusal? {
  claim (result is none) == @allows(leaver, hand_over)

  HandOver { date, name, substitute } = hand_over
  existing = @find(date, name) else return :not_booked(date, name)
  Rotation { span, team } = existing.rotation
  if not @roster.has(leaver) { return :not_on_roster(leaver) }
  if not team.has(leaver) { return :not_on_team(@roster.get(leaver).name, existing) }
  if team.has(substitute) {
    return :already_on_team(@roster.get(substitute).name, existing)
  }

  @obstacle(substitute, date, existing.name, existing.language, span)
}

// Each of the leaver's proceedings in the period is handed over once, and no other is.
spec fn Schedule.is_cleared_by(
  self,
  hand_overs: [HandOver],
  leaver: InterpreterId,
  period: Period,
) -> Bool {
  (every each in hand_overs {
    @allows(leaver, each)
      and @find(each.date, each.name) is some(was)
      and @needs(leaver, period, each.date, was)
  })
    and (every date: Date, was: Proceeding {
      if @needs(leaver, period, date, was) {
        any each in hand_overs { each.is_about(date, was.name) }
      }
    })
    and every later, each in hand_overs {
      every earlier in 0..later { not hand_overs[earlier].is_about(each.date, each.name) }
    }
}

// These hand over the listed proceedings, in that order.
pub spec fn Schedule.allows_all(
  self,
  leaver: InterpreterId,
  work: [(Date, Proceeding)],
  hand_overs: [HandOver],
) -> Bool {
  hand_overs.size == work.size and every at, hand_over in hand_overs {
    hand_over.is_about(work[at].0, work[at].1.name) and @allows(leaver, hand_over)
  }
}

// Each hand-over is checked against the schedule as it stands. The leaver's proceedings don't
// overlap, so none can get in the way of a later one.
fn Schedule.absence_refusal(
  self,
  leaver: InterpreterId,
  period: Period,
  hand_overs: [HandOver],
) -> Refusal? {
  claim (result is none)
    == (@roster.has(leaver) and @allows_all(leaver, @work_during(leaver, period), hand_overs))
  claim if result is none { @is_cleared_by(hand_overs, leaver, period) }

  if not @roster.has(leaver) { return :not_on_roster(leaver) }
  work = @work_during(leaver, period)
  if hand_overs.size != work.size { return :wrong_hand_overs(@roster.get(leaver).name) }
  for at, hand_over in hand_overs {
    (date, proceeding) = work[at]
    if hand_over.date != date or hand_over.name.key != proceeding.name.key {
      return :wrong_hand_overs(@roster.get(leaver).name)
    }

    if @hand_over_refusal(leaver, hand_over) is some(reason) { return reason }
  }

  prove @allows_all(leaver, work, hand_overs)
  prove every each in work { @needs(leaver, period, each.0, each.1) }
  none
}

// Returns the interpreter's proceedings in any of these languages, in order of date and start.
fn Schedule.work_in(self, id: InterpreterId, languages: [Name]) -> List<(Date, Proceeding)> {
  claim every date: Date, proceeding: Proceeding {
    result.has((date, proceeding)) == @needs_languages(id, languages, date, proceeding)
  }

  var work = List<(Date, Proceeding)>()
  for date, day in @days {
    invariant every its_date: Date, proceeding: Proceeding {
      work.has((its_date, proceeding))
        == (not _rest.has(its_date) and @needs_languages(id, languages, its_date, proceeding))
    }

    work.append(day.work_in(id, languages).map(proceeding => (date, proceeding)))
  }

  work.sorted_by(each => (each.0.day_number(), each.1.rotation.span.start))
}

// The proceeding is booked on that date in one of the languages, with the interpreter on its team.
spec fn Schedule.needs_languages(
  self,
  id: InterpreterId,
  languages: [Name],
  date: Date,
  proceeding: Proceeding,
) -> Bool {
  @find(date, proceeding.name) == proceeding
    and proceeding.rotation.team.members().has(id)
    and any language in languages { language.key == proceeding.language.key }
}

// They have all of these languages and some other, and no work in these.
spec fn Schedule.can_drop(self, id: InterpreterId, languages: [Name]) -> Bool {
  @roster.has(id)
    and (every language in languages { @roster.speaks(id, language) })
    and (any kept in @roster.get(id).languages {
      every language in languages { language.key != kept.key }
    })
    and every date: Date, proceeding: Proceeding {
      not @needs_languages(id, languages, date, proceeding)
    }
}

// Whoever is assigned has to speak the language, so work in it on any date holds up a drop.
fn Schedule.drop_refusal(self, id: InterpreterId, languages: [Name]) -> Refusal? {
  claim (result is none) == @can_drop(id, languages)

  if not @roster.has(id) { return :not_on_roster(id) }
  interpreter = @roster.get(id)
  if languages.first_where(language => not interpreter.speaks(language)) is some(lacked) {
    return :does_not_speak(interpreter.name, lacked)
  }

  if interpreter.languages_without(languages).is_empty() {
    return :no_language_left(interpreter.name)
  }

  work = @work_in(id, languages)
  if work.is_empty() { none } else { :still_assigned(interpreter.name, work) }
}

// Returns the reason that `apply` would refuse the change, if there is one.
pub fn Schedule.refusal(self, change: Change) -> Refusal? {
  match change {
    :add_interpreter(_, _) => none
    :book(date, proceeding) => {
      if @find(date, proceeding.name) is some(existing) { return :already_booked(date, existing) }
      @team_obstacle(date, proceeding.name, proceeding.language, proceeding.rotation)
    }
    :extend(date, name, rotation) => {
      existing = @find(date, name) else return :not_booked(date, name)
      if not rotation.extends(existing.rotation) { return :not_an_extension(existing) }
      @team_obstacle(date, existing.name, existing.language, rotation)
    }
    :cancel(date, name) => if @find(date, name) is none { :not_booked(date, name) } else { none }
    :replace(leaver, hand_over) => @hand_over_refusal(leaver, hand_over)
    :away(leaver, period, hand_overs) => @absence_refusal(leaver, period, hand_overs)
    :back(id, _) => if @roster.has(id) { none } else { :not_on_roster(id) }
    :drop_languages(id, languages) => @drop_refusal(id, languages)
  }
}

spec fn HandOver.is_about(self, date: Date, name: Name) -> Bool {
  @date == date and @name.key == name.key
}

spec fn Change.is_about(self, date: Date, name: Name) -> Bool {
  match self {
    :add_interpreter(_, _) | :back(_, _) | :drop_languages(_, _) => false
    :book(its_date, proceeding) => its_date == date and proceeding.name.key == name.key
    :extend(its_date, its_name, _) | :cancel(its_date, its_name) =>
      its_date == date and its_name.key == name.key
    :replace(_, hand_over) => hand_over.is_about(date, name)
    :away(_, _, hand_overs) => any hand_over in hand_overs { hand_over.is_about(date, name) }
  }
}

// The proceeding is as it was earlier, but for who has the leaver's place.
spec fn Schedule.has_handed_over(
  self,
  earlier: Schedule,
  leaver: InterpreterId,
  hand_over: HandOver,
) -> Bool {
  earlier.find(hand_over.date, hand_over.name) is some(was)
    and @find(hand_over.date, hand_over.name) is some(now)
    and now == Proceeding { ..was, rotation: now.rotation }
    and now.rotation.is_handed_over(was.rotation, leaver, hand_over.substitute)
}

// This schedule is the earlier one with that change, and nothing else.
pub spec fn Schedule.is_after(self, earlier: Schedule, change: Change) -> Bool {
  has_change = match change {
    :add_interpreter(name, languages) => @roster.is_after_adding(earlier.roster, name, languages)
    :book(date, proceeding) =>
      earlier.find(date, proceeding.name) is none and @find(date, proceeding.name) == proceeding
    :extend(date, name, rotation) => earlier.find(date, name) is some(was)
      and rotation.extends(was.rotation)
      and @find(date, name) == Proceeding { ..was, rotation }
    :cancel(date, name) => earlier.find(date, name) is some(was)
      and @find(date, name) is none
      and @day(date).turnover.just_removed().has(was.name)
    :replace(leaver, hand_over) => @has_handed_over(earlier, leaver, hand_over)
    :away(leaver, period, hand_overs) => earlier.is_cleared_by(hand_overs, leaver, period)
      and @absences.is_after_marking(earlier.absences, leaver, period, is_away: true)
      and every hand_over in hand_overs { @has_handed_over(earlier, leaver, hand_over) }
    :back(id, period) => @absences.is_after_marking(earlier.absences, id, period, is_away: false)
    :drop_languages(id, languages) => @roster.is_after_dropping(earlier.roster, id, languages)
  }

  has_change
    // Only `add` and `drop` change the roster.
    and (change is :add_interpreter(_, _) | :drop_languages(_, _)
      or identical(@roster, earlier.roster))
    // Only `away` and `back` change who is away.
    and (change is :away(_, _, _) | :back(_, _) or identical(@absences, earlier.absences))
    // No other proceeding is touched.
    and every date: Date, name: Name {
      change.is_about(date, name) or @find(date, name) == earlier.find(date, name)
    }
}

// Every change comes through here, whether it's new or replayed.
pub fn Schedule.apply(edit self, change: Change) fails Refusal {
  claim fails == ((old self).refusal(change) is not none)
  claim if fails { identical(self, old self) } else { @is_after(old self, change) }
  claim if change is :add_interpreter(_, _) { succeeds }

  if @refusal(change) is some(reason) { fail reason }
  match change {
    :add_interpreter(name, languages) => @roster.add(name, languages)
    :book(date, proceeding) => {
      @agenda.add_team(date, proceeding.rotation)
      @days.get_or_insert(date, Day.new()).put(proceeding)
    }
    :extend(date, name, rotation) => {
      @agenda.add_team(date, rotation)
      edit day = @days.get(date) else panic("an unknown proceeding is refused")
      existing = day.proceedings.get(name.key) else panic("an unknown proceeding is refused")
      day.put(Proceeding { ..existing, rotation })
    }
    :cancel(date, name) => if edit @days.get(date) is some(day) { day.remove(name) }
    :replace(leaver, hand_over) => @hand_over(leaver, hand_over)
    :away(leaver, period, hand_overs) => @send_away(leaver, period, hand_overs)
    :back(id, period) => @absences.clear(id, period)
    :drop_languages(id, languages) => @drop_languages(id, languages)
  }
}

fn Schedule.drop_languages(edit self, id: InterpreterId, languages: List<Name>) {
  proved require @can_drop(id, languages)
  claim @is_after(old self, :drop_languages(id, languages))

  prove every date, day in @days {
    every _, proceeding in day.proceedings { not @needs_languages(id, languages, date, proceeding) }
  }

  @roster.drop(id, languages)
}

fn Schedule.send_away(
  edit self,
  leaver: InterpreterId,
  period: Period,
  hand_overs: List<HandOver>,
) {
  proved require @is_cleared_by(hand_overs, leaver, period)
  claim @is_after(old self, :away(leaver, period, hand_overs))

  spec start = self
  for at, hand_over in hand_overs {
    invariant identical(@roster, start.roster) and identical(@absences, start.absences)
    invariant every done in 0..at { @has_handed_over(start, leaver, hand_overs[done]) }
    invariant every next in at..hand_overs.size { @allows(leaver, hand_overs[next]) }
    invariant every date: Date, name: Name {
      (any done in 0..at { hand_overs[done].is_about(date, name) })
        or @find(date, name) == start.find(date, name)
    }

    spec before = self
    @hand_over(leaver, hand_over)
    prove every next in at + 1..hand_overs.size { @allows(leaver, hand_overs[next]) } by {
      another_hand_over_is_still_allowed(before, self, leaver, hand_over, hand_overs[next])
    }
  }

  prove every date, day in @days {
    every _, proceeding in day.proceedings { not @needs(leaver, period, date, proceeding) }
  } by {
    no_work_is_left(start, self, leaver, period, hand_overs, date, proceeding)
  }

  @absences.add(leaver, period)
  @agenda.clear(leaver, period)
}

// Once the hand-overs are made, the leaver has no proceeding in the period.
proof fn no_work_is_left(
  earlier: Schedule,
  later: Schedule,
  leaver: InterpreterId,
  period: Period,
  hand_overs: [HandOver],
  date: Date,
  proceeding: Proceeding,
) {
  require every each in hand_overs { earlier.allows(leaver, each) }
  require if earlier.needs(leaver, period, date, proceeding) {
    any each in hand_overs { each.is_about(date, proceeding.name) }
  }

  require every each in hand_overs { later.has_handed_over(earlier, leaver, each) }
  require (any each in hand_overs { each.is_about(date, proceeding.name) })
    or later.find(date, proceeding.name) == earlier.find(date, proceeding.name)
  claim not later.needs(leaver, period, date, proceeding)
}

// The leaver's proceedings don't overlap, so taking over one keeps nobody from another.
proof fn another_hand_over_is_still_allowed(
  earlier: Schedule,
  later: Schedule,
  leaver: InterpreterId,
  done: HandOver,
  next: HandOver,
) {
  require earlier.allows(leaver, done), earlier.allows(leaver, next)
  require later.is_after(earlier, :replace(leaver, done)), not done.is_about(next.date, next.name)
  claim later.allows(leaver, next)

  prove later.find(next.date, next.name) == earlier.find(next.date, next.name)
  prove every _, other in later.day(next.date).proceedings {
    later.find(next.date, other.name) == other
  }
}

fn Schedule.hand_over(edit self, leaver: InterpreterId, hand_over: HandOver) {
  proved require @allows(leaver, hand_over)
  claim @is_after(old self, :replace(leaver, hand_over))

  HandOver { date, name, substitute } = hand_over
  edit day = @days.get(date) else panic("an unknown proceeding is refused")
  existing = day.proceedings.get(name.key) else panic("an unknown proceeding is refused")
  @agenda.add(substitute, date, existing.rotation.span)
  day.put(Proceeding { ..existing, rotation: existing.rotation.handed_over(leaver, substitute) })
}

// A booking is accepted exactly when its name is unused, and its team speaks the language and is
// neither booked nor away. So the rules above aren't kept by refusing fair bookings.
pub proof fn fair_bookings_are_accepted(schedule: Schedule, date: Date, proceeding: Proceeding) {
  claim (schedule.refusal(:book(date, proceeding)) is none)
    == (schedule.find(date, proceeding.name) is none
      and every member in proceeding.rotation.team.members() {
        schedule.roster.speaks(member, proceeding.language)
          and schedule.absences.leaves_free(member, date, proceeding.rotation.span)
          and every _, other in schedule.day(date).proceedings {
            not other.occupies(member, proceeding.rotation.span)
          }
      })
}

// An extension is accepted exactly when it only moves the end later, and its team can work all of
// it.
pub proof fn fair_extensions_are_accepted(
  schedule: Schedule,
  date: Date,
  name: Name,
  rotation: Rotation,
) {
  claim (schedule.refusal(:extend(date, name, rotation)) is none)
    == (schedule.find(date, name) is some(was)
      and rotation.extends(was.rotation)
      and every member in rotation.team.members() {
        schedule.can_work(member, date, name, was.language, rotation.span)
      })
}

pub proof fn whatever_is_booked_can_be_canceled(schedule: Schedule, date: Date, name: Name) {
  claim (schedule.refusal(:cancel(date, name)) is none) == (schedule.find(date, name) is not none)
}

pub proof fn fair_hand_overs_are_accepted(
  schedule: Schedule,
  leaver: InterpreterId,
  hand_over: HandOver,
) {
  claim (schedule.refusal(:replace(leaver, hand_over)) is none)
    == schedule.allows(leaver, hand_over)
}

pub proof fn fair_drops_are_accepted(schedule: Schedule, id: InterpreterId, languages: List<Name>) {
  claim (schedule.refusal(:drop_languages(id, languages)) is none)
    == schedule.can_drop(id, languages)
}

// Whatever the change is, a language is only lost to a drop that names both it and its speaker.
pub proof fn no_language_is_lost_unasked(
  earlier: Schedule,
  later: Schedule,
  change: Change,
  id: InterpreterId,
  language: Name,
) {
  require later.is_after(earlier, change)
  require earlier.roster.speaks(id, language), not later.roster.speaks(id, language)
  claim change is :drop_languages(named, languages)
    and named == id
    and any each in languages { each.key == language.key }
}

// However the name was typed, running a `cancel` again finds nothing more to remove.
pub proof fn a_repeated_cancel_is_refused(
  earlier: Schedule,
  later: Schedule,
  date: Date,
  typed: Name,
  canceled: Name,
  repeated: Name,
) {
  require later.is_after(earlier, :cancel(date, canceled))
  require canceled == earlier.day(date).name_to_cancel(typed)
  require repeated == later.day(date).name_to_cancel(typed)
  claim later.refusal(:cancel(date, repeated)) is not none

  prove later.day(date).turnover.has_just_lost(typed)
  prove repeated.key == typed.key
  prove later.find(date, typed) is none
}

// One of the typed languages is enough to show that the whole of a repeated `drop` is refused.
pub proof fn a_repeated_drop_is_refused(
  earlier: Schedule,
  later: Schedule,
  id: InterpreterId,
  typed: Name,
  dropped: List<Name>,
  repeated: List<Name>,
) {
  require earlier.can_drop(id, dropped), later.is_after(earlier, :drop_languages(id, dropped))
  require dropped.has(earlier.roster.language_to_drop(id, typed))
  require repeated.has(later.roster.language_to_drop(id, typed))
  claim not later.can_drop(id, repeated)
}

// This states the harm minute by minute, with none of the code's tests for an overlap.
pub proof fn nobody_is_in_two_places(
  schedule: Schedule,
  date: Date,
  minute: Int,
  id: InterpreterId,
) {
  claim every a, one in schedule.day(date).proceedings {
    every b, other in schedule.day(date).proceedings {
      if one.rotation.span.covers(minute)
          and other.rotation.span.covers(minute)
          and one.rotation.team.members().has(id)
          and other.rotation.team.members().has(id) {
        a == b
      }
    }
  }
}

// Whoever is away at some minute has no proceeding then, even one in which it's their partner's
// turn.
pub proof fn nobody_is_expected_while_away(
  schedule: Schedule,
  date: Date,
  minute: Int,
  id: InterpreterId,
) {
  require schedule.absences.is_away(id, date, minute)
  claim every _, proceeding in schedule.day(date).proceedings {
    not (proceeding.rotation.span.covers(minute) and proceeding.rotation.team.members().has(id))
  }
}
