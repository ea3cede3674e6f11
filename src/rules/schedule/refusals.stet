// Decides whether a change is allowed. Each spec function says when something is, and the function
// after it finds the reason when it isn't.
part of schedule

// Returns the reason that `apply` would refuse the change, if there is one.
pub fn Schedule.refusal(self, change: Change) -> Refusal? {
  match change {
    :add_interpreter(_, _) => none
    :book(date, proceeding) => {
      if @find(date, proceeding.name) is some(existing) { return :already_booked(date, existing) }
      @team_obstacle(date, proceeding.name, proceeding.language, proceeding.rotation)
    }
    :extend(date, name, rotation) => {
      existing = @find(date, name) else return :not_booked(date, name)
      if not rotation.extends(existing.rotation) { return :not_an_extension(existing) }
      @team_obstacle(date, existing.name, existing.language, rotation)
    }
    :cancel(date, name) => if @find(date, name) is none { :not_booked(date, name) } else { none }
    :replace(leaver, hand_over) => @hand_over_refusal(leaver, hand_over)
    :away(leaver, period, hand_overs) => @absence_refusal(leaver, period, hand_overs)
    :back(id, _) => if @roster.has(id) { none } else { :not_on_roster(id) }
    :drop_languages(id, languages) => @drop_refusal(id, languages)
  }
}

// The interpreter speaks the language, and at no time in the span are they away, or needed by a
// proceeding but the one called `name`.
pub spec fn Schedule.can_work(
  self,
  id: InterpreterId,
  date: Date,
  name: Name,
  language: Name,
  span: Span,
) -> Bool {
  @roster.speaks(id, language)
    and @absences.leaves_free(id, date, span)
    and every key, other in @day(date).proceedings {
      key == name.key
        or not other.rotation.team.members().has(id)
        or other.rotation.span.end <= span.start
        or span.end <= other.rotation.span.start
    }
}

// Returns the reason that an interpreter can't work the proceeding called `name`, if there is one.
pub fn Schedule.obstacle(
  self,
  id: InterpreterId,
  date: Date,
  name: Name,
  language: Name,
  span: Span,
) -> Refusal? {
  claim (result is none) == @can_work(id, date, name, language, span)

  if not @roster.has(id) { return :not_on_roster(id) }
  interpreter = @roster.get(id)
  if @absences.overlaps(id, date, span) {
    return :away(interpreter.name, date, @absences.stretches(id, date))
  }

  if not interpreter.speaks(language) { return :does_not_speak(interpreter.name, language) }
  :busy(interpreter.name, try @day(date).clash(id, span, except: name))
}

fn Schedule.team_obstacle(
  self,
  date: Date,
  name: Name,
  language: Name,
  rotation: Rotation,
) -> Refusal? {
  match rotation.team {
    :solo(only) => @obstacle(only, date, name, language, rotation.span)
    :pair(first, second) => @obstacle(first, date, name, language, rotation.span)
      else @obstacle(second, date, name, language, rotation.span)
  }
}

pub spec fn Schedule.can_substitute(self, id: InterpreterId, date: Date, was: Proceeding) -> Bool {
  not was.rotation.team.members().has(id)
    and @can_work(id, date, was.name, was.language, was.rotation.span)
}

// The leaver is on the proceeding's team, and the substitute can take their place.
pub spec fn Schedule.allows(self, leaver: InterpreterId, hand_over: HandOver) -> Bool {
  @find(hand_over.date, hand_over.name) is some(was)
    and was.rotation.team.members().has(leaver)
    and @can_substitute(hand_over.substitute, hand_over.date, was)
}

fn Schedule.hand_over_refusal(self, leaver: InterpreterId, hand_over: HandOver) -> Refusal? {
  claim (result is none) == @allows(leaver, hand_over)

  HandOver { date, name, substitute } = hand_over
  existing = @find(date, name) else return :not_booked(date, name)
  Rotation { span, team } = existing.rotation
  if not @roster.has(leaver) { return :not_on_roster(leaver) }
  if not team.has(leaver) { return :not_on_team(@roster.get(leaver).name, existing) }
  if team.has(substitute) {
    return :already_on_team(@roster.get(substitute).name, existing)
  }

  @obstacle(substitute, date, existing.name, existing.language, span)
}

// These hand over the listed proceedings, in that order. It's exactly what an absence needs to be
// accepted, so `plan_absence` can be proved to meet it. It asks more than `is_cleared_by`, which
// says what an absence does, and which `absence_refusal` proves to follow from it.
pub spec fn Schedule.allows_all(
  self,
  leaver: InterpreterId,
  work: [(Date, Proceeding)],
  hand_overs: [HandOver],
) -> Bool {
  hand_overs.size == work.size and every at, hand_over in hand_overs {
    hand_over.is_about(work[at].0, work[at].1.name) and @allows(leaver, hand_over)
  }
}

// Each hand-over is checked against the schedule as it stands. The leaver's proceedings don't
// overlap, so none can get in the way of a later one.
fn Schedule.absence_refusal(
  self,
  leaver: InterpreterId,
  period: Period,
  hand_overs: [HandOver],
) -> Refusal? {
  claim (result is none)
    == (@roster.has(leaver) and @allows_all(leaver, @work_during(leaver, period), hand_overs))
  claim if result is none { @is_cleared_by(hand_overs, leaver, period) }

  if not @roster.has(leaver) { return :not_on_roster(leaver) }
  work = @work_during(leaver, period)
  if hand_overs.size != work.size { return :wrong_hand_overs(@roster.get(leaver).name) }
  for at, hand_over in hand_overs {
    (date, proceeding) = work[at]
    if hand_over.date != date or hand_over.name.key != proceeding.name.key {
      return :wrong_hand_overs(@roster.get(leaver).name)
    }

    if @hand_over_refusal(leaver, hand_over) is some(reason) { return reason }
  }

  prove @allows_all(leaver, work, hand_overs)
  prove every each in work { @needs(leaver, period, each.0, each.1) }
  none
}

// They have all of these languages and some other, and no work in these.
spec fn Schedule.can_drop(self, id: InterpreterId, languages: [Name]) -> Bool {
  @roster.has(id)
    and (every language in languages { @roster.speaks(id, language) })
    and (any kept in @roster.get(id).languages {
      every language in languages { language.key != kept.key }
    })
    and every date: Date, proceeding: Proceeding {
      not @needs_languages(id, languages, date, proceeding)
    }
}

// Whoever is assigned has to speak the language, so work in it on any date holds up a drop.
fn Schedule.drop_refusal(self, id: InterpreterId, languages: [Name]) -> Refusal? {
  claim (result is none) == @can_drop(id, languages)

  if not @roster.has(id) { return :not_on_roster(id) }
  interpreter = @roster.get(id)
  if languages.first_where(language => not interpreter.speaks(language)) is some(lacked) {
    return :does_not_speak(interpreter.name, lacked)
  }

  if interpreter.languages_without(languages).is_empty() {
    return :no_language_left(interpreter.name)
  }

  work = @work_in(id, languages)
  if work.is_empty() { none } else { :still_assigned(interpreter.name, work) }
}
