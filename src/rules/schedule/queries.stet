// Finds proceedings in the schedule.
part of schedule

const empty_day = Day.new()

pub fn Schedule.day(self, date: Date) -> read Day { @days.get(date) else empty_day }

pub fn Schedule.find(self, date: Date, name: Name) -> read Proceeding? {
  @day(date).proceedings.get(name.key)
}

// The proceeding is booked on that date, has the interpreter on its team, and overlaps the period.
pub spec fn Schedule.needs(
  self,
  id: InterpreterId,
  period: Period,
  date: Date,
  proceeding: Proceeding,
) -> Bool {
  @find(date, proceeding.name) == proceeding
    and proceeding.rotation.team.members().has(id)
    and period.overlaps(date, proceeding.rotation.span)
}

spec fn is_in_order(work: [(Date, Proceeding)]) -> Bool {
  every later in 0..work.size {
    every earlier in 0..later { comes_before(work[earlier], work[later]) }
  }
}

spec fn comes_before(one: (Date, Proceeding), other: (Date, Proceeding)) -> Bool {
  one.0.is_before(other.0)
    or (one.0 == other.0 and one.1.rotation.span.end <= other.1.rotation.span.start)
}

// Returns the interpreter's proceedings that overlap the period, in order of date and start.
pub fn Schedule.work_during(self, id: InterpreterId, period: Period) -> List<(Date, Proceeding)> {
  claim every date: Date, proceeding: Proceeding {
    result.has((date, proceeding)) == @needs(id, period, date, proceeding)
  }

  claim is_in_order(result)

  var work = List<(Date, Proceeding)>()
  dates = @dates_in(id, period)
  for at, date in dates {
    invariant is_in_order(work)
    invariant every each in work { dates[..at].has(each.0) }
    invariant every its_date: Date, proceeding: Proceeding {
      work.has((its_date, proceeding))
        == (dates[..at].has(its_date) and @needs(id, period, its_date, proceeding))
    }

    work.append(@work_on(id, period, date))
  }

  work
}

fn Schedule.work_on(
  self,
  id: InterpreterId,
  period: Period,
  date: Date,
) -> List<(Date, Proceeding)> {
  proved require period.has_date(date)
  claim is_in_order(result)
  claim every each in result { each.0 == date }
  claim every proceeding: Proceeding {
    result.has((date, proceeding)) == @needs(id, period, date, proceeding)
  }

  @day(date).work_during(id, period.hours).map(proceeding => (date, proceeding))
}

// A period may be thousands of years long, so this has only those of its dates on which the
// interpreter may have work.
fn Schedule.dates_in(self, id: InterpreterId, period: Period) -> List<Date> {
  claim every date in result { period.has_date(date) }
  claim every date: Date, proceeding: Proceeding {
    if @needs(id, period, date, proceeding) { result.has(date) }
  }

  claim every later in 0..result.size {
    every earlier in 0..later { result[earlier].is_before(result[later]) }
  }

  dates = @work_index.dates_during(id, period).keys()
  prove dates.all_distinct(date => date)
  sorted = dates.sorted_by(date => date.day_number())
  prove sorted.all_distinct(date => date)
  prove every date in sorted { time.date_of_epoch_day(date.day_number()) == date } by {
    time.epoch_day_round_trip(date)
  }

  sorted
}

// The proceeding is booked on that date in one of the languages, with the interpreter on its team.
spec fn Schedule.needs_languages(
  self,
  id: InterpreterId,
  languages: [Name],
  date: Date,
  proceeding: Proceeding,
) -> Bool {
  @find(date, proceeding.name) == proceeding
    and proceeding.rotation.team.members().has(id)
    and any language in languages { language.key == proceeding.language.key }
}

// Returns the interpreter's proceedings in any of these languages, in order of date and start.
fn Schedule.work_in(self, id: InterpreterId, languages: [Name]) -> List<(Date, Proceeding)> {
  claim every date: Date, proceeding: Proceeding {
    result.has((date, proceeding)) == @needs_languages(id, languages, date, proceeding)
  }

  var work = List<(Date, Proceeding)>()
  for date, day in @days {
    invariant every its_date: Date, proceeding: Proceeding {
      work.has((its_date, proceeding))
        == (not _rest.has(its_date) and @needs_languages(id, languages, its_date, proceeding))
    }

    work.append(day.work_in(id, languages).map(proceeding => (date, proceeding)))
  }

  work.sorted_by(each => (each.0.day_number(), each.1.rotation.span.start))
}
