// Times the built program on ledgers with 30,000 `away`s and `back`s. Each is compared with a
// ledger that has none, so that the speed of the machine doesn't matter.
import error
import exec
import io
import random
import rules/rotation { InterpreterId }
import rules/schedule { Change }
import rules/span { Span }
import ./logs {
  addition, booking, date_at, days, evening, for_good, interpreters, named, period,
  proceedings_a_day, roster, write_log,
}

const marks = 30_000

// A ledger may take this many times as long as the one without absences.
const allowance = 6

// Each of a date's proceedings has its own minute from 09:00 on, so one person can work them all.
fn minute_booking(day: Int, at: Int, person: Int) -> Change {
  booking(day, "CR-{at}", "1", Span { start: 540 + at, end: 541 + at }, [person])
}

fn bookings_on(day: Int, people: Int) -> List<Change> {
  List.filled_by(
    proceedings_a_day,
    at => minute_booking(day, at, (day * proceedings_a_day + at) % people),
  )
}

fn without_absences() -> List<Change> {
  var changes = roster(interpreters)
  for day in 0..days { changes.append(bookings_on(day, interpreters)) }
  changes
}

// Each week they're back from Monday to Friday, are booked, and are away for good from Thursday.
fn freelancers(people: Int) -> List<Change> {
  var changes = roster(people)
  for round in 0..marks / 2 {
    (monday, person) = (round / people * 7, round % people)
    changes.push(:back(InterpreterId(person), period(monday, monday + 4)))
    changes.push(minute_booking(monday, person, person))
    changes.push(:away(InterpreterId(person), period(monday + 3, for_good), []))
  }

  changes
}

type Dates = single | ever_earlier | never_ending | ranges | centuries

fn Dates.draw(self, edit rng: random.Rng, count: Int) -> (Int, Int) {
  (one, other) = (rng.below(days), rng.below(days))
  match self {
    :single => (one, one)
    :ever_earlier => (2 * (marks - count), 2 * (marks - count))
    :never_ending => (one, for_good)
    :ranges => (min(one, other), max(one, other))
    :centuries => (rng.below(for_good / 2), rng.between(for_good / 2, for_good))
  }
}

type Hours = evening | any_length | one_minute

// The court sits in the morning, so nobody has to be replaced for these.
fn Hours.draw(self, edit rng: random.Rng) -> Span {
  start = rng.between(720, 1439)
  match self {
    :evening => evening
    :any_length => Span { start, end: rng.between(start + 1, 1440) }
    :one_minute => Span { start, end: start + 1 }
  }
}

// Ten years of bookings, among `away`s and `back`s whose dates and hours are of these kinds.
fn mix(people: Int, dates: [Dates], hours: [Hours]) -> List<Change> {
  var changes = roster(people), rng = random.new(people)
  for count in 0..marks {
    (first, last) = dates[rng.below(dates.size)].draw(edit rng, count)
    marked = period(first, last, hours[rng.below(hours.size)].draw(edit rng))
    id = InterpreterId(rng.below(people))
    changes.push(if rng.chance(0.5) { :away(id, marked, []) } else { :back(id, marked) })
    if count % (marks / days) == 0 { changes.append(bookings_on(count / (marks / days), people)) }
  }

  changes
}

// All of someone's work is canceled, and then they leave and come back again and again.
fn after_cancellations() -> List<Change> {
  var changes = without_absences()
  (id, name) = (InterpreterId(interpreters), named("CR-{proceedings_a_day}"))
  changes.push(addition(Int(id)))
  for day in 0..days {
    changes.push(minute_booking(day, proceedings_a_day, Int(id)))
    changes.push(:cancel(date_at(day), name))
  }

  for _ in 0..marks / 2 {
    changes.push(:away(id, period(0, for_good), []))
    changes.push(:back(id, period(0, for_good)))
  }

  changes
}

// Returns the time that `day` takes. Other scripts run alongside, so it's the best of three, unless
// one is quick enough.
fn time_for(changes: [Change], limit: Duration, enough: Duration) -> Duration {
  program = Env.get("PROGRAM") else fail error.other("PROGRAM isn't set")
  io.remove_tree("data")
  write_log(changes)

  var best = limit
  for _ in 0..3 {
    started = Clock.monotonic()
    sheets = exec.output("{program} day 2027-01-11", timeout: limit) catch e {
      if Clock.monotonic() - started < limit { fail e }
      continue
    }

    if not sheets.contains("09:00-09:01  CR-0") { fail error.other("the sheets lack CR-0") }
    best = min(best, Clock.monotonic() - started)
    if best < enough { break }
  }

  best
}

fn is_quick(title: Str, changes: [Change], limit: Duration) -> Bool {
  took = time_for(changes, limit, enough: limit)
  Console.print(if took < limit { "{took} for {title}" } else { "TOO SLOW: {title}" })
  took < limit
}

fn main() -> u8 {
  limit = time_for(without_absences(), 1m, enough: 0s) * allowance
  Console.print("{limit} is the limit")

  var verdicts =
    [1, 20, 100].map(people => is_quick("{people} freelancers", freelancers(people), limit))
  verdicts.push(is_quick("absences after cancellations", after_cancellations(), limit))
  for people in [1, 12, 300] {
    verdicts.push(is_quick("{people} with every kind", mix(people, Dates.all, Hours.all), limit))
  }

  // One person has all of the work and all of the absences, which is the hardest case.
  for at, dates in Dates.all {
    hours = Hours.all[at % Hours.all.size]
    verdicts.push(is_quick("1 with {dates}, {hours}", mix(1, [dates], [hours]), limit))
  }

  if verdicts.has(false) { 1 } else { 0 }
}
