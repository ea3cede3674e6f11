// All that a command prints when it succeeds. messages.stet has the reasons for failing.
import time { Date }
import rules/day { Proceeding }
import rules/name { Name }
import rules/roster { Interpreter, Roster }
import rules/rotation { InterpreterId }
import rules/schedule { HandOver, Schedule }
import rules/span { Span }
import ./arguments { When }
import ./clock_time { ClockTime }

pub fn times(span: Span) -> Text {
  "{ClockTime { minute: span.start }}-{ClockTime { minute: span.end }}"
}

pub fn all_times(spans: [Span]) -> Text { spans.map(span => times(span)).join(", ") }

pub fn roster_line(interpreter: Interpreter, away: [Span] = []) -> Text {
  languages = interpreter.languages.map(language => language.text).join(", ")
  note = if away.is_empty() { "" } else { " (away {all_times(away)})" }
  "{interpreter.name.text}: {languages}{note}\n"
}

// Given a date, this says who is away then.
pub fn roster_lines(schedule: Schedule, on: Date?) -> Text {
  var text = ""
  for at, interpreter in schedule.roster.interpreters {
    away = on.map(date => schedule.absences.stretches(InterpreterId(at), date)) else []
    text.add(roster_line(interpreter, away))
  }

  text
}

fn names(roster: Roster, ids: [InterpreterId]) -> Text {
  ids.map(id => roster.get(id).name.text).join(" and ")
}

fn title(proceeding: Proceeding) -> Text {
  "{proceeding.name.text} ({proceeding.language.text}, room {proceeding.room.text})"
}

pub fn heading(date: Date, proceeding: Proceeding) -> Text {
  "{title(proceeding)} on {date}, {times(proceeding.rotation.span)}"
}

// This leaves out the turns, so that it can't be handed out in place of a saved rotation.
pub fn proposal(roster: Roster, date: Date, proceeding: Proceeding) -> Text {
  team = names(roster, proceeding.rotation.team.members())
  "Not saved: {team} could take {heading(date, proceeding)}\n"
}

pub fn cancellation(roster: Roster, date: Date, proceeding: Proceeding) -> Text {
  team = names(roster, proceeding.rotation.team.members())
  "Canceled {heading(date, proceeding)}, which frees {team}\n"
}

// Lists all the turns of a proceeding that is in the schedule.
fn rotation(schedule: Schedule, date: Date, name: Name) -> Text {
  proceeding = schedule.find(date, name) else panic("the proceeding is booked")
  var text = "{heading(date, proceeding)}\n"
  for turn in proceeding.rotation.turns() {
    text.add("  {times(turn.span)}  {schedule.roster.get(turn.interpreter).name.text}\n")
  }

  text
}

pub fn booking(schedule: Schedule, date: Date, name: Name) -> Text {
  "Booked " + rotation(schedule, date, name)
}

pub fn extension(schedule: Schedule, date: Date, name: Name) -> Text {
  "Extended " + rotation(schedule, date, name)
}

fn replaces(roster: Roster, leaver: InterpreterId, substitute: InterpreterId) -> Text {
  "{roster.get(substitute).name.text} replaces {roster.get(leaver).name.text} in "
}

// Like `proposal`, this leaves out the turns.
pub fn proposed_hand_over(schedule: Schedule, leaver: InterpreterId, planned: HandOver) -> Text {
  HandOver { date, name, substitute } = planned
  proceeding = schedule.find(date, name) else panic("the proceeding is booked")
  "Not saved: {replaces(schedule.roster, leaver, substitute)}{heading(date, proceeding)}\n"
}

// The schedule has to be the one after the hand-over.
pub fn hand_over(schedule: Schedule, leaver: InterpreterId, done: HandOver) -> Text {
  replaces(schedule.roster, leaver, done.substitute) + rotation(schedule, done.date, done.name)
}

fn dates_and_hours(when: When) -> Text {
  dates = if when.for_good {
    "from {when.date} for good"
  } else if when.until is some(last) and last != when.date {
    "from {when.date} to {last}"
  } else {
    "on {when.date}"
  }

  "{dates}, {times(when.period().hours)}"
}

fn away_line(schedule: Schedule, leaver: InterpreterId, when: When) -> Text {
  "{schedule.roster.get(leaver).name.text} is away {dates_and_hours(when)}\n"
}

pub fn proposed_absence(
  schedule: Schedule,
  leaver: InterpreterId,
  when: When,
  planned: [HandOver],
) -> Text {
  lines = planned.map(each => proposed_hand_over(schedule, leaver, each))
  "Not saved: " + away_line(schedule, leaver, when) + lines.join("")
}

// The schedule has to be the one after the hand-overs.
pub fn absence(schedule: Schedule, leaver: InterpreterId, when: When, done: [HandOver]) -> Text {
  away_line(schedule, leaver, when) + done.map(each => hand_over(schedule, leaver, each)).join("")
}

pub fn back_line(schedule: Schedule, id: InterpreterId, when: When) -> Text {
  "{schedule.roster.get(id).name.text} is back {dates_and_hours(when)}\n"
}

// Returns a sheet for each interpreter who has work, in the roster's order.
pub fn all_sheets(schedule: Schedule, date: Date) -> Text {
  proceedings = schedule.day(date).in_order()
  if proceedings.is_empty() { return "Nothing is booked on {date}\n" }

  working = proceedings.flat_map(proceeding => proceeding.rotation.team.members())
  ids = Set.of(working).keys().sorted_by(id => Int(id))
  ids.map(id => sheet(schedule, date, proceedings, id)).join("\n")
}

// Returns one interpreter's sheet, even if they have no work.
pub fn one_sheet(schedule: Schedule, date: Date, id: InterpreterId) -> Text {
  sheet(schedule, date, schedule.day(date).in_order(), id)
}

fn sheet(schedule: Schedule, date: Date, proceedings: [Proceeding], id: InterpreterId) -> Text {
  var text = "{schedule.roster.get(id).name.text}, {date}\n"
  assigned = proceedings.filter(proceeding => proceeding.rotation.team.has(id))
  if assigned.is_empty() { text.add("  nothing is booked\n") }

  work = assigned.map(each => (each.rotation.span.start, assignment(schedule.roster, each, id)))
  away = schedule.absences.stretches(id, date).map(span => (span.start, "  {times(span)}  away\n"))
  for (_, lines) in (work + away).sorted_by(((start, _)) => start) { text.add(lines) }

  text
}

fn assignment(roster: Roster, proceeding: Proceeding, id: InterpreterId) -> Text {
  partners = proceeding.rotation.team.members().filter(member => member != id)
  company = if partners.is_empty() { "alone" } else { "with {names(roster, partners)}" }
  var text = "  {times(proceeding.rotation.span)}  {title(proceeding)}, {company}\n"
  for turn in proceeding.rotation.turns() {
    if turn.interpreter == id { text.add("    turn {times(turn.span)}\n") }
  }

  text
}
