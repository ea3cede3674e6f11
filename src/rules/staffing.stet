// Chooses the interpreters for the coordinator's requests. Whatever is chosen here, the schedule
// still refuses a change that would break a rule.
pub module

import time { Date }
import ./day { Day, Proceeding }
import ./name { Name }
import ./rotation { InterpreterId, Rotation, team_size }
import ./schedule { Change, Refusal, Schedule }
import ./span { Minute, Span }

// A proceeding that has no team yet.
pub data Request { date: Date, name: Name, room: Name, language: Name, span: Span }

pub type StaffingProblem =
  | unknown_interpreter(Name)
  | named_twice(Name)
  | too_many_named(needed: Int)
  | too_few_free(language: Name, span: Span, needed: Int, free: Int)

// The `wanted` interpreters take the first turns, and any others are chosen.
pub fn plan_booking(schedule: Schedule, request: Request, wanted: [Name]) -> Proceeding
    fails Refusal | StaffingProblem {
  Request { date, name, room, language, .. } = request
  if schedule.find(date, name) is some(existing) { fail Refusal.already_booked(date, existing) }

  rotation = complete_team(schedule, request, [], wanted)
  Proceeding { name, room, language, rotation }
}

// The team stays. If the proceeding now needs a second interpreter, that's the one who is `wanted`,
// or else one is chosen.
pub fn plan_extension(
  schedule: Schedule,
  date: Date,
  name: Name,
  end: Minute,
  wanted: [Name],
) -> Proceeding fails Refusal | StaffingProblem {
  existing = schedule.find(date, name) else fail Refusal.not_booked(date, name)
  if end <= existing.rotation.span.end { fail Refusal.not_an_extension(existing) }

  span = Span { start: existing.rotation.span.start, end }
  request = Request { date, name, room: existing.room, language: existing.language, span }
  rotation = complete_team(schedule, request, existing.rotation.team.members(), wanted)
  Proceeding { ..existing, rotation }
}

fn complete_team(
  schedule: Schedule,
  request: Request,
  take members: List<InterpreterId>,
  wanted: [Name],
) -> Rotation {
  for name in wanted {
    id = schedule.roster.find(name) else fail StaffingProblem.unknown_interpreter(name)
    if members.has(id) {
      fail StaffingProblem.named_twice(schedule.roster.get(id).name)
    }

    members.push(id)
  }

  needed = team_size(request.span)
  if members.size > needed { fail StaffingProblem.too_many_named(needed) }
  for member in members {
    if obstacle(schedule, request, member) is some(reason) { fail reason }
  }

  available = available_interpreters(schedule, request)
  if available.size < needed {
    fail StaffingProblem.too_few_free(request.language, request.span, needed, available.size)
  }

  // The sort is stable, so a tie goes to whoever joined the roster first.
  day = schedule.day(request.date)
  others = available.filter(id => not members.has(id)).sorted_by(id => booked_minutes(day, id))
  members.extend(others[..needed - members.size])
  Rotation.of(request.span, members) else panic("the members are different, and as many as needed")
}

fn obstacle(schedule: Schedule, request: Request, id: InterpreterId) -> Refusal? {
  schedule.obstacle(id, request.date, request.name, request.language, request.span)
}

fn available_interpreters(schedule: Schedule, request: Request) -> List<InterpreterId> {
  everyone = List.filled_by(schedule.roster.interpreters.size, at => InterpreterId(at))
  everyone.filter(id => obstacle(schedule, request, id) is none)
}

fn booked_minutes(day: Day, id: InterpreterId) -> Int {
  var minutes = 0
  for _, proceeding in day.proceedings {
    if proceeding.rotation.team.has(id) { minutes += proceeding.rotation.span.minutes() }
  }

  minutes
}
