// Chooses the interpreters for the coordinator's requests. Whatever is chosen here, the schedule
// still refuses a change that would break a rule.
pub module

import time { Date }
import ./day { Day, Proceeding }
import ./name { Name }
import ./resolve
import ./roster { Roster }
import ./rotation { InterpreterId, Rotation, team_size }
import ./schedule { Change, Refusal, Schedule }
import ./span { Minute, Span }

// A proceeding that has no team yet.
pub data Request { date: Date, name: Name, room: Name, language: Name, span: Span }

pub type StaffingProblem =
  | unknown_interpreter(Name)
  | named_twice(Name)
  | too_many_named(needed: Int)
  | too_few_free(language: Name, span: Span, needed: Int, free: Int)
  | no_substitute(leaver: Name, work: List<(Date, Proceeding)>)

pub spec fn can_take(schedule: Schedule, request: Request, id: InterpreterId) -> Bool {
  schedule.can_work(id, request.date, request.name, request.language, request.span)
}

// The team begins with the members who are kept, and then those who were asked for, in that order.
pub spec fn starts_with(
  roster: Roster,
  team: [InterpreterId],
  kept: [InterpreterId],
  wanted: [Name],
) -> Bool {
  kept.size + wanted.size <= team.size
    and kept.is_prefix_of(team)
    and every at, name in wanted { resolve.interpreter(roster, name) == team[kept.size + at] }
}

// The rules allow this rotation for the request, and it has the people who were asked for.
pub spec fn fits(
  schedule: Schedule,
  request: Request,
  kept: [InterpreterId],
  wanted: [Name],
  rotation: Rotation,
) -> Bool {
  rotation.span == request.span
    and starts_with(schedule.roster, rotation.team.members(), kept, wanted)
    and every member in rotation.team.members() { can_take(schedule, request, member) }
}

pub spec fn workload(day: Day, id: InterpreterId) -> Int {
  day.proceedings.values().sum(each => {
    if each.rotation.team.members().has(id) {
      each.rotation.span.end - each.rotation.span.start
    } else {
      0
    }
  })
}

// Each member after the first `given` has less work that day than anyone who was passed over, or as
// much and an earlier place on the roster.
pub spec fn is_fair(
  schedule: Schedule,
  request: Request,
  given: Int,
  team: [InterpreterId],
) -> Bool {
  day = schedule.day(request.date)
  every at, chosen in team {
    every other: InterpreterId {
      if at >= given and can_take(schedule, request, other) and not team[..at + 1].has(other) {
        workload(day, chosen) < workload(day, other)
          or (workload(day, chosen) == workload(day, other) and Int(chosen) < Int(other))
      }
    }
  }
}

// The `wanted` interpreters take the first turns, and any others are chosen.
pub fn plan_booking(schedule: Schedule, request: Request, wanted: [Name]) -> Proceeding
    fails Refusal | StaffingProblem {
  claim never panics
  claim if succeeds {
    result.name == request.name
      and result.room == request.room
      and result.language == request.language
      and fits(schedule, request, [], wanted, result.rotation)
      and schedule.refusal(:book(request.date, result)) is none
  }

  claim if succeeds {
    is_fair(schedule, request, wanted.size, result.rotation.team.members())
  }

  // It's only refused if the name is taken, or no team at all would do.
  claim if fails {
    schedule.find(request.date, request.name) is not none
      or every rotation: Rotation { not fits(schedule, request, [], wanted, rotation) }
  }

  Request { date, name, room, language, .. } = request
  if schedule.find(date, name) is some(existing) { fail Refusal.already_booked(date, existing) }

  rotation = complete_team(schedule, request, [], wanted)
  Proceeding { name, room, language, rotation }
}

pub spec fn extension(date: Date, was: Proceeding, end: Minute) -> Request {
  require end > was.rotation.span.end

  span = Span { start: was.rotation.span.start, end }
  Request { date, name: was.name, room: was.room, language: was.language, span }
}

// The team stays. If the proceeding now needs a second interpreter, that's the one who is `wanted`,
// or else one is chosen.
pub fn plan_extension(
  schedule: Schedule,
  date: Date,
  name: Name,
  end: Minute,
  wanted: [Name],
) -> Proceeding fails Refusal | StaffingProblem {
  claim never panics
  claim if succeeds {
    schedule.find(date, name) is some(was)
      and end > was.rotation.span.end
      and result == Proceeding { ..was, rotation: result.rotation }
      and fits(
        schedule,
        extension(date, was, end),
        was.rotation.team.members(),
        wanted,
        result.rotation,
      )
      and schedule.refusal(:extend(date, name, result.rotation)) is none
  }

  claim if succeeds and schedule.find(date, name) is some(was) and end > was.rotation.span.end {
    given = was.rotation.team.members().size + wanted.size
    is_fair(schedule, extension(date, was, end), given, result.rotation.team.members())
  }

  // A later end for a proceeding that's booked is only refused if no team at all would do.
  claim if fails and schedule.find(date, name) is some(was) and end > was.rotation.span.end {
    every rotation: Rotation {
      not fits(schedule, extension(date, was, end), was.rotation.team.members(), wanted, rotation)
    }
  }

  existing = schedule.find(date, name) else fail Refusal.not_booked(date, name)
  if end <= existing.rotation.span.end { fail Refusal.not_an_extension(existing) }

  span = Span { start: existing.rotation.span.start, end }
  request = Request { date, name, room: existing.room, language: existing.language, span }
  rotation = complete_team(schedule, request, existing.rotation.team.members(), wanted)
  Proceeding { ..existing, rotation }
}

fn complete_team(
  schedule: Schedule,
  request: Request,
  take members: List<InterpreterId>,
  wanted: [Name],
) -> Rotation {
  proved require members.all_distinct(id => id)
  claim never panics
  claim if succeeds { fits(schedule, request, old members, wanted, result) }
  claim if succeeds {
    is_fair(schedule, request, (old members).size + wanted.size, result.team.members())
  }

  claim if fails {
    every rotation: Rotation { not fits(schedule, request, old members, wanted, rotation) }
  }

  for name in wanted {
    invariant members.all_distinct(id => id)

    id = resolve.interpreter(schedule.roster, name)
      else fail StaffingProblem.unknown_interpreter(name)
    if members.has(id) {
      fail StaffingProblem.named_twice(schedule.roster.get(id).name)
    }

    members.push(id)
  }

  needed = team_size(request.span)
  if members.size > needed { fail StaffingProblem.too_many_named(needed) }

  // An absence is reported ahead of the other member's obstacle.
  for member in members {
    if obstacle(schedule, request, member) is some(reason) and reason is :away(_, _, _) {
      fail reason
    }
  }

  for member in members {
    if obstacle(schedule, request, member) is some(reason) { fail reason }
  }

  available = available_interpreters(schedule, request)
  if available.size < needed {
    fail StaffingProblem.too_few_free(request.language, request.span, needed, available.size)
  }

  // The sort is stable, so a tie goes to whoever joined the roster first.
  day = schedule.day(request.date)
  others = available.filter(id => not members.has(id)).sorted_by(id => booked_minutes(day, id))
  prove every id in others { not members.has(id) }
  prove others.all_distinct(id => id)
  members.extend(others[..needed - members.size])
  Rotation.of(request.span, members) else panic("the members are different, and as many as needed")
}

fn obstacle(schedule: Schedule, request: Request, id: InterpreterId) -> Refusal? {
  schedule.obstacle(id, request.date, request.name, request.language, request.span)
}

internal fn available_interpreters(schedule: Schedule, request: Request) -> List<InterpreterId> {
  claim every id: InterpreterId { result.has(id) == can_take(schedule, request, id) }
  claim every a in 0..result.size {
    every b in 0..a { Int(result[b]) < Int(result[a]) }
  }

  everyone = List.filled_by(schedule.roster.interpreters.size, at => InterpreterId(at))
  everyone.filter(id => obstacle(schedule, request, id) is none)
}

internal fn booked_minutes(day: Day, id: InterpreterId) -> Int {
  claim result == workload(day, id)

  var minutes = 0
  for _, proceeding in day.proceedings {
    if proceeding.rotation.team.has(id) { minutes += proceeding.rotation.span.minutes() }
  }

  minutes
}
