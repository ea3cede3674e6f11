// Chooses who takes over an interpreter's work. Whatever is chosen here, the schedule still refuses
// a change that would break a rule.
pub module

import time { Date }
import ./day { Proceeding }
import ./name { Name }
import ./rotation { InterpreterId }
import ./schedule { HandOver, Refusal, Schedule }
import ./staffing { Request, StaffingProblem, available_interpreters, booked_minutes, workload }

spec fn has_no_substitute(schedule: Schedule, date: Date, was: Proceeding) -> Bool {
  every id: InterpreterId { not schedule.can_substitute(id, date, was) }
}

// The substitute has less work that day than anyone else who could have stood in, or as much and an
// earlier place on the roster.
pub spec fn is_fair_hand_over(schedule: Schedule, hand_over: HandOver) -> Bool {
  HandOver { date, name, substitute } = hand_over
  day = schedule.day(date)
  schedule.find(date, name) is some(was) and every other: InterpreterId {
    if schedule.can_substitute(other, date, was) {
      workload(day, substitute) < workload(day, other)
        or (workload(day, substitute) == workload(day, other) and Int(substitute) <= Int(other))
    }
  }
}

pub fn plan_replacement(
  schedule: Schedule,
  date: Date,
  name: Name,
  leaver: InterpreterId,
) -> HandOver fails Refusal | StaffingProblem {
  require schedule.roster.has(leaver)
  claim if succeeds {
    result.date == date
      and result.name == name
      and schedule.allows(leaver, result)
      and is_fair_hand_over(schedule, result)
  }

  // A member of the team is only refused if nobody at all could stand in.
  claim if fails and schedule.find(date, name) is some(was) and was.rotation.team.has(leaver) {
    has_no_substitute(schedule, date, was)
  }

  existing = schedule.find(date, name) else fail Refusal.not_booked(date, name)
  who = schedule.roster.get(leaver).name
  if not existing.rotation.team.has(leaver) { fail Refusal.not_on_team(who, existing) }

  substitute = choose_substitute(schedule, date, existing)
    else fail StaffingProblem.no_substitute(who, [(date, existing)])
  HandOver { date, name, substitute }
}

fn choose_substitute(schedule: Schedule, date: Date, existing: Proceeding) -> InterpreterId? {
  Proceeding { name, room, language, rotation } = existing
  request = Request { date, name, room, language, span: rotation.span }
  candidates = available_interpreters(schedule, request).filter(id => not rotation.team.has(id))

  // They're in the roster's order, and a tie goes to the first.
  day = schedule.day(date)
  candidates.min_by(id => booked_minutes(day, id))
}
