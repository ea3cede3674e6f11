// Chooses who takes over an interpreter's work. Whatever is chosen here, the schedule still refuses
// a change that would break a rule.
pub module

import time { Date }
import ./absence { Period }
import ./day { Proceeding }
import ./name { Name }
import ./rotation { InterpreterId }
import ./schedule { HandOver, Refusal, Schedule }
import ./staffing { Request, StaffingProblem, available_interpreters, booked_minutes, workload }

spec fn has_no_substitute(schedule: Schedule, date: Date, was: Proceeding) -> Bool {
  every id: InterpreterId { not schedule.can_substitute(id, date, was) }
}

// The minutes that these hand-overs give to an interpreter on a date.
spec fn taken_over(schedule: Schedule, earlier: [HandOver], date: Date, id: InterpreterId) -> Int {
  earlier.sum(each => {
    if each.date == date and each.substitute == id and schedule.find(date, each.name) is some(was) {
      was.rotation.span.end - was.rotation.span.start
    } else {
      0
    }
  })
}

// Counting the earlier hand-overs, the substitute has less work that day than anyone else who could
// have stood in, or as much and an earlier place on the roster.
pub spec fn is_fair_hand_over(
  schedule: Schedule,
  earlier: [HandOver],
  hand_over: HandOver,
) -> Bool {
  HandOver { date, name, substitute } = hand_over
  day = schedule.day(date)
  least = workload(day, substitute) + taken_over(schedule, earlier, date, substitute)
  schedule.find(date, name) is some(was) and every other: InterpreterId {
    minutes = workload(day, other) + taken_over(schedule, earlier, date, other)
    if schedule.can_substitute(other, date, was) {
      least < minutes or (least == minutes and Int(substitute) <= Int(other))
    }
  }
}

pub spec fn are_fair_hand_overs(schedule: Schedule, hand_overs: [HandOver]) -> Bool {
  every at, hand_over in hand_overs { is_fair_hand_over(schedule, hand_overs[..at], hand_over) }
}

pub fn plan_replacement(
  schedule: Schedule,
  date: Date,
  name: Name,
  leaver: InterpreterId,
) -> HandOver fails Refusal | StaffingProblem {
  require schedule.roster.has(leaver)
  claim if succeeds {
    result.date == date
      and result.name == name
      and schedule.allows(leaver, result)
      and is_fair_hand_over(schedule, [], result)
  }

  // A member of the team is only refused if nobody at all could stand in.
  claim if fails and schedule.find(date, name) is some(was) and was.rotation.team.has(leaver) {
    has_no_substitute(schedule, date, was)
  }

  existing = schedule.find(date, name) else fail Refusal.not_booked(date, name)
  who = schedule.roster.get(leaver).name
  if not existing.rotation.team.has(leaver) { fail Refusal.not_on_team(who, existing) }

  substitute = choose_substitute(schedule, date, existing, Gained())
    else fail StaffingProblem.no_substitute(who, [(date, existing)])
  HandOver { date, name, substitute }
}

// Returns a hand-over for each of the leaver's proceedings in the period.
pub fn plan_absence(schedule: Schedule, leaver: InterpreterId, period: Period) -> List<HandOver>
    fails StaffingProblem {
  require schedule.roster.has(leaver)
  claim if succeeds {
    schedule.refusal(:away(leaver, period, result)) is none
      and are_fair_hand_overs(schedule, result)
  }

  // It's only refused if nobody at all could stand in somewhere, and then names just those places.
  claim if fails {
    fails :no_substitute(_, named) and not named.is_empty() and every each: (Date, Proceeding) {
      named.has(each)
        == (schedule.work_during(leaver, period).has(each)
          and has_no_substitute(schedule, each.0, each.1))
    }
  }

  var hand_overs = List<HandOver>(), uncovered = List<(Date, Proceeding)>(), gained = Gained()
  for (date, existing) in schedule.work_during(leaver, period) {
    if choose_substitute(schedule, date, existing, gained) is some(substitute) {
      hand_overs.push(HandOver { date, name: existing.name, substitute })
      gained.get_or_insert((date, substitute), 0) += existing.rotation.span.minutes()
    } else {
      uncovered.push((date, existing))
    }
  }

  if not uncovered.is_empty() {
    fail StaffingProblem.no_substitute(schedule.roster.get(leaver).name, uncovered)
  }

  hand_overs
}

// The minutes of the hand-overs that are planned, but aren't in the schedule yet.
type Gained = Map<(Date, InterpreterId), Int>

fn choose_substitute(
  schedule: Schedule,
  date: Date,
  existing: Proceeding,
  gained: Gained,
) -> InterpreterId? {
  Proceeding { name, room, language, rotation } = existing
  request = Request { date, name, room, language, span: rotation.span }
  candidates = available_interpreters(schedule, request).filter(id => not rotation.team.has(id))

  // They're in the roster's order, and a tie goes to the first.
  day = schedule.day(date)
  candidates.min_by(id => booked_minutes(day, id) + (gained.get((date, id)) else 0))
}
