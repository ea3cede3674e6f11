// Chooses who takes over an interpreter's work. Whatever is chosen here, the schedule still refuses
// a change that would break a rule.
pub module

import time { Date }
import ./absence { Period }
import ./day { Proceeding }
import ./name { Name }
import ./resolve
import ./rotation { InterpreterId }
import ./schedule { HandOver, Refusal, Schedule }
import ./staffing { Request, StaffingProblem, available_interpreters, booked_minutes, workload }

spec fn has_no_substitute(schedule: Schedule, date: Date, was: Proceeding) -> Bool {
  every id: InterpreterId { not schedule.can_substitute(id, date, was) }
}

// The minutes that these hand-overs give to an interpreter on a date.
spec fn taken_over(schedule: Schedule, earlier: [HandOver], date: Date, id: InterpreterId) -> Int {
  earlier.sum(each => {
    if each.date == date and each.substitute == id and schedule.find(date, each.name) is some(was) {
      was.rotation.span.end - was.rotation.span.start
    } else {
      0
    }
  })
}

// Counting the earlier hand-overs, the substitute has less work that day than anyone else who could
// have stood in, or as much and an earlier place on the roster.
pub spec fn is_fair_hand_over(
  schedule: Schedule,
  earlier: [HandOver],
  hand_over: HandOver,
) -> Bool {
  HandOver { date, name, substitute } = hand_over
  day = schedule.day(date)
  least = workload(day, substitute) + taken_over(schedule, earlier, date, substitute)
  schedule.find(date, name) is some(was) and every other: InterpreterId {
    minutes = workload(day, other) + taken_over(schedule, earlier, date, other)
    if schedule.can_substitute(other, date, was) {
      least < minutes or (least == minutes and Int(substitute) <= Int(other))
    }
  }
}

pub spec fn are_fair_hand_overs(schedule: Schedule, hand_overs: [HandOver]) -> Bool {
  opaque

  every at, hand_over in hand_overs { is_fair_hand_over(schedule, hand_overs[..at], hand_over) }
}

// The substitute is the one who is `wanted`, whom the schedule may still refuse, or else is chosen.
pub fn plan_replacement(
  schedule: Schedule,
  date: Date,
  name: Name,
  leaver: InterpreterId,
  wanted: Name?,
) -> HandOver fails Refusal | StaffingProblem {
  require schedule.roster.has(leaver)
  claim if succeeds { result.date == date and result.name == name }
  claim if succeeds and wanted is some(other) {
    resolve.interpreter(schedule.roster, other) == result.substitute
  }

  claim if succeeds and wanted is none {
    schedule.allows(leaver, result) and is_fair_hand_over(schedule, [], result)
  }

  // A member of the team is only refused if the substitute is unknown, or nobody could stand in.
  claim if fails and schedule.find(date, name) is some(was) and was.rotation.team.has(leaver) {
    if wanted is some(other) {
      resolve.interpreter(schedule.roster, other) is none
    } else {
      has_no_substitute(schedule, date, was)
    }
  }

  existing = schedule.find(date, name) else fail Refusal.not_booked(date, name)
  who = schedule.roster.get(leaver).name
  if not existing.rotation.team.has(leaver) { fail Refusal.not_on_team(who, existing) }

  substitute = if wanted is some(other) {
    resolve.interpreter(schedule.roster, other) else fail StaffingProblem.unknown_interpreter(other)
  } else {
    choose_substitute(schedule, date, existing, Gained())
      else fail StaffingProblem.no_substitute(who, [(date, existing)])
  }

  HandOver { date, name, substitute }
}

// Returns a hand-over for each of the leaver's proceedings in the period.
pub fn plan_absence(schedule: Schedule, leaver: InterpreterId, period: Period) -> List<HandOver>
    fails StaffingProblem {
  require schedule.roster.has(leaver)
  claim if succeeds { schedule.refusal(:away(leaver, period, result)) is none }
  claim if succeeds { are_fair_hand_overs(schedule, result) }

  // It's only refused if nobody at all could stand in somewhere, and then names just those places.
  claim if fails {
    fails :no_substitute(_, named) and not named.is_empty() and every each: (Date, Proceeding) {
      named.has(each)
        == (schedule.work_during(leaver, period).has(each)
          and has_no_substitute(schedule, each.0, each.1))
    }
  }

  // The leaver's proceedings don't overlap, so whoever takes one is still free for the others.
  work = schedule.work_during(leaver, period)
  uncovered = work.filter(((date, existing)) => candidates(schedule, date, existing).is_empty())
  if not uncovered.is_empty() {
    fail StaffingProblem.no_substitute(schedule.roster.get(leaver).name, uncovered)
  }

  prove every each in work { schedule.needs(leaver, period, each.0, each.1) }
  var hand_overs = List<HandOver>(), gained = Gained()
  for at, (date, existing) in work {
    invariant hand_overs.size == at and are_fair_hand_overs(schedule, hand_overs)
    invariant every done, each in hand_overs {
      each.date == work[done].0 and each.name == work[done].1.name and schedule.allows(leaver, each)
    }

    invariant every its_date: Date, id: InterpreterId {
      (gained.get((its_date, id)) else 0) == taken_over(schedule, hand_overs, its_date, id)
    }

    substitute = choose_substitute(schedule, date, existing, gained)
      else panic("each proceeding has a candidate")
    hand_over = HandOver { date, name: existing.name, substitute }
    prove is_fair_hand_over(schedule, hand_overs, hand_over)
    hand_overs.push(hand_over)
    gained.get_or_insert((date, substitute), 0) += existing.rotation.span.minutes()
  }

  hand_overs
}

// The minutes of the hand-overs that are planned, but aren't in the schedule yet.
type Gained = Map<(Date, InterpreterId), Int>

fn choose_substitute(
  schedule: Schedule,
  date: Date,
  existing: Proceeding,
  gained: Gained,
) -> InterpreterId? {
  claim (result is none) == has_no_substitute(schedule, date, existing)
  claim if result is some(chosen) {
    least = workload(schedule.day(date), chosen) + (gained.get((date, chosen)) else 0)
    schedule.can_substitute(chosen, date, existing) and every other: InterpreterId {
      minutes = workload(schedule.day(date), other) + (gained.get((date, other)) else 0)
      if schedule.can_substitute(other, date, existing) {
        least < minutes or (least == minutes and Int(chosen) <= Int(other))
      }
    }
  }

  // A tie goes to the first.
  day = schedule.day(date)
  candidates(schedule, date, existing)
    .min_by(id => booked_minutes(day, id) + (gained.get((date, id)) else 0))
}

// Returns everyone who could stand in, in the roster's order.
fn candidates(schedule: Schedule, date: Date, existing: Proceeding) -> List<InterpreterId> {
  claim every id: InterpreterId {
    result.has(id) == schedule.can_substitute(id, date, existing)
  }

  claim result.is_empty() == has_no_substitute(schedule, date, existing)
  claim every a in 0..result.size {
    every b in 0..a { Int(result[b]) < Int(result[a]) }
  }

  Proceeding { name, room, language, rotation } = existing
  request = Request { date, name, room, language, span: rotation.span }
  available_interpreters(schedule, request).filter(id => not rotation.team.has(id))
}
