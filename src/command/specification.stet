// Says what each command may save. None of this runs: `actions.run` is proved to match it.
import time { Date }
import rules/absence { Period }
import rules/day { Proceeding }
import rules/resolve
import rules/schedule { Change, Schedule }
import rules/staffing { Request, extension, is_fair, starts_with }
import rules/substitutes { are_fair_hand_overs, is_fair_hand_over }
import ./arguments { Command, When }

pub spec fn is_meant_to_save(command: Command) -> Bool {
  match command {
    :add(_, _) | :drop(_, _) | :cancel(_, _) | :back(_, _) => true
    :book(_, _, options) => not options.dry_run
    :extend(_, _, options) => not options.dry_run
    :replace(_, _, _, options) => not options.dry_run
    :away(_, _, options) => not options.dry_run
    :interpreters(_) | :day(_, _) => false
  }
}

// The period has just the dates and hours that were typed.
spec fn is_as_typed(period: Period, when: When) -> Bool {
  period.hours.start == when.from.minute
    and period.hours.end == when.to.minute
    and every date: Date {
      period.has_date(date)
        == (not date.is_before(when.date)
          and (when.for_good or not (when.until else when.date).is_before(date)))
    }
}

// The change has all that was typed in the command.
pub spec fn carries_out(schedule: Schedule, change: Change, command: Command) -> Bool {
  match command {
    :add(typed, spoken) => change is :add_interpreter(name, languages)
      and name
        == (if resolve.interpreter(schedule.roster, typed.name) is some(id) {
          schedule.roster.get(id).name
        } else {
          typed.name
        })
      and languages
        == resolve.languages_to_add(schedule.roster, spoken.map(language => language.name))
    :drop(who, spoken) => change is :drop_languages(id, languages)
      and resolve.interpreter(schedule.roster, who.name) == id
      and languages.size == spoken.size
      and every at, typed in spoken {
        languages[at] == resolve.language_to_drop(schedule.roster, id, typed.name)
      }
    :book(date, typed, options) => change is :book(its_date, booked)
      and its_date == date
      and booked.name == typed.name
      and booked.room == options.room.name
      and booked.language == resolve.spelling(options.language.name, schedule.roster.languages())
      and booked.rotation.span.start == options.from.minute
      and booked.rotation.span.end == options.to.minute
      and starts_with(
        schedule.roster,
        booked.rotation.team.members(),
        [],
        options.interpreters.map(each => each.name),
      )
    :extend(date, typed, options) => change is :extend(its_date, name, rotation)
      and its_date == date
      and name == resolve.proceeding(schedule.day(date), typed.name)
      and rotation.span.end == options.to.minute
      and if options.partner is some(partner) {
        rotation.team is :pair(_, second)
          and resolve.interpreter(schedule.roster, partner.name) == second
      }
    :cancel(date, typed) =>
      change == :cancel(date, resolve.proceeding_to_cancel(schedule.day(date), typed.name))
    :replace(date, typed, who, options) => change is :replace(leaver, hand_over)
      and resolve.interpreter(schedule.roster, who.name) == leaver
      and hand_over.date == date
      and hand_over.name == resolve.proceeding(schedule.day(date), typed.name)
      and if options.substitute is some(other) {
        resolve.interpreter(schedule.roster, other.name) == hand_over.substitute
      }
    :away(who, when, _) => change is :away(leaver, period, _)
      and resolve.interpreter(schedule.roster, who.name) == leaver
      and is_as_typed(period, when)
    :back(who, when) => change is :back(id, period)
      and resolve.interpreter(schedule.roster, who.name) == id
      and is_as_typed(period, when)
    :interpreters(_) | :day(_, _) => false
  }
}

// The change adds no second spelling of a person, a language or one of that date's proceedings.
pub spec fn adds_no_lookalike(schedule: Schedule, change: Change) -> Bool {
  match change {
    :add_interpreter(name, languages) => {
      everyone = schedule.roster.interpreters
      is_listed = any listed in everyone { listed.name.key == name.key }
      (is_listed or every listed in everyone { not listed.name.matches_loosely(name) })
        and every language in languages {
          not resolve.has_other_spelling(schedule.roster, language)
        }
    }
    :book(date, booked) => every _, other in schedule.day(date).proceedings {
      not other.name.matches_loosely(booked.name)
    }
    :extend(_, _, _) | :cancel(_, _) | :replace(_, _) | :away(_, _, _) | :back(_, _) => true
    :drop_languages(_, _) => true
  }
}

// Each member who wasn't kept or asked for is the free speaker with the least work.
pub spec fn is_fairly_staffed(schedule: Schedule, change: Change, command: Command) -> Bool {
  match (command, change) {
    (:book(_, _, options), :book(date, booked)) => {
      Proceeding { name, room, language, rotation } = booked
      request = Request { date, name, room, language, span: rotation.span }
      is_fair(schedule, request, options.interpreters.size, rotation.team.members())
    }
    (:extend(_, _, options), :extend(date, name, rotation)) => {
      was = schedule.find(date, name) else return false
      given = was.rotation.team.members().size + if options.partner is none { 0 } else { 1 }
      rotation.span.end > was.rotation.span.end
        and is_fair(
          schedule,
          extension(date, was, rotation.span.end),
          given,
          rotation.team.members(),
        )
    }
    (:replace(_, _, _, options), :replace(_, hand_over)) =>
      options.substitute is not none or is_fair_hand_over(schedule, [], hand_over)
    (_, :away(_, _, hand_overs)) => are_fair_hand_overs(schedule, hand_overs)
    else => true
  }
}
