// The promises that README.md makes of the schedule, beyond the claims on its type. No code uses
// these.
part of schedule

// This states the harm minute by minute, with none of the code's tests for an overlap.
pub proof fn nobody_is_in_two_places(
  schedule: Schedule,
  date: Date,
  minute: Int,
  id: InterpreterId,
) {
  claim every a, one in schedule.day(date).proceedings {
    every b, other in schedule.day(date).proceedings {
      if one.rotation.span.covers(minute)
          and other.rotation.span.covers(minute)
          and one.rotation.team.members().has(id)
          and other.rotation.team.members().has(id) {
        a == b
      }
    }
  }
}

// Whoever is away at some minute has no proceeding then, even one in which it's their partner's
// turn.
pub proof fn nobody_is_expected_while_away(
  schedule: Schedule,
  date: Date,
  minute: Int,
  id: InterpreterId,
) {
  require schedule.absences.is_away(id, date, minute)
  claim every _, proceeding in schedule.day(date).proceedings {
    not (proceeding.rotation.span.covers(minute) and proceeding.rotation.team.members().has(id))
  }
}

// Whatever the change is, a language is only lost to a drop that names both it and its speaker.
pub proof fn no_language_is_lost_unasked(
  earlier: Schedule,
  later: Schedule,
  change: Change,
  id: InterpreterId,
  language: Name,
) {
  require later.is_after(earlier, change)
  require earlier.roster.speaks(id, language), not later.roster.speaks(id, language)
  claim change is :drop_languages(named, languages)
    and named == id
    and any each in languages { each.key == language.key }
}

// However the name was typed, running a `cancel` again finds nothing more to remove.
pub proof fn a_repeated_cancel_is_refused(
  earlier: Schedule,
  later: Schedule,
  date: Date,
  typed: Name,
  canceled: Name,
  repeated: Name,
) {
  require later.is_after(earlier, :cancel(date, canceled))
  require canceled == resolve.proceeding_to_cancel(earlier.day(date), typed)
  require repeated == resolve.proceeding_to_cancel(later.day(date), typed)
  claim later.refusal(:cancel(date, repeated)) is not none

  prove later.day(date).name_history.has_just_lost(typed)
  prove repeated.key == typed.key
  prove later.find(date, typed) is none
}

// One of the typed languages is enough to show that the whole of a repeated `drop` is refused.
pub proof fn a_repeated_drop_is_refused(
  earlier: Schedule,
  later: Schedule,
  id: InterpreterId,
  typed: Name,
  dropped: List<Name>,
  repeated: List<Name>,
) {
  require earlier.can_drop(id, dropped), later.is_after(earlier, :drop_languages(id, dropped))
  require dropped.has(resolve.language_to_drop(earlier.roster, id, typed))
  require repeated.has(resolve.language_to_drop(later.roster, id, typed))
  claim not later.can_drop(id, repeated)
}

// A booking is accepted exactly when its name is unused, and its team speaks the language and is
// neither booked nor away. So the rules aren't kept by refusing fair bookings.
pub proof fn fair_bookings_are_accepted(schedule: Schedule, date: Date, proceeding: Proceeding) {
  claim (schedule.refusal(:book(date, proceeding)) is none)
    == (schedule.find(date, proceeding.name) is none
      and every member in proceeding.rotation.team.members() {
        schedule.roster.speaks(member, proceeding.language)
          and schedule.absences.leaves_free(member, date, proceeding.rotation.span)
          and every _, other in schedule.day(date).proceedings {
            not other.occupies(member, proceeding.rotation.span)
          }
      })
}

// An extension is accepted exactly when it only moves the end later, and its team can work all of
// it.
pub proof fn fair_extensions_are_accepted(
  schedule: Schedule,
  date: Date,
  name: Name,
  rotation: Rotation,
) {
  claim (schedule.refusal(:extend(date, name, rotation)) is none)
    == (schedule.find(date, name) is some(was)
      and rotation.extends(was.rotation)
      and every member in rotation.team.members() {
        schedule.can_work(member, date, name, was.language, rotation.span)
      })
}

pub proof fn whatever_is_booked_can_be_canceled(schedule: Schedule, date: Date, name: Name) {
  claim (schedule.refusal(:cancel(date, name)) is none) == (schedule.find(date, name) is not none)
}

pub proof fn fair_hand_overs_are_accepted(
  schedule: Schedule,
  leaver: InterpreterId,
  hand_over: HandOver,
) {
  claim (schedule.refusal(:replace(leaver, hand_over)) is none)
    == schedule.allows(leaver, hand_over)
}

pub proof fn fair_drops_are_accepted(schedule: Schedule, id: InterpreterId, languages: List<Name>) {
  claim (schedule.refusal(:drop_languages(id, languages)) is none)
    == schedule.can_drop(id, languages)
}
