// All that the ledger knows, and the changes that can be made to it.
pub module

part schedule/queries, schedule/refusals, schedule/meaning, schedule/applying, schedule/guarantees

import bytes { Bytes }
import time { Date }
import ./absence { Absences, Period }
import ./day { Day, Proceeding }
import ./name { Name }
import ./resolve
import ./roster { Roster }
import ./rotation { InterpreterId, Rotation }
import ./span { Span }
import ./work_index { WorkIndex }

// Gives someone's place in a proceeding to a substitute.
pub data HandOver { date: Date, name: Name, substitute: InterpreterId }

pub HandOver is Bytes

// A change holds the team that was chosen and not the request for one, so replay chooses nothing.
// An absence and its hand-overs are one change, so a crash can't part them.
pub type Change =
  | add_interpreter(name: Name, languages: List<Name>)
  | book(date: Date, proceeding: Proceeding)
  | extend(date: Date, name: Name, rotation: Rotation)
  | cancel(date: Date, name: Name)
  | replace(leaver: InterpreterId, hand_over: HandOver)
  | away(leaver: InterpreterId, period: Period, hand_overs: List<HandOver>)
  | back(interpreter: InterpreterId, period: Period)
  | drop_languages(interpreter: InterpreterId, languages: List<Name>)

pub Change is Bytes { is_saved = true }

pub type Refusal =
  | not_on_roster(InterpreterId)
  | does_not_speak(interpreter: Name, language: Name)
  | busy(interpreter: Name, other: Proceeding)
  | already_booked(date: Date, existing: Proceeding)
  | not_booked(date: Date, name: Name)
  | not_an_extension(existing: Proceeding)
  | not_on_team(interpreter: Name, existing: Proceeding)
  | already_on_team(interpreter: Name, existing: Proceeding)
  | away(interpreter: Name, date: Date, stretches: List<Span>)
  | wrong_hand_overs(leaver: Name)
  | no_language_left(interpreter: Name)
  | still_assigned(interpreter: Name, work: List<(Date, Proceeding)>)

pub type Schedule {
  pub readonly roster: Roster,
  pub readonly absences: Absences,
  days: Map<Date, Day>,
  work_index: WorkIndex,
}
  // Everyone who is assigned speaks the proceeding's language.
  claim every _, day in @days {
    every _, proceeding in day.proceedings {
      every member in proceeding.rotation.team.members() {
        @roster.speaks(member, proceeding.language)
      }
    }
  }

  // Nobody is assigned to a proceeding that overlaps their time away.
  claim every date, day in @days {
    every _, proceeding in day.proceedings {
      every member in proceeding.rotation.team.members() {
        @absences.leaves_free(member, date, proceeding.rotation.span)
      }
    }
  }

  // The index misses nobody's work.
  claim every date, day in @days {
    every _, proceeding in day.proceedings {
      every member in proceeding.rotation.team.members() {
        @work_index.has(member, date, proceeding.rotation.span)
      }
    }
  }

pub fn Schedule.new() -> Schedule {
  Schedule {
    roster: Roster.new(),
    absences: Absences.new(),
    days: Map(),
    work_index: WorkIndex.new(),
  }
}
