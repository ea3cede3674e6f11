// The reasons that a command gives for failing.
pub module

import time { Date }
import engine/ledger { StorageError }
import rules/day { Proceeding }
import rules/schedule { Refusal }
import rules/staffing { StaffingProblem }
import ./sheets { all_times, heading, times }

fn headings(work: [(Date, Proceeding)]) -> Text {
  work.map(((date, proceeding)) => heading(date, proceeding)).join("; ")
}

pub fn refusal(reason: Refusal) -> Text {
  match reason {
    :not_on_roster(id) => "interpreter number {Int(id)} isn't on the roster"
    :does_not_speak(interpreter, language) => "{interpreter.text} doesn't speak {language.text}"
    :busy(interpreter, other) =>
      "{interpreter.text} is booked for {other.name.text}, {times(other.rotation.span)}"
    :already_booked(date, existing) =>
      "{existing.name.text} is already booked on {date}, {times(existing.rotation.span)}"
    :not_booked(date, name) => "{name.text} isn't booked on {date}"
    :not_an_extension(existing) =>
      "{existing.name.text} already runs {times(existing.rotation.span)}, so give a later end"
    :not_on_team(interpreter, existing) =>
      "{interpreter.text} isn't assigned to {existing.name.text}"
    :already_on_team(interpreter, existing) =>
      "{interpreter.text} is already assigned to {existing.name.text}"
    :away(interpreter, date, stretches) =>
      "{interpreter.text} is away on {date}, {all_times(stretches)}"
    :wrong_hand_overs(leaver) => "the hand-overs don't match the work that {leaver.text} would miss"
    :no_language_left(interpreter) =>
      "{interpreter.text} would be left with no language, so add another first"
    :still_assigned(interpreter, work) =>
      "{interpreter.text} has to be replaced first in {headings(work)}"
  }
}

pub fn staffing_problem(problem: StaffingProblem) -> Text {
  match problem {
    :unknown_interpreter(name) => "{name.text} isn't on the roster"
    :named_twice(name) => "{name.text} can't be both members of a team"
    :too_many_named(1) => "a proceeding of two hours or less has only one interpreter"
    :too_many_named(_) => "a team has only two interpreters"
    :too_few_free(language, span, needed, free) => {
      need = needed.with_noun("interpreter", "interpreters")
      "{times(span)} needs {need} for {language.text}, and {free} can be there for all of it"
    }
    :no_substitute(leaver, work) => "there's no substitute for {leaver.text} in {headings(work)}"
  }
}

pub fn storage_error(problem: StorageError) -> Text {
  match problem {
    :no_ledger =>
      "there's no ledger in that folder: check --data, or add an interpreter to start one"
    :in_use => "another run is using the ledger, so try again"
    :damaged(reason) => "the ledger is damaged: {reason}"
    :cannot_open(reason) => "the ledger can't be opened: {reason}"
    :not_saved(reason) => "the change wasn't saved: {reason}"
    :maybe_saved(reason) =>
      "the change may or may not have been saved, so check before going on: {reason}"
  }
}
