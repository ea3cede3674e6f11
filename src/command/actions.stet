// Carries out each command, and returns what it prints.
pub module

import time { Date }
import engine/ledger { Booking, Ledger, StorageError }
import rules/name { Name }
import rules/resolve
import rules/rotation { InterpreterId }
import rules/schedule { Refusal, Schedule }
import rules/span { Span }
import rules/staffing { Request, StaffingProblem, plan_booking, plan_extension }
import rules/substitutes { plan_absence, plan_replacement }
import ./arguments { Away, Book, Command, Extend, Replace, When }
import ./sheets
import ./specification { adds_no_lookalike, carries_out, is_fairly_staffed, is_meant_to_save }

pub fn run(folder: Path, command: Command) -> Text fails Refusal | StaffingProblem | StorageError {
  // A command saves one change at most, which is the one that was asked for.
  claim Booking.commit.calls.size <= 1
  claim before Booking.commit(booking) {
    is_meant_to_save(command) and carries_out(booking.schedule(), booking.change, command)
  }

  claim before Booking.commit(booking) { adds_no_lookalike(booking.schedule(), booking.change) }
  claim before Booking.commit(booking) {
    is_fairly_staffed(booking.schedule(), booking.change, command)
  }

  // There's nothing to print until the change is saved, and a refusal saves nothing.
  claim never uses Stdout
  claim if succeeds and is_meant_to_save(command) { Booking.commit returned _ }
  claim if fails Refusal or fails StaffingProblem { Booking.commit never called }

  match command {
    :add(typed, languages) => add(folder, typed.name, languages.map(language => language.name))
    :drop(who, languages) => drop(folder, who.name, languages.map(language => language.name))
    :interpreters(options) => sheets.roster_lines(Ledger.open(folder).schedule(), options.on)
    :book(date, typed, options) => book(folder, date, typed.name, options)
    :extend(date, typed, options) => extend(folder, date, typed.name, options)
    :cancel(date, typed) => cancel(folder, date, typed.name)
    :replace(date, typed, who, options) => replace_one(folder, date, typed.name, who.name, options)
    :away(who, when, options) => away(folder, who.name, when, options)
    :back(who, when) => back(folder, who.name, when)
    :day(date, options) => show_day(folder, date, options.interpreter?.name)
  }
}

fn add(folder: Path, typed: Name, spoken: [Name]) -> Text {
  ledger = Ledger.open_or_create(folder)
  name = resolve.interpreter_to_add(ledger.schedule().roster, typed)
  languages = resolve.languages_to_add(ledger.schedule().roster, spoken)
  saved = ledger.hold(:add_interpreter(name, languages)).commit()
  id = resolve.interpreter(saved.schedule().roster, name) else panic("they were just added")
  sheets.roster_line(saved.schedule().roster.get(id))
}

fn drop(folder: Path, who: Name, spoken: [Name]) -> Text {
  ledger = Ledger.open(folder)
  id = interpreter_named(ledger.schedule(), who)
  languages = spoken.map(typed => resolve.language_to_drop(ledger.schedule().roster, id, typed))
  saved = ledger.hold(:drop_languages(id, languages)).commit()
  sheets.roster_line(saved.schedule().roster.get(id))
}

fn book(folder: Path, date: Date, typed: Name, options: Book) -> Text {
  ledger = Ledger.open(folder)
  name = resolve.proceeding(ledger.schedule().day(date), typed)
  language = resolve.language_to_book(ledger.schedule().roster, options.language.name)
  span = Span { start: options.from.minute, end: options.to.minute }
  request = Request { date, name, room: options.room.name, language, span }

  proceeding = plan_booking(ledger.schedule(), request, options.interpreters.map(each => each.name))
  booking = ledger.hold(:book(date, proceeding))
  if options.dry_run {
    return sheets.proposal(booking.cancel().schedule().roster, date, proceeding)
  }

  sheets.booking(booking.commit().schedule(), date, name)
}

fn extend(folder: Path, date: Date, typed: Name, options: Extend) -> Text {
  wanted: List<Name> = if options.partner is some(partner) { [partner.name] } else { [] }

  ledger = Ledger.open(folder)
  name = resolve.proceeding(ledger.schedule().day(date), typed)
  proceeding = plan_extension(ledger.schedule(), date, name, options.to.minute, wanted)
  booking = ledger.hold(:extend(date, name, proceeding.rotation))
  if options.dry_run {
    return sheets.proposal(booking.cancel().schedule().roster, date, proceeding)
  }

  sheets.extension(booking.commit().schedule(), date, name)
}

fn cancel(folder: Path, date: Date, typed: Name) -> Text {
  ledger = Ledger.open(folder)
  name = resolve.proceeding_to_cancel(ledger.schedule().day(date), typed)
  proceeding = copy ledger.schedule().find(date, name) else fail Refusal.not_booked(date, name)
  sheets.cancellation(ledger.hold(:cancel(date, name)).commit().schedule().roster, date, proceeding)
}

fn interpreter_named(schedule: Schedule, name: Name) -> InterpreterId {
  resolve.interpreter(schedule.roster, name) else fail StaffingProblem.unknown_interpreter(name)
}

fn replace_one(folder: Path, date: Date, typed: Name, who: Name, options: Replace) -> Text {
  ledger = Ledger.open(folder)
  name = resolve.proceeding(ledger.schedule().day(date), typed)
  leaver = interpreter_named(ledger.schedule(), who)
  hand_over = plan_replacement(ledger.schedule(), date, name, leaver, options.substitute?.name)

  booking = ledger.hold(:replace(leaver, hand_over))
  if options.dry_run {
    return sheets.proposed_hand_over(booking.cancel().schedule(), leaver, hand_over)
  }

  sheets.hand_over(booking.commit().schedule(), leaver, hand_over)
}

fn away(folder: Path, who: Name, when: When, options: Away) -> Text {
  ledger = Ledger.open(folder)
  leaver = interpreter_named(ledger.schedule(), who)
  hand_overs = plan_absence(ledger.schedule(), leaver, when.period())

  booking = ledger.hold(:away(leaver, when.period(), hand_overs))
  if options.dry_run {
    return sheets.proposed_absence(booking.cancel().schedule(), leaver, when, hand_overs)
  }

  sheets.absence(booking.commit().schedule(), leaver, when, hand_overs)
}

fn back(folder: Path, who: Name, when: When) -> Text {
  ledger = Ledger.open(folder)
  id = interpreter_named(ledger.schedule(), who)
  saved = ledger.hold(:back(id, when.period())).commit()
  sheets.back_line(saved.schedule(), id, when)
}

fn show_day(folder: Path, date: Date, only: Name?) -> Text {
  ledger = Ledger.open(folder)
  name = only else return sheets.all_sheets(ledger.schedule(), date)
  sheets.one_sheet(ledger.schedule(), date, interpreter_named(ledger.schedule(), name))
}
