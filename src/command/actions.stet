// Carries out each command, and returns what it prints.
pub module

import engine/ledger { Ledger, StorageError }
import rules/name { Name }
import rules/schedule { Refusal }
import ./arguments { Command }
import ./sheets

pub fn run(folder: Path, command: Command) -> Text fails Refusal | StorageError {
  match command {
    :add(typed, languages) => add(folder, typed.name, languages.map(language => language.name))
    :interpreters => sheets.roster(Ledger.open(folder).schedule.roster)
  }
}

fn add(folder: Path, name: Name, languages: [Name]) -> Text {
  ledger = Ledger.open_or_create(folder).hold(:add_interpreter(name, languages)).commit()
  id = ledger.schedule.roster.find(name) else panic("they were just added")
  sheets.interpreter(ledger.schedule.roster.get(id))
}
