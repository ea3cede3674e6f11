// Finds the interpreter, language or proceeding that a typed name means. A command does that
// once, here, and from then on the schedule and its replay go by exact keys.
pub module

import ./day { Day }
import ./name { Name }
import ./roster { Roster }
import ./rotation { InterpreterId }

// An exact match comes before a loose one, because an earlier ledger may have two lookalikes.
fn position(typed: Name, known: [Name]) -> Int? {
  known.find_where(each => each.key == typed.key)
    else known.find_where(each => each.matches_loosely(typed))
}

// Returns the known name that was meant, or the typed one if it's new.
pub fn spelling(typed: Name, known: [Name]) -> Name {
  claim if known.any(each => each.key == typed.key) {
    known.has(result) and result.key == typed.key
  } else if known.any(each => each.matches_loosely(typed)) {
    known.has(result) and result.matches_loosely(typed)
  } else {
    result == typed
  }

  if position(typed, known) is some(at) { known[at] } else { typed }
}

// Returns none for someone who isn't on the roster.
pub fn interpreter(roster: Roster, typed: Name) -> InterpreterId? {
  claim if result is some(id) {
    0 <= Int(id) < roster.interpreters.size
      and (roster.get(id).name.key == typed.key or roster.get(id).name.matches_loosely(typed))
  }

  claim every at, listed in roster.interpreters {
    if listed.name.key == typed.key { result == InterpreterId(at) }
  }

  claim if result is none {
    every listed in roster.interpreters { not listed.name.matches_loosely(typed) }
  }

  InterpreterId(try position(typed, roster.names()))
}

// Returns the roster's spelling of their name, or the typed one for a newcomer.
pub fn interpreter_to_add(roster: Roster, typed: Name) -> Name { spelling(typed, roster.names()) }

// Returns the roster's spelling of the language, or the typed one if nobody speaks it.
pub fn language_to_book(roster: Roster, typed: Name) -> Name { spelling(typed, roster.languages()) }

// Nobody speaks the language as it's spelled here, but someone speaks one that looks like it.
pub spec fn has_other_spelling(roster: Roster, language: Name) -> Bool {
  (every listed in roster.interpreters { not listed.speaks(language) })
    and any listed in roster.interpreters {
      any spoken in listed.languages { spoken.matches_loosely(language) }
    }
}

// Returns the roster's spelling of each language. One that's new is spelled as it first appears.
pub fn languages_to_add(roster: Roster, typed: [Name]) -> List<Name> {
  claim result.size == typed.size
  claim every at, language in result {
    language.key == typed[at].key or language.matches_loosely(typed[at])
  }

  claim every language in result { not has_other_spelling(roster, language) }

  var known = roster.languages(), spelled = List<Name>()
  for language in typed {
    meant = spelling(language, known)
    known.push(meant)
    spelled.push(meant)
  }

  spelled
}

// Once the interpreter has had two spellings side by side, a `drop` means just the typed one, or
// else a repeat would find the other.
pub fn language_to_drop(roster: Roster, id: InterpreterId, typed: Name) -> Name {
  claim typed.matches_exactly_or_loosely(result)
  claim if roster.speaks(id, result) { result == typed or roster.get(id).languages.has(result) }
  claim if roster.speaks(id, typed) { result.key == typed.key }
  claim if roster.get(id).language_history.has_just_lost(typed) and roster.speaks(id, result) {
    result.key == typed.key
  }

  own = roster.get(id).languages
  if roster.get(id).language_history.has_had_two(typed, own) { return typed }

  // Their own lookalike comes before anyone else's, but after anyone's exact spelling.
  others = roster.languages().filter(each => not each.has_exact_match_in(own))
  spelling(typed, own + others)
}

// Returns the spelling that the proceeding was booked with, or the typed one if it's new.
pub fn proceeding(day: Day, typed: Name) -> Name {
  // It never leads to some other proceeding.
  claim result.key == typed.key
    or (not day.proceedings.has(typed.key) and result.matches_loosely(typed))

  // It misses none that looks like it.
  claim if not day.proceedings.has(result.key) {
    result == typed and every _, other in day.proceedings { not other.name.matches_loosely(typed) }
  }

  spelling(typed, day.names())
}

// Once two spellings have been booked side by side, a `cancel` means just the typed one, or else a
// repeat would find the other.
pub fn proceeding_to_cancel(day: Day, typed: Name) -> Name {
  claim if day.proceedings.get(result.key) is some(found) {
    typed.matches_exactly_or_loosely(found.name)
  }

  claim if day.proceedings.has(typed.key) or day.name_history.has_just_lost(typed) {
    result.key == typed.key
  }

  names = day.names()
  if day.name_history.has_had_two(typed, names) { typed } else { spelling(typed, names) }
}
