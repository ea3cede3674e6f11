// How the names in one place have come and gone: a date's proceedings, or someone's languages.
// It tells `cancel` and `drop` where they need a name's exact spelling.
pub module

import ./name { Name }

type Move = came(key: Text) | went(List<Name>)

// The moves since the first removal, from which any earlier list can be worked out. Comparing
// spellings is too slow to do for each record that's replayed, so it waits until someone asks.
pub type NameHistory { moves: List<Move> }

pub fn NameHistory.new() -> NameHistory { NameHistory { moves: [] } }

// The names that were removed last, unless one has come since.
pub spec fn NameHistory.just_removed(self) -> [Name] {
  if @moves.last() is some(:went(names)) { names } else { [] }
}

pub spec fn NameHistory.has_just_lost(self, typed: Name) -> Bool {
  any each in @just_removed() { typed.matches_exactly_or_loosely(each) }
}

pub fn NameHistory.note_arrival(edit self, name: Name) {
  if not @moves.is_empty() { @moves.push(:came(name.key)) }
}

pub fn NameHistory.note_removal(edit self, take names: List<Name>) { @moves.push(:went(names)) }

// Returns true if two spellings of the typed name have ever been here side by side. The names that
// are `present` are those that are here now.
pub fn NameHistory.has_had_two(self, typed: Name, present: [Name]) -> Bool {
  claim if @has_just_lost(typed) and present.any(each => typed.matches_exactly_or_loosely(each)) {
    result
  }

  var spellings = present.filter(each => typed.matches_exactly_or_loosely(each))
  for at, move in reverse @moves {
    invariant if @has_just_lost(typed)
        and present.any(each => typed.matches_exactly_or_loosely(each)) {
      spellings.size > if at == @moves.size { 0 } else { 1 }
    }

    if spellings.size > 1 { return true }
    match move {
      :came(key) => spellings.retain(each => each.key != key)
      :went(names) => spellings.append(names.filter(each => typed.matches_exactly_or_loosely(each)))
    }
  }

  spellings.size > 1
}
