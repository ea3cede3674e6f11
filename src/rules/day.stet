// One date's proceedings, in which nobody is in two places at once.
pub module

import bytes { Bytes }
import ./name { Name }
import ./name_history { NameHistory }
import ./rotation { InterpreterId, Rotation }
import ./span { Span }

pub data Proceeding { name: Name, room: Name, language: Name, rotation: Rotation }

pub Proceeding is Bytes

// A team member who is between turns still has to stay in the room.
pub fn Proceeding.occupies(self, interpreter: InterpreterId, span: Span) -> Bool {
  @rotation.team.has(interpreter) and @rotation.span.overlaps(span)
}

spec fn are_compatible(one: Rotation, other: Rotation) -> Bool {
  one.span.end <= other.span.start
    or other.span.end <= one.span.start
    or every member in one.team.members() { not other.team.has(member) }
}

// The proceedings are listed by the keys of their names.
pub type Day {
  pub readonly proceedings: Map<Text, Proceeding>,
  pub readonly name_history: NameHistory,
}
  claim every key, proceeding in @proceedings { key == proceeding.name.key }

  // No interpreter is assigned to two proceedings that overlap.
  claim every a, one in @proceedings {
    every b, other in @proceedings { a == b or are_compatible(one.rotation, other.rotation) }
  }

pub fn Day.new() -> Day { Day { proceedings: Map(), name_history: NameHistory.new() } }

pub fn Day.names(self) -> List<Name> { @proceedings.values().map(proceeding => proceeding.name) }

// Returns a proceeding, other than the one called `except`, that needs the interpreter in `span`.
pub fn Day.clash(self, interpreter: InterpreterId, span: Span, except: Name) -> read Proceeding? {
  claim (result is none) == every key, other in @proceedings {
    key == except.key or not other.occupies(interpreter, span)
  }

  for key, other in @proceedings {
    if other.occupies(interpreter, span) and key != except.key { return other }
  }

  none
}

// Returns the proceedings that need the interpreter in `span`, by their start.
pub fn Day.work_during(self, interpreter: InterpreterId, span: Span) -> List<Proceeding> {
  claim every each: Proceeding {
    result.has(each)
      == (@proceedings.get(each.name.key) == each and each.occupies(interpreter, span))
  }

  claim every later in 0..result.size {
    every earlier in 0..later {
      result[earlier].rotation.span.end <= result[later].rotation.span.start
    }
  }

  work = @proceedings.filter((_, each) => each.occupies(interpreter, span)).values()
  prove work.all_distinct(each => each.name.key)
  sorted = work.sorted_by(each => each.rotation.span.start)
  prove sorted.all_distinct(each => each.name.key)
  sorted
}

// Returns the interpreter's proceedings in any of these languages.
pub fn Day.work_in(self, interpreter: InterpreterId, languages: [Name]) -> List<Proceeding> {
  claim every each: Proceeding {
    result.has(each)
      == (@proceedings.get(each.name.key) == each
        and each.rotation.team.has(interpreter)
        and each.language.has_exact_match_in(languages))
  }

  @proceedings
    .filter(
      (_, each) => each.rotation.team.has(interpreter)
        and each.language.has_exact_match_in(languages)
    )
    .values()
}

// Adds a proceeding, in place of any that has the same name.
pub fn Day.put(edit self, take proceeding: Proceeding) {
  proved require every member in proceeding.rotation.team.members() {
    @clash(member, proceeding.rotation.span, proceeding.name) is none
  }

  if not @proceedings.has(proceeding.name.key) { @name_history.note_arrival(proceeding.name) }
  @proceedings.put(proceeding.name.key, proceeding)
}

pub fn Day.remove(edit self, name: Name) {
  if @proceedings.swap_remove(name.key) is some(removed) {
    @name_history.note_removal([removed.name])
  }
}

// Returns the proceedings by their start, and then by name.
pub fn Day.in_order(self) -> List<Proceeding> {
  // The sheets are made from this list, so it has each proceeding once.
  claim is_permutation(result, @proceedings.values())
  claim every at in 1..result.size {
    result[at - 1].rotation.span.start <= result[at].rotation.span.start
  }

  @proceedings.values().sorted_by(each => (each.rotation.span.start, each.name.key[..]))
}
