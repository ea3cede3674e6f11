// The interpreters and their languages.
pub module

import ./name { Name }
import ./name_history { NameHistory }
import ./rotation { InterpreterId }

pub type Interpreter {
  pub readonly name: Name,
  pub readonly languages: List<Name>,
  pub readonly language_history: NameHistory,
}

pub fn Interpreter.speaks(self, language: Name) -> Bool { language.has_exact_match_in(@languages) }

// Nobody is ever removed, so an id always means the same person.
pub type Roster { pub readonly interpreters: List<Interpreter> }
  // No two places have the same key.
  claim every a, one in @interpreters {
    every b, other in @interpreters { a == b or one.name.key != other.name.key }
  }

pub fn Roster.new() -> Roster { Roster { interpreters: [] } }

pub fn Roster.names(self) -> List<Name> { @interpreters.map(interpreter => interpreter.name) }

// Returns the languages that anyone speaks, with repeats.
pub fn Roster.languages(self) -> List<Name> {
  claim every language: Name {
    result.has(language) == any listed in @interpreters { listed.languages.has(language) }
  }

  @interpreters.flat_map(interpreter => interpreter.languages)
}

pub fn Roster.has(self, id: InterpreterId) -> Bool { 0 <= Int(id) < @interpreters.size }

// The id has to come from this roster.
pub fn Roster.get(self, id: InterpreterId) -> read Interpreter { @interpreters[Int(id)] }

// Returns false for someone who isn't on the roster.
pub fn Roster.speaks(self, id: InterpreterId, language: Name) -> Bool {
  @has(id) and @interpreters[Int(id)].speaks(language)
}

// A rotation names people by their places, so a newcomer goes last.
pub spec fn Roster.is_after_adding(self, earlier: Roster, name: Name, languages: [Name]) -> Bool {
  size = earlier.interpreters.size
  is_listed = any listed in earlier.interpreters { listed.name.key == name.key }

  only_newcomer_is_added = if is_listed {
    @interpreters.size == size
  } else {
    @interpreters.size == size + 1 and @interpreters[size].name == name
  }

  only_newcomer_is_added
    // Every place keeps its name.
    and (every at, listed in earlier.interpreters { @interpreters[at].name == listed.name })
    // Everyone speaks just what they spoke before, and what they were given now.
    and every at, listed in @interpreters {
      every language: Name {
        spoke = at < size and earlier.interpreters[at].speaks(language)
        is_given = listed.name.key == name.key
          and any each in languages { each.key == language.key }
        listed.speaks(language) == (spoke or is_given)
      }
    }
}

// Adds an interpreter, or adds languages to one who is already listed. This goes by the key alone,
// so that replay gives everyone the place that they had.
pub fn Roster.add(edit self, name: Name, languages: [Name]) {
  claim @is_after_adding(old self, name, languages)

  // Nobody loses a language.
  claim every id: InterpreterId, language: Name {
    if (old self).speaks(id, language) { @speaks(id, language) }
  }

  at = @interpreters.find_where(interpreter => interpreter.name.key == name.key)
    else @interpreters.size
  if at == @interpreters.size {
    @interpreters.push(Interpreter { name, languages: [], language_history: NameHistory.new() })
  }

  edit interpreter = @interpreters[at]
  for language in languages {
    if not interpreter.speaks(language) {
      interpreter.languages.push(language)
      interpreter.language_history.note_arrival(language)
    }
  }
}

// Returns the languages that they'd have left without these.
pub fn Interpreter.languages_without(self, dropped: [Name]) -> List<Name> {
  @languages.filter(spoken => not spoken.has_exact_match_in(dropped))
}

// Everyone keeps their place, and only one of them loses any languages.
pub spec fn Roster.is_after_dropping(
  self,
  earlier: Roster,
  id: InterpreterId,
  dropped: [Name],
) -> Bool {
  @interpreters.size == earlier.interpreters.size and every at, was in earlier.interpreters {
    now = @interpreters[at]
    now.name == was.name
      and if at == Int(id) { now.has_lost(was, dropped) } else { now.languages == was.languages }
  }
}

// They've lost these languages, and have the rest in order.
spec fn Interpreter.has_lost(self, was: Interpreter, dropped: [Name]) -> Bool {
  @languages == was.languages.filter(spoken => every each in dropped { each.key != spoken.key })
    // What they lost is remembered, so that a repeat can't take a lookalike for it.
    and every lost in was.languages {
      if lost.has_exact_match_in(dropped) { @language_history.just_removed().has(lost) }
    }
}

pub fn Roster.drop(edit self, id: InterpreterId, languages: [Name]) {
  proved require @has(id)
  claim @is_after_dropping(old self, id, languages)

  // Everyone speaks just what they spoke before, but for what was dropped.
  claim every other: InterpreterId, language: Name {
    is_dropped = other == id and any each in languages { each.key == language.key }
    @speaks(other, language) == ((old self).speaks(other, language) and not is_dropped)
  }

  edit interpreter = @interpreters[Int(id)]
  interpreter.language_history.note_removal(
    interpreter.languages.filter(each => each.has_exact_match_in(languages))
  )
  interpreter.languages = interpreter.languages_without(languages)
}
