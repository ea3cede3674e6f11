// The interpreters and their languages.
pub module

import ./name { Name }
import ./rotation { InterpreterId }

pub type Interpreter { pub readonly name: Name, pub readonly languages: List<Name> }

pub fn Interpreter.speaks(self, language: Name) -> Bool {
  @languages.any(spoken => spoken.key == language.key)
}

// Nobody is ever removed, so an id always means the same person.
pub type Roster { pub readonly interpreters: List<Interpreter> }
  // Nobody is listed twice.
  claim every a, one in @interpreters {
    every b, other in @interpreters { a == b or one.name.key != other.name.key }
  }

pub fn Roster.new() -> Roster { Roster { interpreters: [] } }

// Finds the person whom a typed name means. An exact match comes first, because an earlier ledger
// may list two names that look the same.
pub fn Roster.find(self, name: Name) -> InterpreterId? {
  at = @interpreters.find_where(interpreter => interpreter.name.key == name.key)
    else @interpreters.find_where(interpreter => interpreter.name.looks_like(name))
  InterpreterId(try at)
}

// Returns the roster's spelling of a name, or the name itself if it's new.
pub fn Roster.as_listed(self, name: Name) -> Name {
  if @find(name) is some(id) { @get(id).name } else { name }
}

// The id has to come from this roster.
pub fn Roster.get(self, id: InterpreterId) -> read Interpreter { @interpreters[Int(id)] }

// Returns false for someone who isn't on the roster.
pub fn Roster.speaks(self, id: InterpreterId, language: Name) -> Bool {
  0 <= Int(id) < @interpreters.size and @interpreters[Int(id)].speaks(language)
}

// Adds an interpreter, or adds languages to one who is already listed. This goes by the key alone,
// so that replay gives everyone the place that they had.
pub fn Roster.add(edit self, name: Name, languages: [Name]) {
  // Nobody loses a language.
  claim every id: InterpreterId, language: Name {
    if (old self).speaks(id, language) { @speaks(id, language) }
  }

  at = @interpreters.find_where(interpreter => interpreter.name.key == name.key)
    else @interpreters.size
  if at == @interpreters.size { @interpreters.push(Interpreter { name, languages: [] }) }

  edit interpreter = @interpreters[at]
  for language in languages {
    if not interpreter.speaks(language) { interpreter.languages.push(language) }
  }
}
