// The command line. The comments on its fields and cases are the text of --help.
pub module

import cli
import rules/name { Name }

// Keeps a courthouse's interpreter assignments.
pub data Arguments {
  data: cli.File?,  // the ledger's folder, which is ./data if left out
  command: Command,
}

pub Arguments is cli.Cli { data as "--data FOLDER", command as "COMMAND" }

pub type Command =
  | add(name: TypedName, languages: Languages)  // add an interpreter, or give one more languages
  | interpreters                                // list the interpreters and their languages

pub type Languages = List<TypedName> where it.size > 0

pub data TypedName { name: Name }

pub TypedName is Shown {
  fn text(self) -> Text { @name.text }
}

pub TypedName is FromText {
  misfit = "can't be blank, or have control characters"

  fn read(text: Str) -> TypedName? { TypedName { name: try Name.of(text) } }
}
