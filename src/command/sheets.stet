// The text that the commands print.
import rules/roster { Interpreter, Roster }
import rules/span { Minute, Span }

pub fn clock_time(minute: Minute) -> Text {
  "{(minute / 60).zero_pad(2)}:{(minute % 60).zero_pad(2)}"
}

pub fn times(span: Span) -> Text { "{clock_time(span.start)}-{clock_time(span.end)}" }

pub fn interpreter(listed: Interpreter) -> Text {
  languages = listed.languages.map(language => language.text).join(", ")
  "{listed.name.text}: {languages}\n"
}

pub fn roster(listed: Roster) -> Text {
  listed.interpreters.map(each => interpreter(each)).join("")
}
