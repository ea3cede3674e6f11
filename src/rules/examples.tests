// Helpers that the tests share.
import ./name { Name }

pub fn named(text: Str) -> Name { Name.of(text) else panic("a test's names are valid") }
