// Tests of ledgers that hold two spellings of one name, as earlier builds allowed.
import system { FakeDisk }
import time { Date }
import engine/ledger { save }
import rules/examples { ana, hours, in_spanish, monday, named, rotation_of, tuesday }
import ./actions { answer_to, run }
import ./arguments { Command, Extend, Replace, ShowDay, ShowRoster, TypedName }
import ./clock_time { ClockTime }

with Fs, Disk, FileInfo, FileControl = FakeDisk.new()

// These save the spellings that they're given, which a command might not.
fn save_languages(person: Str, languages: [Str]) {
  _ = save(:add_interpreter(named(person), languages.map(text => named(text))))
}

fn save_hearing(date: Date, name: Str, hour: Int) {
  _ = save(:book(date, in_spanish(name, hours(hour, hour + 1), [ana])))
}

fn typed(text: Str) -> TypedName { TypedName { name: named(text) } }

fn sheets_on(date: Date) -> Text { run("court", :day(date, ShowDay { interpreter: none })) }

fn roster() -> Text { run("court", :interpreters(ShowRoster { on: none })) }

test "a repeated cancel leaves the proceeding with the other spelling" {
  save_languages("Ana", ["Spanish"])
  save_hearing(monday, "CR-7", 9)
  save_hearing(monday, "CR–7", 10)

  cancel = Command.cancel(monday, typed("CR–7"))
  expect answer_to(cancel)
    == "Canceled CR–7 (Spanish, room 4B) on 2027-01-11, 10:00-11:00, which frees Ana\n"
  expect answer_to(cancel) is none
  expect sheets_on(monday).contains("09:00-10:00  CR-7")
}

test "a repeated drop leaves the language with the other spelling" {
  save_languages("Juan", ["Spanish", "K’iche’"])
  save_languages("Rosa", ["K'iche'"])
  expect answer_to(:add(typed("Juan"), [typed("K'iche'")])) == "Juan: Spanish, K’iche’, K'iche'\n"

  drop = Command.drop(typed("Juan"), [typed("K’iche’")])
  expect answer_to(drop) == "Juan: Spanish, K'iche'\n"
  expect answer_to(drop) is none
  expect roster() == "Juan: Spanish, K'iche'\nRosa: K'iche'\n"
}

test "of an earlier ledger's two spellings of a language, only the one that's typed is dropped" {
  (plain, pasted) = ("Mam", "Mam\u{200b}")
  save_languages("Ana", [plain, pasted])

  (dropped, kept) = each((plain, pasted), (pasted, plain))
  expect answer_to(:drop(typed("Ana"), [typed(dropped.upper_ascii())])) == "Ana: {kept}\n"
}

test "where there have been two spellings, only cancel and drop need the exact one" {
  save_languages("Ana", ["Spanish"])
  save_languages("Ben", ["Spanish"])
  save_hearing(monday, "CR-7", 9)
  save_hearing(monday, "CR–7", 10)
  _ = save(:cancel(monday, named("CR–7")))

  other = typed("CR–7")
  longer = Extend { to: ClockTime { minute: 660 }, partner: none, dry_run: false }
  expect run("court", :extend(monday, other, longer)).starts_with("Extended CR-7")
  anyone = Replace { substitute: none, dry_run: false }
  expect run("court", :replace(monday, other, typed("Ana"), anyone)).contains("Ana in CR-7")
  expect answer_to(:cancel(monday, other)) is none
}

test "a spelling isn't taken to have had another beside it because it was extended" {
  save_languages("Ana", ["Spanish"])
  save_hearing(monday, "CR-7", 9)
  _ = save(:cancel(monday, named("CR-7")))
  save_hearing(monday, "CR–7", 9)
  _ = save(:extend(monday, named("CR–7"), rotation_of(hours(9, 11), [ana])))
  expect run("court", :cancel(monday, typed("CR-7"))).starts_with("Canceled CR–7")
}

// Three spellings of one name, and another name. Each has its own hour, as a proceeding.
table Spelling | text: Str | hour: Int {
  straight     | "K'i"     | 9
  curled       | "K’i"     | 10
  grave        | "K`i"     | 11
  unrelated    | "Mam"     | 12
}

fn Spelling.is_like(self, other: Spelling) -> Bool { (self == :unrelated) == (other == :unrelated) }

// A date has these names as its proceedings, and an interpreter as their languages.
type Holder = monday | tuesday | juan | rosa

fn Holder.date(self) -> Date? {
  match self {
    :monday => monday
    :tuesday => tuesday
    :juan | :rosa => none
  }
}

fn Holder.give(self, spelling: Spelling) {
  date = @date() else return save_languages(@name, [spelling.text])
  save_hearing(date, spelling.text, spelling.hour)
}

// Case and spaces are no part of a spelling.
fn Holder.removal(self, spellings: [Spelling]) -> Command {
  names = spellings.map(spelling => typed(" {spelling.text.upper_ascii()} "))
  if @date() is some(date) { :cancel(date, names[0]) } else { :drop(typed(@name), names) }
}

fn Holder.printed(self) -> Text {
  if @date() is some(date) { return sheets_on(date) }
  roster().lines().first_where(line => line.starts_with(@name)) else panic("they were added")
}

data Model { held: List<(Holder, Spelling)> = [], has_had_two: List<(Holder, Spelling)> = [] }

fn Model.like(self, holder: Holder, spelling: Spelling) -> List<(Holder, Spelling)> {
  @held.filter(each => each.0 == holder and each.1.is_like(spelling))
}

// Returns what a removal has to find, or none if it has to be refused.
fn Model.meant(self, holder: Holder, spelling: Spelling) -> (Holder, Spelling)? {
  if @held.has((holder, spelling)) { return (holder, spelling) }
  if @has_had_two.any(each => each.0 == holder and each.1.is_like(spelling)) { return none }

  // A language that someone else has in just this spelling is another language.
  is_spoken = @held.has((:juan, spelling)) or @held.has((:rosa, spelling))
  if holder.date() is none and is_spoken { return none }
  @like(holder, spelling).first()
}

type Step = give(Holder, Spelling) | remove(Holder, Spelling, also: Spelling?)

fn compare(edit model: Model, step: Step) {
  match step {
    :give(holder, spelling) => {
      if model.held.has((holder, spelling)) { return }
      holder.give(spelling)
      model.held.push((holder, spelling))
      if model.like(holder, spelling).size > 1 { model.has_had_two.push((holder, spelling)) }
    }
    :remove(holder, spelling, also) => {
      var spellings: List<Spelling> = [spelling]
      if holder.date() is none and also is some(another) { spellings.push(another) }
      meant = spellings.filter_map(each => model.meant(holder, each))
      is_found = meant.size == spellings.size
      expect (answer_to(holder.removal(spellings)) is not none) == is_found
      if is_found { model.held.retain(each => not meant.has(each)) }

      // Whatever the first run did, a repeat is refused.
      expect answer_to(holder.removal(spellings)) is none
    }
  }

  for holder in Holder.all {
    printed = holder.printed()
    for spelling in Spelling.all {
      expect printed.contains(spelling.text) == model.held.has((holder, spelling))
    }
  }
}

fn compare_all(steps: [Step]) {
  for person in ["Ana", "juan", "rosa"] { save_languages(person, ["Spanish"]) }
  var model = Model {}
  for step in steps { compare(edit model, step) }
}

test "a removal finds what the rules say, and its repeat finds nothing" (steps: List<Step>) {
  compare_all(steps)
}

// Drawn steps seldom stay with one holder for long.
test "so it does after any history of one holder" (holder: Holder, moves: List<(Spelling, Bool)>) {
  compare_all(moves.map(((spelling, is_given)) => {
    if is_given { Step.give(holder, spelling) } else { Step.remove(holder, spelling, none) }
  }))
}
