// Compares the commands with a slow model, which goes minute by minute and shares no code with the
// rules. Every command replays the log, so this checks replay too.
import system { FakeDisk }
import rules/examples { monday, named, tuesday }
import rules/span { Minute }
import ./arguments { ClockTime, ShowDay, TypedName }

with Fs, Disk, FileInfo, FileControl = FakeDisk.new()

// There are few of each, so that steps often collide.
type Person = ana | ben | cho | dee
type Language = spanish | korean
type Case = a | b | c | d

table Weekday | date: Date {
  mon         | monday
  tue         | tuesday
}

// These give lengths on both sides of two hours, and last turns that are whole and short.
table Time | minute: Minute {
  t0900    | 540
  t0945    | 585
  t1100    | 660
  t1101    | 661
  t1200    | 720
  t1415    | 855
  t2400    | 1440
}

type Step =
  | add(Person, Language)
  | book(Weekday, Case, Time, Time, Language, Person?)
  | extend(Weekday, Case, Time, Person?)
  | cancel(Weekday, Case)

data Hearing {
  day: Weekday,
  case: Case,
  start: Int,
  end: Int,
  language: Language,
  team: List<Person>,
}

data Model { skills: List<(Person, Language)> = [], hearings: List<Hearing> = [] }

fn Model.people(self) -> List<Person> {
  var people = List<Person>()
  for (person, _) in @skills { people.push_unique(person) }
  people
}

fn Model.minutes_at_work(self, person: Person, day: Weekday, start: Int, end: Int) -> Int {
  var total = 0
  for other in @hearings.filter(each => each.day == day and each.team.has(person)) {
    for minute in start..end {
      if other.start <= minute < other.end { total += 1 }
    }
  }

  total
}

fn Model.can_work(self, person: Person, hearing: Hearing) -> Bool {
  @skills.has((person, hearing.language))
    and @minutes_at_work(person, hearing.day, hearing.start, hearing.end) == 0
}

fn Model.with_hearing(take self, take hearing: Hearing, wanted: Person?) -> Model? {
  if wanted is some(person) {
    if hearing.team.has(person) { return none }
    hearing.team.push(person)
  }

  needed = if hearing.end - hearing.start > 120 { 2 } else { 1 }
  while hearing.team.size < needed {
    free = @people().filter(person => @can_work(person, hearing) and not hearing.team.has(person))
    hearing.team.push(try free.min_by(person => @minutes_at_work(person, hearing.day, 0, 1440)))
  }

  if hearing.team.size > needed { return none }
  if not hearing.team.all(person => @can_work(person, hearing)) { return none }
  @hearings.push(hearing)
  self
}

fn Model.position(self, day: Weekday, case: Case) -> Int? {
  @hearings.find_where(each => each.day == day and each.case == case)
}

// Returns none if the step has to be refused.
fn Model.after(take self, step: Step) -> Model? {
  match step {
    :add(person, language) => @skills.push((person, language))
    :book(day, case, one, other, language, wanted) => {
      if @position(day, case) is not none { return none }
      (start, end) = (min(one.minute, other.minute), max(one.minute, other.minute))
      return @with_hearing(Hearing { day, case, start, end, language, team: [] }, wanted)
    }
    :extend(day, case, time, wanted) => {
      hearing = @hearings.remove(try @position(day, case))
      if time.minute <= hearing.end { return none }
      return @with_hearing(Hearing { ..hearing, end: time.minute }, wanted)
    }
    :cancel(day, case) => _ = @hearings.remove(try @position(day, case))
  }

  self
}

fn range_text(start: Int, end: Int) -> Text {
  [start, end].map(at => "{(at / 60).zero_pad(2)}:{(at % 60).zero_pad(2)}").join("-")
}

fn Hearing.lines_for(self, person: Person) -> Text {
  partner = @team.first_where(member => member != person)
  company = if partner is some(other) { "with {other.name}" } else { "alone" }
  var text = "  {range_text(@start, @end)}  {@case.name} ({@language.name}, room 1), {company}\n"

  var working = 0, since = @start
  for minute in @start + 1..=@end {
    if minute == @end or (@team.size == 2 and minute - since == 30) {
      if @team[working] == person { text.add("    turn {range_text(since, minute)}\n") }
      working = 1 - working
      since = minute
    }
  }

  text
}

fn Model.sheets(self, day: Weekday) -> Text {
  var pages = List<Text>()
  for person in @people() {
    work = @hearings.filter(each => each.day == day and each.team.has(person))
    lines = work.sorted_by(each => each.start).map(each => each.lines_for(person)).join("")
    if not work.is_empty() { pages.push("{person.name}, {day.date}\n{lines}") }
  }

  if pages.is_empty() { "Nothing is booked on {day.date}\n" } else { pages.join("\n") }
}

fn typed(text: Str) -> TypedName { TypedName { name: named(text) } }

fn command_for(step: Step) -> Command {
  match step {
    :add(person, language) => :add(typed(person.name), [typed(language.name)])
    :book(day, case, one, other, language, wanted) => :book(day.date, typed(case.name), Book {
      from: ClockTime { minute: min(one.minute, other.minute) },
      to: ClockTime { minute: max(one.minute, other.minute) },
      language: typed(language.name),
      room: typed("1"),
      interpreters: if wanted is some(person) { [typed(person.name)] } else { [] },
      dry_run: false,
    })
    :extend(day, case, time, wanted) => :extend(day.date, typed(case.name), Extend {
      to: ClockTime { minute: time.minute },
      partner: wanted.map(person => typed(person.name)),
      dry_run: false,
    })
    :cancel(day, case) => :cancel(day.date, typed(case.name))
  }
}

fn is_accepted(step: Step) -> Bool {
  _ = run("court", command_for(step)) catch e {
    match e {
      Refusal(_) | StaffingProblem(_) => return false
      StorageError(problem) => fail problem
    }
  }

  true
}

test "the commands agree with a model" (steps: List<Step>) {
  opening: List<Step> = [
    :add(:ben, :spanish),
    :add(:ana, :spanish),
    :add(:ana, :korean),
    :add(:cho, :korean),
    :book(:mon, :a, :t0900, :t0945, :spanish, none),
    :book(:tue, :b, :t0945, :t1200, :korean, none),
  ]

  var model = Model {}
  for step in opening + steps {
    // The command line refuses an empty span before it gets this far.
    if step is :book(_, _, one, other, _, _) and one == other { continue }

    next = model.after(step)
    expect is_accepted(step) == (next is not none)
    model = next else model
    for day in Weekday.all {
      expect run("court", :day(day.date, ShowDay { interpreter: none })) == model.sheets(day)
    }
  }
}
