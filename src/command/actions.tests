// Compares the commands with a slow model, which goes minute by minute and shares no code with the
// rules. Every command replays the log, so this checks replay too.
import system { FakeDisk }
import unicode
import rules/examples { monday, named, tuesday }
import rules/span { Minute }
import ./arguments { ShowDay, ShowRoster, TypedName }
import ./clock_time { ClockTime }

with Fs, Disk, FileInfo, FileControl = FakeDisk.new()

// There are few of each, so that steps often collide.
type Person = ana | ben | cho | dee
type Language = spanish | korean

// Two cases share a room, as the languages of one hearing do.
table Case | room: Str {
  a        | "1"
  b        | "1"
  c        | "2"
  d        | "3"
}

table Weekday | date: Date {
  mon         | monday
  tue         | tuesday
}

// These give lengths on both sides of two hours, and last turns that are whole and short.
table Time | minute: Minute {
  t0900    | 540
  t0945    | 585
  t1100    | 660
  t1101    | 661
  t1200    | 720
  t1415    | 855
  t2400    | 1440
}

// Three is one more than any team has.
type Wanted = List<Person> where it.size <= 3

type Reach = one_date | until_tuesday | for_good

data Leave { person: Person, day: Weekday, reach: Reach, one: Time, other: Time }

fn Leave.start(self) -> Minute { min(@one.minute, @other.minute) }

fn Leave.end(self) -> Minute { max(@one.minute, @other.minute) }

fn Leave.covers(self, person: Person, day: Weekday, minute: Int) -> Bool {
  has_day = day == @day or (day == :tue and @reach != :one_date)
  person == @person and has_day and @start() <= minute < @end()
}

fn Leave.line(self, word: Str) -> Text {
  dates = match (@day, @reach) {
    (_, :for_good) => "from {@day.date} for good"
    (:mon, :until_tuesday) => "from {monday} to {tuesday}"
    else => "on {@day.date}"
  }

  "{@person.name} is {word} {dates}, {range_text(@start(), @end())}\n"
}

type Step =
  | add(Person, Language, Language?)
  | drop(Person, Language, Language?)
  | book(Weekday, Case, Time, Time, Language, Wanted, is_dry_run: Bool)
  | extend(Weekday, Case, Time, Person?, is_dry_run: Bool)
  | cancel(Weekday, Case)
  | replace(Weekday, Case, leaver: Person, substitute: Person?, is_dry_run: Bool)
  | away(Leave, is_dry_run: Bool)
  | back(Leave)

data Hearing {
  day: Weekday,
  case: Case,
  start: Int,
  end: Int,
  language: Language,
  team: List<Person>,
}

data Model {
  people: List<Person> = [],
  skills: List<(Person, Language)> = [],
  hearings: List<Hearing> = [],
  marks: List<(Leave, Bool)> = [],  // The last one to cover a minute says if they're away then.
}

fn Model.is_away(self, person: Person, day: Weekday, minute: Int) -> Bool {
  @marks.last_where(mark => mark.0.covers(person, day, minute)) is some((_, true))
}

// Returns the start and the text of each unbroken run of minutes away.
fn Model.time_away(self, person: Person, day: Weekday) -> List<(Int, Text)> {
  var runs = List<(Int, Text)>(), since = 0
  for minute in 0..=1440 {
    if @is_away(person, day, minute) { continue }
    if since < minute { runs.push((since, range_text(since, minute))) }
    since = minute + 1
  }

  runs
}

fn Model.minutes_at_work(self, person: Person, day: Weekday, start: Int, end: Int) -> Int {
  var total = 0
  for other in @hearings.filter(each => each.day == day and each.team.has(person)) {
    for minute in start..end {
      if other.start <= minute < other.end { total += 1 }
    }
  }

  total
}

fn Model.can_work(self, person: Person, hearing: Hearing) -> Bool {
  for minute in hearing.start..hearing.end {
    if @is_away(person, hearing.day, minute) { return false }
  }

  @skills.has((person, hearing.language))
    and @minutes_at_work(person, hearing.day, hearing.start, hearing.end) == 0
}

// Returns the hearing with its whole team, or none if it can't have one.
fn Model.staffed(self, take hearing: Hearing, wanted: [Person]) -> Hearing? {
  for person in wanted {
    if hearing.team.has(person) { return none }
    hearing.team.push(person)
  }

  needed = if hearing.end - hearing.start > 120 { 2 } else { 1 }
  while hearing.team.size < needed {
    free = @people.filter(person => @can_work(person, hearing) and not hearing.team.has(person))
    hearing.team.push(try free.min_by(person => @minutes_at_work(person, hearing.day, 0, 1440)))
  }

  if hearing.team.size > needed { return none }
  if not hearing.team.all(person => @can_work(person, hearing)) { return none }
  hearing
}

fn Model.position(self, day: Weekday, case: Case) -> Int? {
  @hearings.find_where(each => each.day == day and each.case == case)
}

// Returns what the hand-over prints, or none if it can't be done.
fn Model.hand_over(edit self, at: Int, leaver: Person, wanted: Person?, is_dry_run: Bool) -> Text? {
  hearing = copy @hearings[at]
  place = try hearing.team.find(leaver)
  free = @people.filter(person => @can_work(person, hearing) and not hearing.team.has(person))
  allowed = free.filter(person => wanted is none or wanted == person)
  substitute = try allowed.min_by(person => @minutes_at_work(person, hearing.day, 0, 1440))
  @hearings[at].team[place] = substitute

  who = "{substitute.name} replaces {leaver.name} in "
  if is_dry_run { "Not saved: {who}{hearing.heading()}\n" } else { who + @hearings[at].rotation() }
}

fn Model.send_away(edit self, leave: Leave, is_dry_run: Bool) -> Text? {
  var printed = (if is_dry_run { "Not saved: " } else { "" }) + leave.line("away")
  @marks.push((leave, true))
  for day in Weekday.all {
    for minute in 0..1440 {
      if not leave.covers(leave.person, day, minute) { continue }
      at = @hearings.find_where(each => {
        each.day == day and each.team.has(leave.person) and each.start <= minute < each.end
      }) else continue

      printed.add(try @hand_over(at, leave.person, none, is_dry_run))
    }
  }

  printed
}

// Returns what the step prints, or none if it has to be refused.
fn Model.carry_out(edit self, step: Step) -> Text? {
  match step {
    :add(person, language, another) => {
      @people.push_unique(person)
      @skills.push_unique((person, language))
      if another is some(second) { @skills.push_unique((person, second)) }
      @listing(person)
    }
    :drop(person, language, another) => {
      lost = [(person, language), (person, another else language)]
      left = @skills.filter(skill => not lost.has(skill))
      if not lost.all(skill => @skills.has(skill)) { return none }
      if not left.any(skill => skill.0 == person) { return none }
      if not @hearings.all(each => each.team.all(member => left.has((member, each.language)))) {
        return none
      }

      @skills = left
      @listing(person)
    }
    :book(day, case, one, other, language, wanted, is_dry_run) => {
      if @position(day, case) is not none { return none }
      (start, end) = (min(one.minute, other.minute), max(one.minute, other.minute))
      hearing = try @staffed(Hearing { day, case, start, end, language, team: [] }, wanted)
      if is_dry_run { return hearing.proposal() }
      @hearings.push(hearing)
      "Booked {hearing.rotation()}"
    }
    :extend(day, case, time, partner, is_dry_run) => {
      var rest = copy self
      earlier = rest.hearings.remove(try @position(day, case))
      if time.minute <= earlier.end { return none }
      wanted = Person.all.filter(person => partner == person)
      hearing = try rest.staffed(Hearing { ..earlier, end: time.minute }, wanted)
      if is_dry_run { return hearing.proposal() }
      @hearings = rest.hearings + [hearing]
      "Extended {hearing.rotation()}"
    }
    :cancel(day, case) => {
      hearing = @hearings.remove(try @position(day, case))
      "Canceled {hearing.heading()}, which frees {hearing.team_names()}\n"
    }
    :replace(day, case, leaver, wanted, is_dry_run) => {
      var later = copy self
      printed = try later.hand_over(try @position(day, case), leaver, wanted, is_dry_run)
      if not is_dry_run { self = later }
      printed
    }
    :away(leave, is_dry_run) => {
      if not @people.has(leave.person) { return none }
      var later = copy self
      printed = try later.send_away(leave, is_dry_run)
      if not is_dry_run { self = later }
      printed
    }
    :back(leave) => {
      if not @people.has(leave.person) { return none }
      @marks.push((leave, false))
      leave.line("back")
    }
  }
}

fn range_text(start: Int, end: Int) -> Text {
  [start, end].map(at => "{(at / 60).zero_pad(2)}:{(at % 60).zero_pad(2)}").join("-")
}

// Returns who works each turn, and when.
fn Hearing.turns(self) -> List<(Person, Text)> {
  var turns = List<(Person, Text)>(), working = 0, since = @start
  for minute in @start + 1..=@end {
    if minute == @end or (@team.size == 2 and minute - since == 30) {
      turns.push((@team[working], range_text(since, minute)))
      working = 1 - working
      since = minute
    }
  }

  turns
}

fn Hearing.title(self) -> Text { "{@case.name} ({@language.name}, room {@case.room})" }

fn Hearing.heading(self) -> Text { "{@title()} on {@day.date}, {range_text(@start, @end)}" }

fn Hearing.team_names(self) -> Text { @team.map(person => person.name).join(" and ") }

fn Hearing.proposal(self) -> Text { "Not saved: {@team_names()} could take {@heading()}\n" }

fn Hearing.rotation(self) -> Text {
  "{@heading()}\n" + @turns().map(((person, when)) => "  {when}  {person.name}\n").join("")
}

fn Hearing.lines_for(self, person: Person) -> Text {
  partner = @team.first_where(member => member != person)
  company = if partner is some(other) { "with {other.name}" } else { "alone" }
  var text = "  {range_text(@start, @end)}  {@title()}, {company}\n"
  for (working, when) in @turns() {
    if working == person { text.add("    turn {when}\n") }
  }

  text
}

fn Model.listing(self, person: Person) -> Text {
  languages = @skills.filter(skill => skill.0 == person).map(skill => skill.1.name)
  "{person.name}: {languages.join(", ")}\n"
}

fn Model.listing_on(self, person: Person, day: Weekday) -> Text {
  away = @time_away(person, day).map(run => run.1).join(", ")
  if away.is_empty() { return @listing(person) }
  "{@listing(person).trim_end()} (away {away})\n"
}

fn Model.work(self, person: Person, day: Weekday) -> List<Hearing> {
  @hearings.filter(each => each.day == day and each.team.has(person)).sorted_by(each => each.start)
}

// Returns none for someone who isn't on the roster.
fn Model.sheet(self, person: Person, day: Weekday) -> Text? {
  if not @people.has(person) { return none }
  var entries = @work(person, day).map(each => (each.start, each.lines_for(person)))
  if entries.is_empty() { entries.push((-1, "  nothing is booked\n")) }
  for (start, when) in @time_away(person, day) { entries.push((start, "  {when}  away\n")) }
  "{person.name}, {day.date}\n" + entries.sorted().map(entry => entry.1).join("")
}

fn Model.sheets(self, day: Weekday) -> Text {
  working = @people.filter(person => not @work(person, day).is_empty())
  pages = working.filter_map(person => @sheet(person, day))
  if pages.is_empty() { "Nothing is booked on {day.date}\n" } else { pages.join("\n") }
}

// Ways to type any name, each of which gives it another key.
type TypingStyle = plain | with_invisible | full_width

fn TypingStyle.typed(self, text: Str) -> TypedName {
  spelled = match self {
    :plain => "{text}"
    :with_invisible => "{text}\u{200b}"
    :full_width =>
      text.char_list().map(char => "{Char.of(u32(Int(char) + 0xfee0)) else char}").join("")
  }

  TypedName { name: named(spelled) }
}

// For a name that's only looked up, and so has to be printed as it was first typed.
fn TypingStyle.shouted(self, text: Str) -> TypedName { @typed(text.upper_ascii()) }

fn show_roster(on: Date? = none) -> Command { :interpreters(ShowRoster { on }) }

fn show_day_of(person: Person, day: Weekday, style: TypingStyle = :plain) -> Command {
  :day(day.date, ShowDay { interpreter: style.shouted(person.name) })
}

fn Leave.when(self) -> When {
  When {
    date: @day.date,
    until: if @reach == :until_tuesday { tuesday } else { none },
    for_good: @reach == :for_good,
    from: ClockTime { minute: @start() },
    to: ClockTime { minute: @end() },
  }
}

fn command_for(step: Step, style: TypingStyle = :plain) -> Command {
  match step {
    :add(person, language, none) => :add(style.typed(person.name), [style.typed(language.name)])
    :add(person, language, some(another)) =>
      :add(style.typed(person.name), [style.typed(language.name), style.typed(another.name)])
    :drop(person, language, none) =>
      :drop(style.shouted(person.name), [style.shouted(language.name)])
    :drop(person, language, some(another)) =>
      :drop(style.shouted(person.name), [style.shouted(language.name), style.shouted(another.name)])
    :book(day, case, one, other, language, wanted, dry_run) => :book(
      day.date,
      style.typed(case.name),
      Book {
        from: ClockTime { minute: min(one.minute, other.minute) },
        to: ClockTime { minute: max(one.minute, other.minute) },
        language: style.typed(language.name),
        room: style.typed(case.room),
        interpreters: wanted.map(person => style.shouted(person.name)),
        dry_run,
      },
    )
    :extend(day, case, time, partner, dry_run) => :extend(
      day.date,
      style.shouted(case.name),
      Extend {
        to: ClockTime { minute: time.minute },
        partner: partner.map(person => style.shouted(person.name)),
        dry_run,
      },
    )
    :cancel(day, case) => :cancel(day.date, style.shouted(case.name))
    :replace(day, case, leaver, wanted, dry_run) => :replace(
      day.date,
      style.shouted(case.name),
      style.shouted(leaver.name),
      Replace { substitute: wanted.map(person => style.shouted(person.name)), dry_run },
    )
    :away(leave, dry_run) => :away(style.shouted(leave.person.name), leave.when(), Away { dry_run })
    :back(leave) => :back(style.shouted(leave.person.name), leave.when())
  }
}

// Returns what the command prints, or none if it's refused.
pub fn answer_to(command: Command, folder: Path = "court") -> Text? {
  run(folder, command) catch e {
    match e {
      Refusal(_) | StaffingProblem(_) => return none
      StorageError(problem) => fail problem
    }
  }
}

fn expect_same_sheets(model: Model) {
  expect answer_to(show_roster()) == model.people.map(person => model.listing(person)).join("")
  for day in Weekday.all {
    expect answer_to(:day(day.date, ShowDay { interpreter: none })) == model.sheets(day)
    expect answer_to(show_roster(day.date))
      == model.people.map(person => model.listing_on(person, day)).join("")
    for person in Person.all {
      expect answer_to(show_day_of(person, day)) == model.sheet(person, day)
    }
  }
}

// The command line refuses an empty span before it gets this far.
fn Step.has_empty_span(self) -> Bool {
  match self {
    :book(_, _, one, other, _, _, _) => one == other
    :away(leave, _) | :back(leave) => leave.one == leave.other
    else => false
  }
}

fn compare(edit model: Model, step: Step) {
  if step.has_empty_span() { return }

  expect answer_to(command_for(step)) == model.carry_out(step)
  expect_same_sheets(model)
}

const opening: List<Step> = [
  :add(:ben, :spanish, none),
  :add(:ana, :spanish, none),
  :add(:ana, :korean, none),
  :add(:cho, :korean, none),
  :book(:mon, :a, :t0900, :t0945, :spanish, [], false),
  :book(:tue, :b, :t0945, :t1200, :korean, [], false),
]

fn opened_court() -> Model {
  var model = Model {}
  for step in opening { compare(edit model, step) }
  model
}

test "the commands agree with a model" (steps: List<Step>) {
  var model = opened_court()
  for step in steps { compare(edit model, step) }
}

// Random steps seldom name a team that can work, so this tries every pair, and each partner.
test "every team that can be asked for agrees with the model" {
  var model = opened_court()
  compare(edit model, :add(:dee, :spanish, none))

  (first, second) = (each(Person.all), each(Person.all))
  start = each(Time.t0900, Time.t0945)
  for is_dry_run in [true, false] {
    compare(edit model, :book(:mon, :c, start, :t1200, :spanish, [first, second], is_dry_run))
  }

  compare(edit model, :cancel(:mon, :c))
  for is_dry_run in [true, false] {
    compare(edit model, :extend(:mon, :a, :t1101, second, is_dry_run))
  }
}

test "every replacement that can be asked for agrees with the model" {
  var model = opened_court()
  compare(edit model, :add(:dee, :spanish, :korean))
  compare(edit model, :add(:ben, :korean, none))
  if each(false, true) {
    compare(edit model, :book(:tue, :c, each(Time.t0945, Time.t1100), :t0900, :korean, [], false))
  }

  (day, case) = each((Weekday.mon, Case.a), (Weekday.tue, Case.b))
  leaver = each(Person.all)
  wanted: Person? = if each(false, true) { each(Person.all) } else { none }
  for is_dry_run in [true, false] {
    compare(edit model, :replace(day, case, leaver, wanted, is_dry_run))
  }
}

// Ben and Ana each have work in one of their two languages, and Cho has only one.
test "every drop that can be asked for agrees with the model" {
  var model = opened_court()
  compare(edit model, :add(:ben, :korean, none))

  (person, language) = (each(Person.all), each(Language.all))
  another: Language? = if each(false, true) { each(Language.all) } else { none }
  compare(edit model, :drop(person, language, another))
  compare(edit model, :book(:mon, :c, :t1200, :t1415, language, [], false))
  compare(edit model, :add(person, language, none))
}

// Ben has three hearings on Monday and one on Tuesday, and there are substitutes to choose among.
const full_court: List<Step> = [
  :add(:dee, :spanish, :korean),
  :add(:cho, :spanish, none),
  :book(:mon, :b, :t1200, :t1415, :spanish, [:ana, :ben], false),
  :book(:mon, :c, :t0945, :t1101, :spanish, [:ben], false),
  :book(:tue, :a, :t0900, :t1100, :spanish, [:ben], false),
]

test "absences from a full court agree with the model" (leaves: List<(Leave, Bool)>) {
  set_time_limit(120s)
  var model = opened_court()
  for step in full_court { compare(edit model, step) }
  for (leave, is_away) in leaves {
    if is_away {
      for is_dry_run in [true, false] { compare(edit model, :away(leave, is_dry_run)) }
    } else {
      compare(edit model, :back(leave))
    }
  }
}

fn expect_same_but_for_spelling(plain: Command, respelled: Command) {
  printed =
    answer_to(respelled, "respelled").map(text => unicode.nfkc(text.replace("\u{200b}", "")))
  expect printed == answer_to(plain)
}

// Two courts take the same steps, and one of them spells each step's names in any way.
test "how a name is spelled changes nothing else" (steps: List<(Step, TypingStyle)>) {
  for (step, style) in opening.map(step => (step, TypingStyle.plain)) + steps {
    if step.has_empty_span() { continue }
    expect_same_but_for_spelling(command_for(step), command_for(step, style))
    expect_same_but_for_spelling(show_roster(), show_roster())
    for day in Weekday.all {
      for person in Person.all {
        expect_same_but_for_spelling(show_day_of(person, day), show_day_of(person, day, style))
      }
    }
  }
}
