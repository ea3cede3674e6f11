// An index of when each interpreter may have work, so that an absence needn't look through
// everyone's proceedings. It never misses any work, but may list some that has since gone, so a
// caller has to look in the schedule for what's really there.
import bitset { BitSet }
import time { Date, DayNumber }
import ./absence { Period }
import ./rotation { InterpreterId, Rotation }
import ./span { Span }

const days_a_page = 64

// When one proceeding needs someone. There's one for each member of each team, so its numbers are
// narrow.
data Slot { day: i32, start: u16, end: u16 }

fn slot_of(date: Date, span: Span) -> Slot {
  Slot { day: i32(date.day_number()), start: u16(span.start), end: u16(span.end) }
}

fn Slot.is_at(self, hours: Span) -> Bool { @start < hours.end and hours.start < @end }

fn Slot.is_during(self, period: Period) -> Bool {
  period.first <= @day <= period.last and @is_at(period.hours)
}

// One interpreter's slots on a run of `days_a_page` dates, so that a search can pass over many at
// once. It skips a page that's for other dates, and `minutes`, which has each time of day that any
// slot covers, lets it skip one that's only for other hours.
type Page { slots: List<Slot>, minutes: BitSet }
  claim every slot in @slots {
    slot.start < slot.end and every minute in slot.start..slot.end { @minutes.has(minute) }
  }

fn Page.new() -> Page { Page { slots: [], minutes: BitSet.new() } }

fn Page.add(edit self, slot: Slot) {
  proved require slot.start < slot.end
  claim @slots == old @slots + [slot]

  _ = @minutes.add_range(slot.start, slot.end)
  @slots.push(slot)
}

fn Page.may_have(self, hours: Span) -> Bool {
  claim every slot in @slots {
    if slot.is_at(hours) { result }
  }

  prove every slot in @slots {
    if slot.is_at(hours) { @minutes.has(max(hours.start, Int(slot.start))) }
  }

  @minutes.first_from(hours.start) is some(minute) and minute < hours.end
}

fn Page.dates_during(self, period: Period) -> List<Date> {
  claim every date in result { period.has_date(date) }
  claim every date: Date, span: Span {
    if @slots.has(slot_of(date, span)) and period.overlaps(date, span) { result.has(date) }
  }

  if not @may_have(period.hours) { return [] }
  @slots.filter(slot => slot.is_during(period)).map(slot => Date.from_day_number(slot.day))
}

fn Page.clear(edit self, period: Period) {
  claim every slot in old @slots { slot.is_during(period) or @slots.has(slot) }

  if not @may_have(period.hours) or not @slots.any(slot => slot.is_during(period)) { return }
  var rest = Page.new()
  for slot in @slots {
    if not slot.is_during(period) { rest.add(slot) }
  }

  self = rest
}

fn page_of(day: DayNumber) -> Int { day.floor_div(days_a_page) }

// Each interpreter's pages, by the numbers that `page_of` gives.
pub type WorkIndex { pages: Map<InterpreterId, Map<Int, Page>> }

pub fn WorkIndex.new() -> WorkIndex { WorkIndex { pages: Map() } }

pub spec fn WorkIndex.has(self, id: InterpreterId, date: Date, span: Span) -> Bool {
  @pages.get(id) is some(pages)
    and pages.get(page_of(date.day_number())) is some(page)
    and page.slots.has(slot_of(date, span))
}

pub spec fn WorkIndex.has_all_of(self, other: WorkIndex) -> Bool {
  every id: InterpreterId, date: Date, span: Span {
    if other.has(id, date, span) { @has(id, date, span) }
  }
}

pub fn WorkIndex.add(edit self, id: InterpreterId, date: Date, span: Span) {
  claim @has(id, date, span)
  claim @has_all_of(old self)

  @pages
    .get_or_insert_by(id, () => Map())
    .get_or_insert_by(page_of(date.day_number()), () => Page.new())
    .add(slot_of(date, span))
}

pub fn WorkIndex.add_team(edit self, date: Date, rotation: Rotation) {
  claim every member in rotation.team.members() { @has(member, date, rotation.span) }
  claim @has_all_of(old self)

  for member in rotation.team.members() { @add(member, date, rotation.span) }
}

// Returns the dates on which the interpreter may have work in the period.
pub fn WorkIndex.dates_during(self, id: InterpreterId, period: Period) -> Set<Date> {
  claim every date: Date {
    if result.has(date) { period.has_date(date) }
  }

  claim every date: Date, span: Span {
    if @has(id, date, span) and period.overlaps(date, span) { result.has(date) }
  }

  var dates = Set<Date>()
  pages = @pages.get(id) else return dates
  (first, last) = (page_of(period.first), page_of(period.last))
  for number, page in pages {
    invariant every date: Date {
      if dates.has(date) { period.has_date(date) }
    }

    invariant every date: Date, span: Span {
      if @has(id, date, span) and period.overlaps(date, span) {
        dates.has(date) or _rest.has(page_of(date.day_number()))
      }
    }

    if first <= number <= last { dates.extend(page.dates_during(period)) }
  }

  dates
}

// Forgets the interpreter's work in the period.
pub fn WorkIndex.clear(edit self, id: InterpreterId, period: Period) {
  claim every other: InterpreterId, date: Date, span: Span {
    if (old self).has(other, date, span) {
      @has(other, date, span) or (other == id and period.overlaps(date, span))
    }
  }

  edit pages = @pages.get(id) else return
  (first, last) = (page_of(period.first), page_of(period.last))
  for number, edit page in pages {
    if first <= number <= last { page.clear(period) }
  }
}
