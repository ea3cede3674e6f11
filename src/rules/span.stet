// Stretches of time within one day.
pub module

import bitset { BitSet }
import bytes { Bytes }

// Minutes since midnight. The last value is 24:00, the end of the day.
pub type Minute = Int where 0 <= it <= 24 * 60

// A span includes its start and leaves out its end.
pub data Span { start: Minute, end: Minute } where start < end

pub Span is Bytes

pub fn Span.minutes(self) -> Minute { @end - @start }

pub spec fn Span.covers(self, minute: Int) -> Bool { @start <= minute < @end }

pub fn Span.minute_set(self) -> BitSet {
  claim every minute: Int { result.has(minute) == @covers(minute) }

  var set = BitSet.new()
  _ = set.add_range(@start, @end)
  set
}

pub fn Span.overlaps(self, other: Span) -> Bool {
  claim result == any minute: Int { @covers(minute) and other.covers(minute) }

  spec later_start = max(@start, other.start)
  prove if @start < other.end and other.start < @end {
    @covers(later_start) and other.covers(later_start)
  }

  @start < other.end and other.start < @end
}

test "spans that only touch don't overlap" {
  morning = Span { start: 540, end: 720 }
  expect not morning.overlaps(Span { start: 720, end: 780 })
  expect not morning.overlaps(Span { start: 480, end: 540 })
  expect morning.overlaps(Span { start: 719, end: 780 })
  expect morning.overlaps(Span { start: 600, end: 601 })
}
