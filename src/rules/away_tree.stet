// One person's time away, on every date. Marking some and looking one up each take a time that
// grows with the logarithm of the number of marks, however those overlap.
import bitset { BitSet }
import random
import time { DayNumber }
import ./span { Span }

// What some `away`s and `back`s do to a date's minutes. One that's in both sets is away, and one
// that's in neither is left as it was.
data Marks { away: BitSet, back: BitSet }

// A search tree of day numbers. A node's marks apply to all of its dates, and are later than any
// below it, so a long period is marked without visiting the dates inside it.
pub type AwayTree { marks: Frozen<Marks>?, split: Frozen<Split>? }

// The late half begins with the day `at`. Splits with higher ranks are kept nearer the top, and a
// rank is a hash of the day, which keeps the tree shallow. That makes it a treap.
data Split { at: Int, rank: u64, early: AwayTree, late: AwayTree }

pub spec fn AwayTree.is_away(self, day: Int, minute: Int) -> Bool {
  if @marks is some(marks) and (marks.away.has(minute) or marks.back.has(minute)) {
    return marks.away.has(minute)
  }

  split = @split else return false
  if day < split.at { split.early.is_away(day, minute) } else { split.late.is_away(day, minute) }
}

pub fn AwayTree.new() -> AwayTree {
  claim every day: Int, minute: Int { not result.is_away(day, minute) }

  AwayTree { marks: none, split: none }
}

// Returns the minutes of the span that are away on that day.
pub fn AwayTree.away_during(self, day: Int, span: Span) -> BitSet {
  claim every minute: Int {
    result.has(minute) == (span.covers(minute) and @is_away(day, minute))
  }

  var away = BitSet.new(), open = span.minute_set(), node: read AwayTree = self
  loop {
    invariant every minute: Int {
      (away.has(minute) or (open.has(minute) and node.is_away(day, minute)))
        == (span.covers(minute) and @is_away(day, minute))
    }

    if node.marks is some(marks) {
      if open.has_any(marks.away) {
        var found = copy open
        found.retain_all(marks.away)
        away.add_all(found)
      }

      open.remove_all(marks.back)
    }

    split = node.split else return away
    node = if day < split.at { split.early } else { split.late }
  }
}

// Returns the tree with these hours away, or not, on each day from `first` through `last`.
pub fn AwayTree.marked(
  self,
  first: DayNumber,
  last: DayNumber,
  hours: Span,
  is_away: Bool,
) -> AwayTree {
  claim every day: Int, minute: Int {
    result.is_away(day, minute)
      == if first <= day <= last and hours.covers(minute) { is_away } else { @is_away(day, minute) }
  }

  marks = if is_away {
    Marks { away: hours.minute_set(), back: BitSet.new() }
  } else {
    Marks { away: BitSet.new(), back: hours.minute_set() }
  }

  // A cut falls before its day, so the second is on the day after the last.
  day_after = last + 1
  (before, rest) = @cut(first)
  (during, after) = rest.cut(day_after)
  joined(before, first, joined(during.overlaid_with(Frozen.of(marks)), day_after, after))
}

// Returns the tree with these marks made on all of its dates, on top of those that it has.
fn AwayTree.overlaid_with(self, later: Frozen<Marks>) -> AwayTree {
  claim every day: Int, minute: Int {
    result.is_away(day, minute)
      == (later.away.has(minute) or (@is_away(day, minute) and not later.back.has(minute)))
  }

  earlier = @marks else return AwayTree { marks: later, split: @split }
  var away = earlier.away
  away.remove_all(later.back)
  away.add_all(later.away)

  // A leaf has nothing below it to clear.
  var back = BitSet.new()
  if @split is not none {
    back.add_all(earlier.back)
    back.add_all(later.back)
  }

  AwayTree { marks: Frozen.of(Marks { away, back }), split: @split }
}

// Returns the top split, with this node's marks moved down to its halves, so that the halves
// can be taken apart. Returns none for a leaf.
fn AwayTree.pushed_down(self) -> Split? {
  claim if result is some(split) {
    every day: Int, minute: Int { tree_of(split).is_away(day, minute) == @is_away(day, minute) }
  }

  split = try @split
  marks = @marks else return split.value
  Split {
    ..split.value,
    early: split.early.overlaid_with(marks),
    late: split.late.overlaid_with(marks),
  }
}

fn tree_of(take split: Split) -> AwayTree { AwayTree { marks: none, split: Frozen.of(split) } }

// Returns a tree for the days before `at`, and one for the rest.
fn AwayTree.cut(self, at: Int) -> (AwayTree, AwayTree) {
  claim every day: Int, minute: Int {
    (if day < at { result.0 } else { result.1 }).is_away(day, minute) == @is_away(day, minute)
  }

  split = @pushed_down() else return (self, self)
  if at < split.at {
    (before, rest) = split.early.cut(at)
    (before, tree_of(Split { ..split, early: rest }))
  } else if at > split.at {
    (before, rest) = split.late.cut(at)
    (tree_of(Split { ..split, late: before }), rest)
  } else {
    (split.early, split.late)
  }
}

fn AwayTree.rank(self) -> u64 { @split?.rank else 0 }

fn rank_of(at: Int) -> u64 {
  var rng = random.new(at)
  rng.next()
}

// Returns a tree that's like the early one before `at`, and like the late one from then on.
fn joined(early: AwayTree, at: Int, late: AwayTree) -> AwayTree {
  claim every day: Int, minute: Int {
    result.is_away(day, minute) == (if day < at { early } else { late }).is_away(day, minute)
  }

  rank = rank_of(at)
  if early.rank() > max(rank, late.rank()) and early.pushed_down() is some(top) and top.at < at {
    tree_of(Split { ..top, late: joined(top.late, at, late) })
  } else if late.rank() > rank and late.pushed_down() is some(top) and top.at > at {
    tree_of(Split { ..top, early: joined(early, at, top.early) })
  } else {
    tree_of(Split { at, rank, early, late })
  }
}
