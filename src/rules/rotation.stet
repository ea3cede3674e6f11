// Who interprets a proceeding, and when they swap.
pub module

import bytes { Bytes }
import ./span { Minute, Span }

// Turns aren't saved, but are worked out again from a saved Rotation. So a change to these numbers
// or to `turns` would alter rotations that have been handed out.
const longest_solo_minutes = 120
const turn_minutes = 30

// An interpreter's position on the roster.
pub type InterpreterId = distinct Int

pub type Team = solo(InterpreterId) | pair(first: InterpreterId, second: InterpreterId)

pub Team is Bytes

// Returns the members in the order of their first turns.
pub fn Team.members(self) -> List<InterpreterId> {
  match self {
    :solo(only) => [only]
    :pair(first, second) => [first, second]
  }
}

pub fn Team.has(self, interpreter: InterpreterId) -> Bool {
  claim result == @members().has(interpreter)

  match self {
    :solo(only) => only == interpreter
    :pair(first, second) => first == interpreter or second == interpreter
  }
}

pub fn team_size(span: Span) -> Int {
  if span.minutes() > longest_solo_minutes { 2 } else { 1 }
}

pub type Rotation { pub readonly span: Span, pub readonly team: Team }
  // Over two hours takes two different interpreters, and anything shorter takes one.
  claim match @team {
    :solo(_) => @span.end - @span.start <= 120
    :pair(first, second) => @span.end - @span.start > 120 and first != second
  }

pub Rotation is Bytes, Equal

// Returns none unless `members` are as many different interpreters as the span needs.
pub fn Rotation.of(span: Span, members: [InterpreterId]) -> Rotation? {
  claim (result is not none)
    == if span.end - span.start > 120 {
      members.size == 2 and members[0] != members[1]
    } else {
      members.size == 1
    }

  claim if result is some(rotation) { rotation.span == span and rotation.team.members() == members }

  if members.size != team_size(span) { return none }
  match members {
    [only] => Rotation { span, team: :solo(only) }
    [first, second] if first != second => Rotation { span, team: :pair(first, second) }
    else => none
  }
}

pub data Turn { interpreter: InterpreterId, span: Span }

// Someone who works alone has one turn, which is the whole proceeding.
pub fn Rotation.turns(self) -> List<Turn> {
  // The turns cover the proceeding, without gaps or overlaps.
  claim result.size > 0
  claim result[0].span.start == @span.start and result[result.size - 1].span.end == @span.end
  claim every at in 1..result.size { result[at].span.start == result[at - 1].span.end }

  // Only the team works.
  claim every turn in result { @team.has(turn.interpreter) }

  // In a long proceeding, nobody works for more than thirty minutes at a stretch.
  claim if @span.end - @span.start > 120 {
    (every turn in result { turn.span.end - turn.span.start <= 30 })
      and every at in 1..result.size { result[at].interpreter != result[at - 1].interpreter }
  }

  // The swaps are every thirty minutes from the start, so a later end moves none of them.
  claim if @team is :pair(first, second) {
    every at, turn in result {
      turn.span.start == @span.start + 30 * at
        and turn.interpreter == if at % 2 == 0 { first } else { second }
    }
  }

  match @team {
    :solo(only) => [Turn { interpreter: only, span: @span }]
    :pair(first, second) => List.filled_by(@span.minutes().ceil_div(turn_minutes), at => {
      start = @span.start + at * turn_minutes
      Turn {
        interpreter: if at % 2 == 0 { first } else { second },
        span: Span { start, end: min(start + turn_minutes, @span.end) },
      }
    })
  }
}

// An extension ends later, and keeps the start and everyone's place in the team.
pub fn Rotation.extends(self, earlier: Rotation) -> Bool {
  claim result
    == (@span.start == earlier.span.start
      and @span.end > earlier.span.end
      and earlier.team.members().is_prefix_of(@team.members()))

  keeps_team = match earlier.team {
    :solo(only) => @team.members()[0] == only
    :pair(_, _) => @team == earlier.team
  }

  keeps_team and @span.start == earlier.span.start and @span.end > earlier.span.end
}

// Extending a team's proceeding doesn't move a turn that was handed out, or give it to someone
// else.
pub proof fn extending_keeps_turns(earlier: Rotation, later: Rotation) {
  require earlier.team is :pair(_, _), later.extends(earlier)
  claim earlier.turns().size <= later.turns().size
  claim every at, turn in earlier.turns() {
    later.turns()[at].interpreter == turn.interpreter
      and later.turns()[at].span.start == turn.span.start
  }
}

// The substitute has the leaver's place, and all else is as it was.
pub spec fn Rotation.is_handed_over(
  self,
  earlier: Rotation,
  leaver: InterpreterId,
  substitute: InterpreterId,
) -> Bool {
  (was, now) = (earlier.team.members(), @team.members())
  @span == earlier.span and now.size == was.size and every at, member in was {
    now[at] == if member == leaver { substitute } else { member }
  }
}

pub fn Rotation.handed_over(self, leaver: InterpreterId, substitute: InterpreterId) -> Rotation {
  proved require @team.has(leaver) and not @team.has(substitute)
  claim result.is_handed_over(self, leaver, substitute)

  team: Team = match @team {
    :solo(_) => :solo(substitute)
    :pair(first, second) if first == leaver => :pair(substitute, second)
    :pair(first, _) => :pair(first, substitute)
  }

  Rotation { span: @span, team }
}

// A hand-over changes only who works the leaver's turns.
pub proof fn handing_over_moves_no_turn(
  earlier: Rotation,
  later: Rotation,
  leaver: InterpreterId,
  substitute: InterpreterId,
) {
  require later.is_handed_over(earlier, leaver, substitute)
  claim later.turns().size == earlier.turns().size
  claim every at, turn in earlier.turns() {
    later.turns()[at].span == turn.span
      and later.turns()[at].interpreter
        == if turn.interpreter == leaver { substitute } else { turn.interpreter }
  }
}
