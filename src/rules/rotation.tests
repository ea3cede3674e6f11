import ./examples { ana, ben }

fn turns_of(start: Minute, end: Minute, members: [InterpreterId]) -> List<(Int, Int, Int)>? {
  rotation = try Rotation.of(Span { start, end }, members)
  rotation.turns().map(turn => (Int(turn.interpreter), turn.span.start, turn.span.end))
}

test "exactly two hours is one interpreter's work" {
  expect turns_of(540, 660, [ana]) == [(0, 540, 660)]
  expect turns_of(540, 660, [ana, ben]) is none
  expect turns_of(540, 660, []) is none
}

test "a minute more takes two different interpreters" {
  expect turns_of(540, 661, [ben, ana])
    == [(1, 540, 570), (0, 570, 600), (1, 600, 630), (0, 630, 660), (1, 660, 661)]
  expect turns_of(540, 661, [ana]) is none
  expect turns_of(540, 661, [ana, ana]) is none
}

test "a whole day has 48 turns" {
  turns = turns_of(0, 1440, [ana, ben]) else panic("the team fits")
  expect turns.size == 48 and turns[47] == (1, 1410, 1440)
}
