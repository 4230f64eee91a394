fn frames(playhead: Playhead) -> List<Int> { List.filled_by(5, tick => playhead.frame_at(tick)) }

fn ratio(top: Int, bottom: Int) -> Fraction {
  Fraction.whole(top).divided_by(Fraction.whole(bottom))
}

test "a playhead shows the frame that it's moving into" {
  double = Playhead.new().scaled(ratio(2, 1))
  expect frames(double) == [0, 2, 4, 6, 8]
  expect frames(double.mirrored(ratio(10, 1))) == [9, 7, 5, 3, 1]
  expect frames(Playhead.parked(ratio(3, 1)).mirrored(ratio(10, 1))) == [6, 6, 6, 6, 6]
}

test "speeds are combined before anything is rounded" {
  expect frames(Playhead.new().scaled(ratio(1, 3)).scaled(ratio(3, 1))) == [0, 1, 2, 3, 4]
  expect Playhead.new().scaled(ratio(14, 10)).frame_at(45) == 63  // In floating point, it's 62.
}

test "ticks are split where the playhead crosses a boundary" {
  ticks = Ticks { start: 0, end: 10 }
  expect Playhead.new().split(ticks, ratio(7, 2))
    == (Ticks { start: 0, end: 4 }, Ticks { start: 4, end: 10 })
  expect Playhead.new().mirrored(ratio(10, 1)).split(ticks, ratio(3, 1))
    == (Ticks { start: 7, end: 10 }, Ticks { start: 0, end: 7 })
  expect Playhead.parked(ratio(3, 1)).split(ticks, ratio(3, 1)).1 == ticks
}
