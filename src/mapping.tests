import ./fraction { Fraction }

fn footage(first: Int, last: Int) -> Clip { Clip.of_shot(Shot { id: 0, first, last }) }
fn exactly(text: Str) -> Fraction { Fraction.parse(text) else panic("not a number") }
fn numbers(clip: Clip) -> List<Int> { frames(clip).map(frame => frame.number) }

test "each retime by itself" {
  clip = footage(1, 5)
  expect numbers(clip) == [1, 2, 3, 4, 5]
  expect numbers(clip.trimmed(exactly("1"), exactly("3"))) == [2, 3]
  expect numbers(clip.at_speed(exactly("2"))) == [1, 3, 5]
  expect numbers(clip.at_speed(exactly("2/3"))) == [1, 1, 2, 3, 3, 4, 5, 5]
  expect numbers(clip.at_speed(exactly("1000"))) == [1]
  expect numbers(clip.reversed()) == [5, 4, 3, 2, 1]
  expect numbers(clip.held(0, 2)) == [1, 1, 1, 2, 3, 4, 5]
  expect numbers(clip.held(4, 1)) == [1, 2, 3, 4, 5, 5]
}

test "speeds that cancel out lose no frame" {
  speed = each("2", "3", "1.001", "123456789012345678901234567890")
  clip = footage(1, 5).at_speed(exactly(speed)).at_speed(exactly("1/{speed}"))
  expect numbers(clip) == [1, 2, 3, 4, 5]
}

test "a hold keeps its frame on either side of a reverse" {
  expect numbers(footage(1, 4).held(1, 2).reversed()) == [4, 3, 2, 2, 2, 1]
  expect numbers(footage(1, 4).reversed().held(1, 2)) == [4, 3, 3, 3, 2, 1]
}

test "a join inside a sequence can fall between two frames" {
  fast = [footage(1, 3), footage(11, 13)].map(clip => clip.at_speed(exactly("2")))
  expect numbers(Clip.sequence(fast)) == [1, 3, 12]
  expect numbers(Clip.sequence(fast).at_speed(exactly("1/2"))) == [1, 2, 3, 11, 12, 13]
}

test "only the parts that are sampled are visited" {
  set_time_limit(120s)  // It's only slow under --coverage.
  var clip = footage(1, 3)
  for _ in 0..100 { clip = Clip.sequence([clip, clip]) }
  expect numbers(clip.reversed().trimmed(exactly("0"), exactly("4"))) == [3, 2, 1, 3]
  expect frame_count(clip) is none
}

test "reversing twice restores a clip whose length isn't whole" {
  clip = footage(1, 10).at_speed(exactly("3"))
  expect numbers(clip.reversed()) == [10, 7, 4, 1]
  expect numbers(clip.reversed().reversed()) == [1, 4, 7, 10]
}
