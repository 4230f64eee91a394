fn frame(id: Size, number: Int) -> Frame {
  Frame { shot: Shot { id, first: 0, last: 255 }, number }
}

fn written(frames: [Frame]) -> Text { of(Set.of(frames)).map(range => "{range}").join(",") }
fn in_one_shot(numbers: [Int]) -> Text { written(numbers.map(number => frame(0, number))) }

expect in_one_shot([]) == ""
expect in_one_shot([9, 3, 1, 2]) == "1-3,9"
expect in_one_shot([1, 5]) == "1,5"
expect in_one_shot([1, 2, 4, 6, 8, 10, 11]) == "1-2,4-8x2,10-11"

test "a range stays in one shot" {
  expect written([frame(2, 1), frame(1, 3), frame(0, 1), frame(0, 2)]) == "1-2,3,1"
}

test "the text reads back as each frame once, in order" (is_wanted: [Bool; 16]) {
  numbers = List.filled_by(16, number => number).filter(number => is_wanted[number])
  var read_back = List<Int>()
  for range in in_one_shot(numbers).split(',') {
    parts = range.replace("x", "-").split('-').filter_map(part => part.to_int())
    first = parts.first() else continue
    for number in first..=(parts.get(1) else first) by (parts.get(2) else 1) {
      read_back.push(number)
    }
  }

  expect read_back == numbers
}
