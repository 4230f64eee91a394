import ./strays { TooManyStrays }

const chase = Shot { id: 0, first: 10, last: 29 }
const fall = Shot { id: 1, first: 10, last: 29 }

type Number = Int where 0 <= it < 40
type Gap = Int where 1 <= it <= 4
data Drawn { kind: Kind, is_chase: Bool, one_end: Number, other_end: Number, step: Gap }

test "the rendered frames are those that spans count in and out in turn, and the rest are lacking" (
  lines: List<Drawn>,
  asked: List<(Bool, Number)>,
) {
  var rendered = RenderedList(), counted = Set<Frame>()
  for line in lines {
    shot = if line.is_chase { chase } else { fall }
    (first, last) = (min(line.one_end, line.other_end), max(line.one_end, line.other_end))
    rendered.add("name", shot, Span { first, last, step: line.step }, line.kind)
    for number in first..=last by line.step {
      if number < 10 or number > 29 { continue }
      match line.kind {
        :render => counted.add(Frame { shot, number })
        :retake => counted.swap_remove(Frame { shot, number })
      }
    }
  }

  wanted = Set.of(asked.map(((is_chase, number)) => Frame {
    shot: if is_chase { chase } else { fall },
    number,
  }))

  expect rendered.frames() == counted
  expect rendered.lacking(wanted) == wanted.difference(counted)
}

test "a billion frames aren't counted out" {
  shot = Shot { id: 0, first: 0, last: 999_999_999 }
  var rendered = RenderedList()
  rendered.add("long", shot, Span { first: 0, last: 999_999_999, step: 2 })
  expect rendered.lacking(Set.of(shot.frames_between(6, 9))).map(frame => frame.number) == [7, 9]
}

test "a retake of a billion frames isn't counted out" {
  shot = Shot { id: 0, first: 0, last: 999_999_999 }
  var rendered = RenderedList()
  rendered.add("long", shot, Span { first: 6, last: 9 })
  rendered.add("long", shot, Span { first: 0, last: 999_999_999, step: 2 }, :retake)
  expect rendered.frames() == Set.of([Frame { shot, number: 7 }, Frame { shot, number: 9 }])

  rendered.add("long", shot, Span { first: 8, last: 999_999_999 })
  expect rendered.lacking(Set.of(shot.frames_between(6, 11))).map(frame => frame.number) == [6]
}

test "of the lines that name just the same frames, the last one counts" {
  kinds: List<Kind> = List.filled_by(3, _ => each(Kind.all))
  var rendered = RenderedList()
  rendered.add("chase", chase, Span { first: 10, last: 10 })
  rendered.add("chase", chase, Span { first: 10, last: 10 }, :retake)
  for kind in kinds {
    rendered.add("chase", chase, Span { first: 11, last: 13 }, kind)
  }

  expect rendered.frames().size == if kinds[2] == :render { 3 } else { 0 }
}

test "the limit on strays counts repeats, and both sides of a shot, but not its own frames" {
  var rendered = RenderedList()
  rendered.add("chase", chase, Span { first: 0, last: 5_184_009 })
  for _ in 0..2 {
    rendered.add("other", none, Span { first: 1, last: 10, step: 2 })
  }

  rendered.add("chase", chase, Span { first: 10, last: 30, step: 3 })
  expect rendered.add("chase", chase, Span { first: 9, last: 9 }) fails TooManyStrays {}
}
