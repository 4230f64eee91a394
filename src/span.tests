fn span(first: Int, last: Int, step: Int = 1) -> Span { Span { first, last, step } }

expect span(1, 10, 4).numbers() == [1, 5, 9]
expect span(7, 999_999_999, Size.largest()).numbers() == [7]
expect span(0, 999_999_999).size() == 1_000_000_000

test "a part keeps in step with the whole" {
  expect span(1, 20, 4).between(2, 13)?.numbers() == [5, 9, 13]
  expect span(1, 20, 4).between(2, 4) is none
  expect span(1, 20, 4).between(18, 99) is none
}

test "spans are only joined if they overlap in step" {
  expect span(1, 10, 2).joined(span(5, 15, 2)) == span(1, 15, 2)
  expect span(1, 10, 2).joined(span(3, 5, 2)) == span(1, 10, 2)
  expect span(1, 10, 2).joined(each(span(4, 15, 2), span(5, 15, 4), span(13, 15, 2))) is none
}
