fn number(text: Str) -> Fraction { Fraction.parse(text) else panic("not a number") }

test "decimals, percentages and ratios are read exactly" {
  expect "{number(each("1.5", "150%", "3/2", "0.6/0.4", "001.500"))}" == "3/2"
  expect "{number("33.33%")}" == "3333/10000"
  expect number("0.1").plus(number("0.2")) == number("0.3")
}

test "anything else is refused" {
  expect Fraction.parse(each("", ".", "%", "-1", "1e3", "1/0", "1/", "1/2/3", "1.2.3", "1/2%"))
    is none
}

test "arithmetic goes past 64 bits" {
  huge = Fraction.whole(3).divided_by(number("0.000000000000000000007"))
  expect "{huge}" == "3000000000000000000000/7"
  expect huge.ceiling() is none
}

expect "{number("1/6").minus(number("2/3"))}" == "-1/2"
expect "{number("2/3").minus(number("2/3"))}" == "0"
expect number("10/3").ceiling() == 4 and number("9/3").ceiling() == 3
