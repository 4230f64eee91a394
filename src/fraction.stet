// Exact fractions of any size, since a few nested speeds such as 133.33% outgrow 64 bits.
import big { Integer }

// Every function here returns lowest terms, which keeps the sum of many lengths small.
pub data Fraction { numerator: Integer, denominator: Integer } where denominator.sign() > 0

// A rational number as claims see it, with the schoolbook rules of arithmetic.
pub spec data Ratio { top: Int, bottom: Int }

pub spec fn Ratio.whole(number: Int) -> Ratio { Ratio { top: number, bottom: 1 } }

pub spec fn Ratio.plus(self, other: Ratio) -> Ratio {
  Ratio { top: @top * other.bottom + other.top * @bottom, bottom: @bottom * other.bottom }
}

pub spec fn Ratio.negated(self) -> Ratio { Ratio { top: -@top, bottom: @bottom } }
pub spec fn Ratio.minus(self, other: Ratio) -> Ratio { @plus(other.negated()) }

pub spec fn Ratio.times(self, other: Ratio) -> Ratio {
  Ratio { top: @top * other.top, bottom: @bottom * other.bottom }
}

pub spec fn Ratio.equals(self, other: Ratio) -> Bool { @top * other.bottom == other.top * @bottom }
pub spec fn Ratio.is_below(self, other: Ratio) -> Bool { @top * other.bottom < other.top * @bottom }

pub proof fn equals_compare_alike(a: Ratio, b: Ratio, other: Ratio) {
  require a.bottom > 0, b.bottom > 0, a.equals(b)
  claim a.is_below(other) == b.is_below(other) and other.is_below(a) == other.is_below(b)
}

pub proof fn sums_are_equal(total: Ratio, a: Ratio, b: Ratio, other_a: Ratio, other_b: Ratio) {
  require total.bottom > 0, a.bottom > 0, b.bottom > 0, other_a.bottom > 0, other_b.bottom > 0
  require total.equals(a.plus(b)), a.equals(other_a), b.equals(other_b)
  claim total.equals(other_a.plus(other_b))
}

pub spec fn Fraction.ratio(self) -> Ratio {
  claim result.bottom > 0

  Ratio { top: @numerator.value(), bottom: @denominator.value() }
}

pub fn Fraction.whole(number: Int) -> Fraction {
  claim result.ratio() == Ratio.whole(number)

  Fraction { numerator: Integer.from_int(number), denominator: Integer.from_int(1) }
}

fn exact_quotient(dividend: Integer, factor: Integer) -> Integer {
  claim result.value() * factor.value() == dividend.value()

  division = dividend.div_rem_floor(factor) else panic("a common factor isn't zero")
  if not division.remainder.is_zero() { panic("a common factor leaves no remainder") }
  division.quotient
}

fn lowest_terms(numerator: Integer, denominator: Integer) -> Fraction {
  require denominator.sign() > 0
  claim result.ratio().equals(Ratio { top: numerator.value(), bottom: denominator.value() })

  factor = numerator.magnitude.gcd(denominator.magnitude).to_integer()
  Fraction {
    numerator: exact_quotient(numerator, factor),
    denominator: exact_quotient(denominator, factor),
  }
}

pub fn Fraction.is_positive(self) -> Bool {
  claim result == (@ratio().top > 0)

  @numerator.sign() > 0
}

pub fn Fraction.is_below(self, other: Fraction) -> Bool {
  claim result == @ratio().is_below(other.ratio())

  @numerator.mul(other.denominator).compare(other.numerator.mul(@denominator)) < 0
}

pub fn Fraction.negated(self) -> Fraction {
  claim result.ratio() == @ratio().negated()

  Fraction { numerator: @numerator.neg(), denominator: @denominator }
}

pub fn Fraction.plus(self, other: Fraction) -> Fraction {
  claim result.ratio().equals(@ratio().plus(other.ratio()))

  numerator = @numerator.mul(other.denominator).add(other.numerator.mul(@denominator))
  lowest_terms(numerator, @denominator.mul(other.denominator))
}

pub fn Fraction.minus(self, other: Fraction) -> Fraction {
  claim result.ratio().equals(@ratio().minus(other.ratio()))

  @plus(other.negated())
}

pub fn Fraction.divided_by(self, divisor: Fraction) -> Fraction {
  require divisor.is_positive()
  claim result.ratio().times(divisor.ratio()).equals(@ratio())

  lowest_terms(@numerator.mul(divisor.denominator), @denominator.mul(divisor.numerator))
}

// Returns none if the result doesn't fit in an Int.
pub fn Fraction.ceiling(self) -> Int? {
  claim if result is some(whole) {
    Ratio.whole(whole - 1).is_below(@ratio()) and not Ratio.whole(whole).is_below(@ratio())
  }

  rounded = @numerator.div_rounded(@denominator, :ceiling) else panic("a denominator isn't zero")
  rounded.to_int()
}

fn parse_decimal(text: Str) -> Fraction? {
  (whole, after_point) = text.cut('.')
  places = after_point else ""
  digits = try big.Nat.parse_decimal(whole + places)
  lowest_terms(digits.to_integer(), Integer.from_int(10).pow(places.size))
}

// Reads a number with no sign, written as in 1.5, 150% or 3/2.
pub fn Fraction.parse(text: Str) -> Fraction? {
  if text.strip_suffix("%") is some(percent) {
    return (try parse_decimal(percent)).divided_by(Fraction.whole(100))
  }

  (above, some(below)) = text.cut('/') else return parse_decimal(text)
  divisor = try parse_decimal(below)
  if not divisor.is_positive() { return none }
  (try parse_decimal(above)).divided_by(divisor)
}

pub Fraction is Shown {
  fn text(self) -> Text {
    if @denominator.to_int() == 1 { "{@numerator}" } else { "{@numerator}/{@denominator}" }
  }
}
