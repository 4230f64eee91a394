// Frame numbers as a rendered list gives them. One span can hold a billion, so they're cut and
// joined without being counted out.
import ./shot { FrameNumber }

pub type Step = Size where it >= 1

// Every `step`th number from `first`, as far as `last`, which may fall between two steps.
pub data Span { first: FrameNumber, last: FrameNumber, step: Step = 1 } where first <= last

pub fn Span.has(self, number: Int) -> Bool {
  @first <= number <= @last and (number - @first) % @step == 0
}

// The claims below share `has` with the code, so this says what it means by counting steps.
pub proof fn a_span_has_each_step(span: Span, steps: Int, past: Int) {
  require 0 <= past < span.step

  spec number = span.first + steps * span.step + past
  claim if 0 <= number <= 999_999_999 {
    span.has(number) == (steps >= 0 and past == 0 and number <= span.last)
  }
}

pub fn Span.size(self) -> Size { (@last - @first) / @step + 1 }

pub fn Span.numbers(self) -> List<Int> {
  claim result.size == @size()
  claim every number: Int { result.has(number) == @has(number) }

  numbers = List.filled_by(@size(), index => @first + index * @step)
  prove every number: Int {
    if @has(number) { numbers.get((number - @first) / @step) == number }
  }

  numbers
}

// Returns the part from `low` to `high`, or none if it has no number there.
pub fn Span.between(self, low: Int, high: Int) -> Span? {
  claim every number: Int {
    (result is some(part) and part.has(number)) == (@has(number) and low <= number <= high)
  }

  first = if low <= @first { @first } else { @first + (low - @first).ceil_div(@step) * @step }
  last = min(@last, high)
  if first <= last { Span { first, last, step: @step } } else { none }
}

// Returns one span for both, if `later` starts inside this one and keeps in step with it.
pub fn Span.joined(self, later: Span) -> Span? {
  claim if result is some(both) {
    every number: Int { both.has(number) == (@has(number) or later.has(number)) }
  }

  if later.step != @step or not @has(later.first) { return none }
  Span { ..self, last: max(@last, later.last) }
}
