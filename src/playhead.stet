// A playhead moves through a clip at a steady speed while the final cut plays. Each retime turns
// one playhead into another exactly, and only `frame_at` rounds a position to a frame.
import big { Integer }
import ./fraction { Fraction, Ratio }

pub type Direction = forward | backward

pub fn Direction.opposite(self) -> Direction {
  claim result != self

  if self is :forward { :backward } else { :forward }
}

// A point in a clip, where frame n lasts from time n to time n + 1. A point that's exactly on a
// boundary belongs to the side that it's moving into, which is what makes reversing lose nothing.
pub spec data Instant { time: Ratio, direction: Direction }

pub spec fn Instant.start_of(frame: Int) -> Instant {
  Instant { time: Ratio.whole(frame), direction: :forward }
}

pub spec fn Instant.is_before(self, boundary: Ratio) -> Bool {
  if @direction is :forward { @time.is_below(boundary) } else { not boundary.is_below(@time) }
}

pub spec fn Instant.is_in_frame(self, frame: Int) -> Bool {
  not @is_before(Ratio.whole(frame)) and @is_before(Ratio.whole(frame + 1))
}

pub spec fn Instant.shifted(self, offset: Ratio) -> Instant {
  Instant { time: @time.plus(offset), direction: @direction }
}

pub spec fn Instant.scaled(self, speed: Ratio) -> Instant {
  Instant { time: @time.times(speed), direction: @direction }
}

pub spec fn Instant.mirrored(self, length: Ratio) -> Instant {
  Instant { time: length.minus(@time), direction: @direction.opposite() }
}

// Where this instant was, before frame `at` was held for `extra` more frames.
pub spec fn Instant.without_hold(self, at: Int, extra: Int) -> Instant {
  if @is_before(Ratio.whole(at)) { return self }
  if @is_before(Ratio.whole(at + extra)) {
    Instant.start_of(at)
  } else {
    @shifted(Ratio.whole(-extra))
  }
}

// A *tick* is a frame of the final cut. At each, the time is (origin + tick * step) / denominator.
// That isn't kept in lowest terms, since reducing it makes a sequence of many speeds much slower.
pub type Playhead {
  origin: Integer,
  step: Integer,
  denominator: Integer,
  pub readonly direction: Direction,
}
  claim @denominator.value() > 0
  claim if @direction is :forward { @step.value() >= 0 } else { @step.value() <= 0 }

pub spec fn Playhead.at(self, tick: Int) -> Instant {
  time = Ratio { top: @origin.value() + tick * @step.value(), bottom: @denominator.value() }
  Instant { time, direction: @direction }
}

// Plays from the start, at normal speed.
pub fn Playhead.new() -> Playhead {
  claim every tick: Int { result.at(tick) == Instant.start_of(tick) }

  one = Integer.from_int(1)
  Playhead { origin: Integer.from_int(0), step: one, denominator: one, direction: :forward }
}

pub fn Playhead.parked(time: Fraction) -> Playhead {
  claim every tick: Int {
    result.at(tick) == Instant { time: time.ratio(), direction: :forward }
  }

  step = Integer.from_int(0)
  Playhead { origin: time.numerator, step, denominator: time.denominator, direction: :forward }
}

pub fn Playhead.shifted(self, offset: Fraction) -> Playhead {
  claim every tick: Int { result.at(tick) == @at(tick).shifted(offset.ratio()) }

  Playhead {
    origin: @origin.mul(offset.denominator).add(offset.numerator.mul(@denominator)),
    step: @step.mul(offset.denominator),
    denominator: @denominator.mul(offset.denominator),
    direction: @direction,
  }
}

pub fn Playhead.scaled(self, speed: Fraction) -> Playhead {
  require speed.is_positive()
  claim every tick: Int { result.at(tick) == @at(tick).scaled(speed.ratio()) }

  Playhead {
    origin: @origin.mul(speed.numerator),
    step: @step.mul(speed.numerator),
    denominator: @denominator.mul(speed.denominator),
    direction: @direction,
  }
}

pub fn Playhead.mirrored(self, length: Fraction) -> Playhead {
  claim every tick: Int { result.at(tick) == @at(tick).mirrored(length.ratio()) }

  turned = Playhead {
    origin: @origin.neg(),
    step: @step.neg(),
    denominator: @denominator,
    direction: @direction.opposite(),
  }

  turned.shifted(length)
}

pub fn Playhead.frame_at(self, tick: Int) -> Int {
  claim @at(tick).is_in_frame(result)

  time = @origin.add(@step.mul_int(tick))
  inside_frame = if @direction is :forward { time } else { time.sub_int(1) }
  frame = inside_frame.div_rounded(@denominator, :floor) else panic("a denominator isn't zero")
  frame.to_int() else panic("a playhead is only read while it's inside a shot")
}

// The ticks from `start` up to, but not including, `end`.
pub data Ticks { start: Size, end: Size } where start <= end

pub spec fn Ticks.has(self, tick: Int) -> Bool { @start <= tick < @end }

// Returns the first tick by which the playhead has reached `boundary`, or `ticks.end` if there's
// none.
fn Playhead.first_to_reach(self, boundary: Fraction, ticks: Ticks) -> Size {
  claim ticks.start <= result <= ticks.end
  claim every tick in ticks.start..ticks.end {
    @at(tick).is_before(boundary.ratio()) == ((tick < result) == (@direction is :forward))
  }

  relative = @shifted(boundary.negated())
  distance = if @direction is :forward { relative.origin.neg() } else { relative.origin }
  speed = relative.step.abs()
  if speed.mul_int(ticks.start).compare(distance) >= 0 { return ticks.start }
  if speed.mul_int(ticks.end).compare(distance) < 0 { return ticks.end }

  tick = distance.div_rounded(speed, :ceiling) else panic("a playhead that arrives is moving")
  tick.to_int() else panic("it arrives during these ticks")
}

// Returns the ticks at which the playhead is before `boundary`, and then the others.
pub fn Playhead.split(self, ticks: Ticks, boundary: Fraction) -> (Ticks, Ticks) {
  claim every tick: Int {
    result.0.has(tick) == (ticks.has(tick) and @at(tick).is_before(boundary.ratio()))
      and result.1.has(tick) == (ticks.has(tick) and not @at(tick).is_before(boundary.ratio()))
  }

  crossing = @first_to_reach(boundary, ticks)
  early = Ticks { start: ticks.start, end: crossing }
  late = Ticks { start: crossing, end: ticks.end }
  if @direction is :forward { (early, late) } else { (late, early) }
}
