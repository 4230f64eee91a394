// A clip is a shot under any number of trims, retimes and joins. Its length stays an exact
// fraction, and so does every position in it.
part proofs/clip, proofs/held, proofs/sequence

import ./fraction { Fraction, Ratio }
import ./playhead { Instant }
import ./shot { Frame, Shot }

// The parts of a hold are joined too, but a viewer sees no cut between them.
pub type Join = cut | seamless

pub type Content =
  | footage(Shot)
  | trimmed(source: Frozen<Clip>, start: Fraction)
  | sped(source: Frozen<Clip>, speed: Fraction)
  | reversed(source: Frozen<Clip>)
  | still(source: Frozen<Clip>, at: Fraction)
  | joined(first: Frozen<Clip>, second: Frozen<Clip>, join: Join)

pub type Clip { pub readonly length: Fraction, pub readonly content: Content }
  claim @length.ratio().top > 0
  claim @content.can_last(@length.ratio())

// Lengths are exact, and nothing reaches outside the clip that it's made from.
pub spec fn Content.can_last(self, length: Ratio) -> Bool {
  match self {
    :footage(shot) => length == Ratio.whole(shot.last - shot.first + 1)
    :trimmed(source, start) =>
      start.ratio().top >= 0 and not source.length.ratio().is_below(start.ratio().plus(length))
    :sped(source, speed) =>
      speed.ratio().top > 0 and length.times(speed.ratio()).equals(source.length.ratio())
    :reversed(source) => length == source.length.ratio()
    :still(source, at) => at.ratio().top >= 0 and at.ratio().is_below(source.length.ratio())
    :joined(first, second, _) => length.equals(first.length.ratio().plus(second.length.ratio()))
  }
}

pub type Side = first | second

// `route` is the side that the instant is on of each cut above it, outermost first. So it says
// which clip line is playing, at every depth.
pub spec data Origin { shot: Shot, instant: Instant, route: List<Side> }

pub spec fn Origin.under(self, outer: [Side]) -> Origin { Origin { ..self, route: outer + @route } }

pub spec fn Origin.is_like(self, other: Origin) -> Bool {
  @shot == other.shot and @route == other.route and are_alike(@instant, other.instant)
}

pub spec fn Join.route_to(self, side: Side) -> [Side] {
  if self is :cut { [side] } else { [] }
}

// Follows one instant down to its shot, with no rounding. What each retime means is claimed below,
// on the function that makes it.
pub spec fn Clip.origin_of(self, instant: Instant) -> Origin {
  match @content {
    :footage(shot) => Origin { shot, instant, route: [] }
    :trimmed(source, start) => source.origin_of(instant.shifted(start.ratio()))
    :sped(source, speed) => source.origin_of(instant.scaled(speed.ratio()))
    :reversed(source) => source.origin_of(instant.mirrored(source.length.ratio()))
    :still(source, at) => source.origin_of(Instant { time: at.ratio(), direction: :forward })
    :joined(first, second, join) => if instant.is_before(first.length.ratio()) {
      first.origin_of(instant).under(join.route_to(:first))
    } else {
      in_second = instant.shifted(first.length.ratio().negated())
      second.origin_of(in_second).under(join.route_to(:second))
    }
  }
}

// Whether the clip samples `frame` when it has played for `tick` frames of the final cut.
pub spec fn Clip.shows(self, tick: Int, frame: Frame) -> Bool {
  origin = @origin_of(Instant.start_of(tick))
  frame.shot == origin.shot and origin.instant.is_in_frame(frame.number - origin.shot.first)
}

// Whether two instants are the same, however their times are written.
pub spec fn are_alike(a: Instant, b: Instant) -> Bool {
  a.time.bottom > 0 and b.time.bottom > 0 and a.time.equals(b.time) and a.direction == b.direction
}

pub spec fn is_from_start(instant: Instant) -> Bool {
  instant.time.bottom > 0 and not instant.is_before(Ratio.whole(0))
}

pub spec fn is_inside(instant: Instant, length: Ratio) -> Bool {
  is_from_start(instant) and instant.is_before(length)
}

// Whether this clip, at `instant`, is at just the same point as `source` is at `in_source`.
pub spec fn Clip.plays(self, instant: Instant, source: Clip, in_source: Instant) -> Bool {
  @origin_of(instant).is_like(source.origin_of(in_source))
}

pub spec fn Clip.is_all_of(self, shot: Shot) -> Bool {
  @length.ratio() == Ratio.whole(shot.last - shot.first + 1)
    and every instant: Instant { @origin_of(instant) == Origin { shot, instant, route: [] } }
}

pub fn Clip.of_shot(shot: Shot) -> Clip {
  claim result.is_all_of(shot)

  Clip { length: Fraction.whole(shot.last - shot.first + 1), content: :footage(shot) }
}

pub spec fn Clip.is_trim_of(self, source: Clip, start: Ratio, end: Ratio) -> Bool {
  @length.ratio().equals(end.minus(start)) and every instant: Instant {
    @origin_of(instant) == source.origin_of(instant.shifted(start))
  }
}

pub fn Clip.trimmed(take self, start: Fraction, end: Fraction) -> Clip {
  proved require start.ratio().top >= 0, start.ratio().is_below(end.ratio())
  proved require not @length.ratio().is_below(end.ratio())
  claim result.is_trim_of(old self, start.ratio(), end.ratio())

  length = end.minus(start)
  prove start.ratio().plus(length.ratio()).equals(end.ratio())
  proof fraction.equals_compare_alike(
    start.ratio().plus(length.ratio()),
    end.ratio(),
    @length.ratio(),
  )
  Clip { length, content: :trimmed(Frozen.of(self), start) }
}

pub spec fn Clip.is_speed_change_of(self, source: Clip, speed: Ratio) -> Bool {
  @length.ratio().times(speed).equals(source.length.ratio()) and every instant: Instant {
    @origin_of(instant) == source.origin_of(instant.scaled(speed))
  }
}

pub fn Clip.at_speed(take self, speed: Fraction) -> Clip {
  require speed.is_positive()
  claim result.is_speed_change_of(old self, speed.ratio())

  Clip { length: @length.divided_by(speed), content: :sped(Frozen.of(self), speed) }
}

pub spec fn Clip.is_reverse_of(self, source: Clip) -> Bool {
  @length == source.length and every instant: Instant {
    @origin_of(instant) == source.origin_of(instant.mirrored(@length.ratio()))
  }
}

pub fn Clip.reversed(take self) -> Clip {
  claim result.is_reverse_of(old self)

  Clip { length: @length, content: :reversed(Frozen.of(self)) }
}

fn Clip.followed_by(self, next: Clip, join: Join) -> Clip {
  claim result.is_join_of(self, next, join)

  Clip {
    length: @length.plus(next.length),
    content: :joined(Frozen.of(self), Frozen.of(next), join),
  }
}

pub spec fn Clip.is_hold_of(self, source: Clip, at: Int, extra: Int) -> Bool {
  @length.ratio().equals(source.length.ratio().plus(Ratio.whole(extra)))
    and every instant: Instant {
      if is_from_start(instant) { @plays(instant, source, instant.without_hold(at, extra)) }
    }
}

// Freezes the picture at frame `at` for `extra` frames, and then carries on from there.
pub fn Clip.held(self, at: Size, extra: Size) -> Clip {
  proved require Ratio.whole(at).is_below(@length.ratio()), extra > 0
  claim result.is_hold_of(self, at, extra)

  pause = Fraction.whole(at)
  still = Clip { length: Fraction.whole(extra), content: :still(Frozen.of(self), pause) }
  rest = @trimmed(pause, @length)
  from_pause = still.followed_by(rest, :seamless)
  proof pause_then_rest(self, at, extra, still, rest, from_pause)
  if at == 0 { return from_pause }

  opening = @trimmed(Fraction.whole(0), pause)
  held = opening.followed_by(from_pause, :seamless)
  proof opening_then_pause(self, at, extra, opening, from_pause, held)
  held
}

pub spec fn total_length(clips: [Clip]) -> Ratio {
  claim result.bottom > 0 and result.top >= 0

  last = clips.last() else return Ratio.whole(0)
  total_length(clips[..clips.size - 1]).plus(last.length.ratio())
}

// The route to one of `count` clips that are joined in halves.
pub spec fn route_to(index: Int, count: Int) -> [Side] {
  decreases count

  if count <= 1 { return [] }
  middle = count / 2
  if index < middle {
    [Side.first] + route_to(index, middle)
  } else {
    [Side.second] + route_to(index - middle, count - middle)
  }
}

// Whether this clip is just where `clips[index]` is at `instant`, after the clips before that one.
pub spec fn Clip.plays_in_turn(self, clips: [Clip], index: Int, instant: Instant) -> Bool {
  require 0 <= index < clips.size

  in_clip = clips[index].origin_of(instant).under(route_to(index, clips.size))
  @origin_of(instant.shifted(total_length(clips[..index]))).is_like(in_clip)
}

// Whether each of the clips plays in full, from just when those before it have ended.
pub spec fn Clip.is_sequence_of(self, clips: [Clip]) -> Bool {
  @length.ratio().equals(total_length(clips)) and every index in 0..clips.size {
    every instant: Instant {
      if is_inside(instant, clips[index].length.ratio()) { @plays_in_turn(clips, index, instant) }
    }
  }
}

// Plays the clips one after another. They're joined in halves, so a long sequence stays shallow.
pub fn Clip.sequence(clips: [Clip]) -> Clip {
  require not clips.is_empty()
  claim result.is_sequence_of(clips)

  if clips is [only] {
    proof one_clip_is_a_sequence(clips)
    return only
  }

  middle = clips.size / 2
  (first, second) = (Clip.sequence(clips[..middle]), Clip.sequence(clips[middle..]))
  joined = first.followed_by(second, :cut)
  proof halves_make_a_sequence(clips, middle, first, second, joined)
  joined
}

// Each of a sequence's clips has routes of its own, so there's a cut wherever two of them meet,
// even if they play the same shot. The cuts inside a clip are kept, and none is added.
pub proof fn each_clip_has_its_own_routes(count: Int, a: Int, in_a: [Side], b: Int, in_b: [Side]) {
  require 0 <= a < count, 0 <= b < count
  decreases count
  claim (route_to(a, count) + in_a == route_to(b, count) + in_b) == (a == b and in_a == in_b)

  middle = count / 2
  if count > 1 {
    if a < middle and b < middle {
      each_clip_has_its_own_routes(middle, a, in_a, b, in_b)
    } else if a >= middle and b >= middle {
      each_clip_has_its_own_routes(count - middle, a - middle, in_a, b - middle, in_b)
    }
  }
}

// The claims above share their arithmetic with `origin_of`. These say what a viewer sees, in whole
// frames, so that a slip in that arithmetic can't hide.

pub proof fn a_shot_plays_each_frame_in_turn(shot: Shot, tick: Size, frame: Frame) {
  require frame.shot == shot
  claim Clip.of_shot(shot).shows(tick, frame) == (frame.number == shot.first + tick)
}

pub proof fn a_reversed_shot_plays_from_its_last_frame(shot: Shot, tick: Size, frame: Frame) {
  require frame.shot == shot
  claim Clip.of_shot(shot).reversed().shows(tick, frame) == (frame.number == shot.last - tick)
}

pub proof fn a_speed_steps_through_a_shot(shot: Shot, speed: Fraction, tick: Size, frame: Frame) {
  require frame.shot == shot, speed.is_positive(), Clip.of_shot(shot).at_speed(speed) returns _
  claim Clip.of_shot(shot).at_speed(speed).shows(tick, frame)
    == (frame.number == shot.first + tick * speed.ratio().top / speed.ratio().bottom)

  forward_rounds_down(Instant.start_of(tick).scaled(speed.ratio()), frame.number - shot.first)
}

pub proof fn a_trim_opens_on_its_in_point(
  clip: Clip,
  start: Size,
  end: Fraction,
  tick: Size,
  frame: Frame,
) {
  require Ratio.whole(start).is_below(end.ratio()), not clip.length.ratio().is_below(end.ratio())
  require clip.trimmed(Fraction.whole(start), end) returns _
  claim clip.trimmed(Fraction.whole(start), end).shows(tick, frame)
    == clip.shows(start + tick, frame)
}

pub proof fn a_hold_repeats_its_own_frame(
  clip: Clip,
  at: Size,
  extra: Size,
  tick: Size,
  frame: Frame,
) {
  require Ratio.whole(at).is_below(clip.length.ratio()), extra > 0, clip.held(at, extra) returns _

  spec before_hold = if tick < at { tick } else { max(at, tick - extra) }
  claim clip.held(at, extra).shows(tick, frame) == clip.shows(before_hold, frame)

  prove Instant.start_of(tick).without_hold(at, extra) == Instant.start_of(before_hold)
  shows_what_it_plays(clip.held(at, extra), tick, clip, before_hold, frame)
}
