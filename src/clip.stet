// A clip is a shot under any number of trims, retimes and joins. Its length stays an exact
// fraction, and so does every position in it.
part proofs/clip

import ./fraction { Fraction, Ratio }
import ./playhead { Instant }
import ./shot { Frame, Shot }

// The parts of a hold are joined too, but a viewer sees no cut between them.
pub type Join = cut | seamless

pub type Content =
  | footage(Shot)
  | trimmed(source: Frozen<Clip>, start: Fraction)
  | sped(source: Frozen<Clip>, speed: Fraction)
  | reversed(source: Frozen<Clip>)
  | still(source: Frozen<Clip>, at: Fraction)
  | joined(first: Frozen<Clip>, second: Frozen<Clip>, join: Join)

pub type Clip { pub readonly length: Fraction, pub readonly content: Content }
  claim @length.ratio().top > 0
  claim @content.can_last(@length.ratio())

// Lengths are exact, and nothing reaches outside the clip that it's made from.
pub spec fn Content.can_last(self, length: Ratio) -> Bool {
  match self {
    :footage(shot) => length == Ratio.whole(shot.last - shot.first + 1)
    :trimmed(source, start) =>
      start.ratio().top >= 0 and not source.length.ratio().is_below(start.ratio().plus(length))
    :sped(source, speed) =>
      speed.ratio().top > 0 and length.times(speed.ratio()).equals(source.length.ratio())
    :reversed(source) => length == source.length.ratio()
    :still(source, at) => at.ratio().top >= 0 and at.ratio().is_below(source.length.ratio())
    :joined(first, second, _) => length.equals(first.length.ratio().plus(second.length.ratio()))
  }
}

pub spec data Origin { shot: Shot, instant: Instant }

// What the retimes mean: follows one instant down through all of them, with no rounding.
pub spec fn Clip.origin_of(self, instant: Instant) -> Origin {
  match @content {
    :footage(shot) => Origin { shot, instant }
    :trimmed(source, start) => source.origin_of(instant.shifted(start.ratio()))
    :sped(source, speed) => source.origin_of(instant.scaled(speed.ratio()))
    :reversed(source) => source.origin_of(instant.mirrored(source.length.ratio()))
    :still(source, at) => source.origin_of(Instant { time: at.ratio(), direction: :forward })
    :joined(first, second, _) => if instant.is_before(first.length.ratio()) {
      first.origin_of(instant)
    } else {
      second.origin_of(instant.shifted(first.length.ratio().negated()))
    }
  }
}

// Whether the clip samples `frame` when it has played for `tick` frames of the final cut.
pub spec fn Clip.shows(self, tick: Int, frame: Frame) -> Bool {
  origin = @origin_of(Instant.start_of(tick))
  frame.shot == origin.shot and origin.instant.is_in_frame(frame.number - origin.shot.first)
}

pub fn Clip.of_shot(shot: Shot) -> Clip {
  Clip { length: Fraction.whole(shot.last - shot.first + 1), content: :footage(shot) }
}

pub fn Clip.trimmed(take self, start: Fraction, end: Fraction) -> Clip {
  proved require start.ratio().top >= 0, start.ratio().is_below(end.ratio())
  proved require not @length.ratio().is_below(end.ratio())

  length = end.minus(start)
  prove start.ratio().plus(length.ratio()).equals(end.ratio())
  proof fraction.equals_compare_alike(
    start.ratio().plus(length.ratio()),
    end.ratio(),
    @length.ratio(),
  )
  Clip { length, content: :trimmed(Frozen.of(self), start) }
}

pub fn Clip.at_speed(take self, speed: Fraction) -> Clip {
  require speed.is_positive()

  Clip { length: @length.divided_by(speed), content: :sped(Frozen.of(self), speed) }
}

pub fn Clip.reversed(take self) -> Clip {
  Clip { length: @length, content: :reversed(Frozen.of(self)) }
}

fn Clip.followed_by(self, next: Clip, join: Join) -> Clip {
  Clip {
    length: @length.plus(next.length),
    content: :joined(Frozen.of(self), Frozen.of(next), join),
  }
}

// Freezes the picture at frame `at` for `extra` frames, and then carries on from there.
pub fn Clip.held(take self, at: Size, extra: Size) -> Clip {
  proved require Ratio.whole(at).is_below(@length.ratio()), extra > 0

  pause = Fraction.whole(at)
  still = Clip { length: Fraction.whole(extra), content: :still(Frozen.of(self), pause) }
  from_pause = still.followed_by(@trimmed(pause, @length), :seamless)
  if at == 0 { return from_pause }
  @trimmed(Fraction.whole(0), pause).followed_by(from_pause, :seamless)
}

// Plays the clips one after another. They're joined in halves, so a long sequence stays shallow.
pub fn Clip.sequence(clips: [Clip]) -> Clip {
  require not clips.is_empty()

  if clips is [only] { return only }
  middle = clips.size / 2
  Clip.sequence(clips[..middle]).followed_by(Clip.sequence(clips[middle..]), :cut)
}
