// The animated shots, whose frames are what the studio renders.

// Timecodes run out after a day, which is this many frames at the fastest rate.
pub const max_frames = 24 * 60 * 60 * 60

pub type FrameCount = Int where 0 <= it <= max_frames
pub type FrameNumber = Int where 0 <= it <= 999_999_999

// `id` is the shot's position among those that the cut list declares.
pub data Shot { id: Size, first: FrameNumber, last: FrameNumber } where first <= last

pub data Frame { shot: Shot, number: Int }

pub spec fn Frame.exists(self) -> Bool { @shot.first <= @number <= @shot.last }

// Returns the frames from `low` to `high` that the shot has.
pub fn Shot.frames_between(self, low: Int, high: Int) -> List<Frame> {
  claim every frame: Frame {
    result.has(frame) == (frame.shot == self and frame.exists() and low <= frame.number <= high)
  }

  var frames = List<Frame>()
  for number in max(low, @first)..min(high, @last) + 1 {
    invariant every frame: Frame {
      frames.has(frame) == (frame.shot == self and max(low, @first) <= frame.number < number)
    }

    frames.push(Frame { shot: self, number })
  }

  frames
}
