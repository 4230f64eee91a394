// Which frames the studio has to render.
part proofs/render_list

import ./clip { Clip }
import ./mapping
import ./playhead { Ticks }
import ./shot { Frame, FrameCount }

// Whether the clip shows `frame` in any frame of the final cut that starts before the clip ends.
pub spec fn samples(clip: Clip, frame: Frame) -> Bool {
  any tick: Int { mapping.fills(clip, tick) and clip.shows(tick, frame) }
}

pub spec fn shows_during(clip: Clip, ticks: Ticks, frame: Frame) -> Bool {
  any tick in ticks.start..ticks.end { clip.shows(tick, frame) }
}

pub spec fn is_near(frame: Frame, seen: Frame, count: Int) -> Bool {
  frame.shot == seen.shot and seen.number - count <= frame.number <= seen.number + count
}

// Whether `frame` is below or above all that's shown during `ticks`, by no more than `count`.
pub spec fn is_just_outside(clip: Clip, ticks: Ticks, frame: Frame, count: Int) -> Bool {
  is_below = every seen: Frame {
    if shows_during(clip, ticks, seen) { frame.number < seen.number }
  }

  is_above = every seen: Frame {
    if shows_during(clip, ticks, seen) { frame.number > seen.number }
  }

  (is_below or is_above) and any seen: Frame {
    shows_during(clip, ticks, seen) and is_near(frame, seen, count)
  }
}

pub spec fn is_spare(clip: Clip, frame: Frame, count: Int) -> Bool {
  frame.exists() and any ticks: Ticks {
    mapping.is_appearance(clip, ticks) and is_just_outside(clip, ticks, frame, count)
  }
}

pub spec fn is_on_screen(final_cut: [Clip], frame: Frame) -> Bool {
  any clip in final_cut { samples(clip, frame) }
}

pub spec fn is_needed(final_cut: [Clip], spare: Int, frame: Frame) -> Bool {
  is_on_screen(final_cut, frame) or any clip in final_cut { is_spare(clip, frame, spare) }
}

// Returns up to `count` frames of the shot on each side of those that are shown between two cuts.
fn frames_around(shown: [Frame], count: FrameCount) -> List<Frame> {
  require not shown.is_empty()
  proved require every seen in shown { seen.shot == shown[0].shot }
  claim every frame: Frame {
    result.has(frame) == (frame.exists() and is_around(shown, frame, count))
  }

  shot = shown[0].shot
  var lowest = shown[0].number, highest = lowest
  for index, seen in shown {
    invariant every done in shown[..index] { lowest <= done.number <= highest }
    invariant shown.has(Frame { shot, number: lowest })
      and shown.has(Frame { shot, number: highest })

    lowest = min(lowest, seen.number)
    highest = max(highest, seen.number)
  }

  shot.frames_between(lowest - count, lowest - 1)
    + shot.frames_between(highest + 1, highest + count)
}

fn spare_frames(clip: Clip, shown: [Frame], count: FrameCount) -> Set<Frame> {
  proved require mapping.are_frames_of(shown, clip)
  claim every frame: Frame { result.has(frame) == is_spare(clip, frame, count) }

  appearances = mapping.appearances(clip)
  var frames = Set<Frame>()
  for index, ticks in appearances {
    invariant every frame: Frame {
      frames.has(frame)
        == (frame.exists()
          and any done in appearances[..index] { is_just_outside(clip, done, frame, count) })
    }

    proof an_appearance_is_a_slice(clip, shown, ticks, count)
    frames.extend(frames_around(shown[ticks.start..ticks.end], count))
  }

  frames
}

// `frames` has those that are on screen and the spare ones.
pub type RenderList { pub readonly frames: Set<Frame>, pub readonly on_screen: Set<Frame> }
  claim every frame in @on_screen { @frames.has(frame) }

pub fn RenderList.new(final_cut: [Clip], spare: FrameCount) -> RenderList {
  // **Nothing missed.** Every frame that the final cut samples is in the render list.
  claim every frame: Frame {
    every clip in final_cut {
      if samples(clip, frame) { result.frames.has(frame) }
    }
  }

  // **Spare frames.** The list has those at each cut, and no other frame that isn't on screen.
  claim every frame: Frame {
    result.frames.has(frame) == is_needed(final_cut, spare, frame)
  }

  claim every frame: Frame {
    result.on_screen.has(frame) == is_on_screen(final_cut, frame)
  }

  // **Nothing impossible.** The list never asks for a frame that its shot doesn't have.
  claim every frame in result.frames { frame.exists() }

  // **Nothing far off.** Wherever the cuts are, each frame is within `spare` of one on screen.
  claim every frame in result.frames {
    any seen in result.on_screen { is_near(frame, seen, spare) }
  } by {
    needed_is_near(final_cut, spare, frame)
  }

  claim if spare == 0 {
    every frame in result.frames { result.on_screen.has(frame) }
  }

  var on_screen = Set<Frame>(), at_cuts = Set<Frame>()
  for index, clip in final_cut {
    invariant every frame: Frame {
      on_screen.has(frame) == is_on_screen(final_cut[..index], frame)
    }

    invariant every frame: Frame {
      at_cuts.has(frame) == any done in final_cut[..index] { is_spare(done, frame, spare) }
    }

    invariant every frame in on_screen { frame.exists() }

    shown = mapping.frames(clip)
    prove every frame: Frame { shown.has(frame) == samples(clip, frame) }
    on_screen.extend(shown)
    at_cuts.add_all(spare_frames(clip, shown, spare))
  }

  RenderList { frames: on_screen.union(at_cuts), on_screen }
}
