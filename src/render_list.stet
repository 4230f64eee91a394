// Which frames the studio has to render.
import ./clip as clips { Clip }
import ./fraction { Ratio }
import ./mapping { Appearance }
import ./shot { Frame, FrameCount }

// Whether the clip shows `frame` in any frame of the final cut that starts before the clip ends.
pub spec fn samples(clip: Clip, frame: Frame) -> Bool {
  any tick: Int {
    tick >= 0 and Ratio.whole(tick).is_below(clip.length.ratio()) and clip.shows(tick, frame)
  }
}

fn sampled_frames(clip: Clip) -> Set<Frame> {
  claim every frame: Frame { result.has(frame) == samples(clip, frame) }
  claim every frame in result { frame.exists() }

  shown = mapping.frames(clip)
  prove every frame: Frame {
    every tick in 0..shown.size {
      if clip.shows(tick, frame) { frame == shown[tick] }
    }
  } by {
    clips.shows_one_frame(clip, tick, frame, shown[tick])
  }

  Set.of(shown)
}

fn frames_on_screen(final_cut: [Clip]) -> Set<Frame> {
  claim every frame: Frame {
    result.has(frame) == any clip in final_cut { samples(clip, frame) }
  }

  claim every frame in result { frame.exists() }

  var frames = Set<Frame>()
  for clip in final_cut { frames.add_all(sampled_frames(clip)) }

  frames
}

// Returns up to `count` frames of the shot on each side of an appearance.
fn spare_frames(appearance: Appearance, count: FrameCount) -> List<Frame> {
  claim every frame: Frame {
    result.has(frame)
      == (frame.shot == appearance.shot
        and frame.exists()
        and (0 < appearance.lowest - frame.number <= count
          or 0 < frame.number - appearance.highest <= count))
  }

  Appearance { shot, lowest, highest } = appearance
  shot.frames_between(lowest - count, lowest - 1)
    + shot.frames_between(highest + 1, highest + count)
}

// `frames` has those that are on screen and the spare ones.
pub type RenderList { pub readonly frames: Set<Frame>, pub readonly on_screen: Set<Frame> }
  claim every frame in @on_screen { @frames.has(frame) }

pub fn RenderList.new(final_cut: [Clip], spare: FrameCount) -> RenderList {
  // **Nothing missed.** Every frame that the final cut samples is in the render list.
  claim every frame: Frame {
    every clip in final_cut {
      if samples(clip, frame) { result.frames.has(frame) }
    }
  }

  // **Nothing impossible.** The list never asks for a frame that its shot doesn't have.
  claim every frame in result.frames { frame.exists() }

  claim every frame: Frame {
    result.on_screen.has(frame) == any clip in final_cut { samples(clip, frame) }
  }

  claim if spare == 0 {
    every frame in result.frames { result.on_screen.has(frame) }
  }

  on_screen = frames_on_screen(final_cut)
  var frames = on_screen
  for appearance in final_cut.flat_map(clip => mapping.appearances(clip)) {
    frames.extend(spare_frames(appearance, spare))
  }

  RenderList { frames, on_screen }
}
