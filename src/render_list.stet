// Which frames the studio has to render.
import ./clip as clips { Clip }
import ./fraction { Ratio }
import ./mapping
import ./shot { Frame }

// Whether the clip shows `frame` in any frame of the final cut that starts before the clip ends.
pub spec fn samples(clip: Clip, frame: Frame) -> Bool {
  any tick: Int {
    tick >= 0 and Ratio.whole(tick).is_below(clip.length.ratio()) and clip.shows(tick, frame)
  }
}

fn sampled_frames(clip: Clip) -> Set<Frame> {
  claim every frame: Frame { result.has(frame) == samples(clip, frame) }
  claim every frame in result { frame.exists() }

  shown = mapping.frames(clip)
  prove every frame: Frame {
    every tick in 0..shown.size {
      if clip.shows(tick, frame) { frame == shown[tick] }
    }
  } by {
    clips.shows_one_frame(clip, tick, frame, shown[tick])
  }

  Set.of(shown)
}

pub fn on_screen(final_cut: [Clip]) -> Set<Frame> {
  claim every frame: Frame {
    result.has(frame) == any clip in final_cut { samples(clip, frame) }
  }

  claim every frame in result { frame.exists() }

  var frames = Set<Frame>()
  for index, clip in final_cut {
    invariant every frame: Frame {
      frames.has(frame) == any done in final_cut[..index] { samples(done, frame) }
    }

    invariant every frame in frames { frame.exists() }

    frames.add_all(sampled_frames(clip))
  }

  frames
}
