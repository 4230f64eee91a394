// The old Python module's mapping, which old_mapping.py calls. It's only used for comparing.
import glue
import ./cut_list { CutList }
import ./shot { Frame, FrameCount, FrameNumber }

pub port OldMapping {
  // Returns the frames to render, for each of the cut list's shots in turn.
  render_lists(cuts: CutList, spare: FrameCount) readonly -> List<List<FrameNumber>>
    fails glue.LibraryError
}

pub fn rendered_frames(cuts: CutList, spare: FrameCount) -> Set<Frame> {
  lists = OldMapping.render_lists(cuts, spare)
  var frames = Set<Frame>()
  for shot in cuts.shots {
    for number in lists[shot.id] { frames.add(Frame { shot, number }) }
  }

  frames
}
