// The old Python module's mapping, which old_mapping.py calls. It's only used for comparing.
import glue
import ./cut_list { CutList }
import ./shot { Frame, FrameCount, FrameNumber }

pub port OldMapping {
  // Returns the frames to render, for each of the cut list's shots in turn.
  render_lists(cuts: CutList, spare: FrameCount) readonly -> List<List<FrameNumber>>
    fails glue.LibraryError
}

spec fn has_frame(lists: [List<FrameNumber>], frame: Frame) -> Bool {
  frame.shot.id < lists.size and any number in lists[frame.shot.id] { number == frame.number }
}

pub fn frames_to_render(cuts: CutList, spare: FrameCount) -> Set<Frame> {
  // Each of Python's numbers goes to its own shot, and none is lost or added.
  claim if succeeds {
    any OldMapping.render_lists(asked, asked_spare) returned lists {
      asked == cuts and asked_spare == spare and every frame: Frame {
        result.has(frame) == (cuts.shots.has(frame.shot) and has_frame(lists, frame))
      }
    }
  }

  lists = OldMapping.render_lists(cuts, spare)
  var frames = Set<Frame>()
  for index, shot in cuts.shots {
    for done, number in lists[shot.id] {
      invariant every frame: Frame {
        frames.has(frame)
          == ((cuts.shots[..index].has(frame.shot) and has_frame(lists, frame))
            or (frame.shot == shot
              and any added in lists[shot.id][..done] { added == frame.number }))
      }

      frames.add(Frame { shot, number })
    }
  }

  frames
}
