// How the old render lists, or a rendered list, differ from the exact render list.
import ./render_list { RenderList }
import ./shot { Frame }

pub data Comparison { missed_on_screen: Set<Frame>, missed_spare: Set<Frame>, needless: Set<Frame> }

pub fn Comparison.new(wanted: RenderList, rendered: Set<Frame>) -> Comparison {
  claim every frame: Frame {
    result.missed_on_screen.has(frame) == (wanted.on_screen.has(frame) and not rendered.has(frame))
  }

  claim every frame: Frame {
    result.missed_spare.has(frame)
      == (wanted.frames.has(frame) and not wanted.on_screen.has(frame) and not rendered.has(frame))
  }

  claim every frame: Frame {
    result.needless.has(frame) == (rendered.has(frame) and not wanted.frames.has(frame))
  }

  // A frame that's on screen is never called needless.
  claim every frame in result.needless { not wanted.on_screen.has(frame) }

  // The lists are said to agree just when they have the same frames.
  claim result.is_match() == every frame: Frame { wanted.frames.has(frame) == rendered.has(frame) }

  missed = wanted.frames.difference(rendered)
  Comparison {
    missed_on_screen: missed.intersection(wanted.on_screen),
    missed_spare: missed.difference(wanted.on_screen),
    needless: rendered.difference(wanted.frames),
  }
}

pub fn Comparison.is_match(self) -> Bool {
  @missed_on_screen.is_empty() and @missed_spare.is_empty() and @needless.is_empty()
}
