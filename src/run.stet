// Frames of one shot, as a rendered list gives them.
import ./shot { Frame, Shot }
import ./span { Span }

// A Span is only numbers, and a Run gives them a shot. Both are read, and may end between steps,
// whereas a frame_ranges.Range is made for printing, and always holds its last frame.
pub data Run { shot: Shot, span: Span }

pub fn Run.has(self, frame: Frame) -> Bool { frame.shot == @shot and @span.has(frame.number) }

pub fn Run.frames(self) -> List<Frame> {
  claim every frame: Frame { result.has(frame) == @has(frame) }

  numbers = @span.numbers()
  frames = numbers.map(number => Frame { shot: @shot, number })
  prove every frame: Frame {
    frames.has(frame) == (frame.shot == @shot and numbers.has(frame.number))
  }

  frames
}

// A run may be far longer than any cut, so the functions below go through whichever is smaller.
fn Run.outnumbers(self, frames: Set<Frame>) -> Bool { @span.size() > frames.size }

// Returns those of `frames` that it has.
pub fn Run.among(self, frames: Set<Frame>) -> List<Frame> {
  claim every frame: Frame { result.has(frame) == (frames.has(frame) and @has(frame)) }

  if @outnumbers(frames) {
    frames.filter_map(frame => if @has(frame) { frame } else { none })
  } else {
    @frames().filter(frame => frames.has(frame))
  }
}

// This is quicker than removing what `among` returns, which looks each frame up once more.
pub fn Run.remove_from(self, edit frames: Set<Frame>) {
  claim every frame: Frame {
    frames.has(frame) == ((old frames).has(frame) and not @has(frame))
  }

  if @outnumbers(frames) {
    frames.retain(frame => not @has(frame))
  } else {
    for frame in @frames() { frames.swap_remove(frame) }
  }
}
