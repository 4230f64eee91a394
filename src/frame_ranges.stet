// Writes a set of frames as the ranges that a render farm takes, such as 1001-1010,1012-1020x2.
import ./shot { Frame, Shot }

// Every `step`th frame from `first` to `last`, including both.
pub data Range { shot: Shot, first: Int, last: Int, step: Int } where step >= 1

pub spec fn Range.has(self, frame: Frame) -> Bool {
  frame.shot == @shot and @first <= frame.number <= @last and (frame.number - @first) % @step == 0
}

pub Range is Shown {
  fn text(self) -> Text {
    if @first == @last { return "{@first}" }
    if @step == 1 { "{@first}-{@last}" } else { "{@first}-{@last}x{@step}" }
  }
}

// Whether the frame after `frames[index]` is `step` later in the same shot.
fn continues(frames: [Frame], index: Size, step: Int) -> Bool {
  index + 1 < frames.size
    and frames[index + 1].shot == frames[index].shot
    and frames[index + 1].number == frames[index].number + step
}

// Returns a range that starts at `frames[start]`, and the index after the frames that it holds. To
// be easy to read, a range with gaps has at least three frames, and stops short of an unbroken run.
fn next_range(frames: [Frame], start: Size) -> (Range, Size) {
  require start < frames.size
  claim start < result.1 <= frames.size
  claim every frame: Frame { result.0.has(frame) == frames[start..result.1].has(frame) }

  first = frames[start]
  single = Range { shot: first.shot, first: first.number, last: first.number, step: 1 }
  second = frames.get(start + 1) else return (single, start + 1)
  step = second.number - first.number
  if step < 1 { return (single, start + 1) }

  var range = Range { ..single, step }, end = start + 1
  while continues(frames, end - 1, step) and (step == 1 or not continues(frames, end, 1)) {
    invariant start < end <= frames.size
    invariant range == Range { ..single, step, last: frames[end - 1].number }
    invariant frames[end - 1].shot == first.shot
    invariant range.last == first.number + (end - 1 - start) * step
    invariant every frame: Frame { range.has(frame) == frames[start..end].has(frame) }

    range.last += step
    end += 1
  }

  if step == 1 or end - start >= 3 { (range, end) } else { (single, start + 1) }
}

// Returns the ranges in order, shot by shot.
pub fn of(frames: Set<Frame>) -> List<Range> {
  // The ranges hold all of the frames, and no others.
  claim every frame: Frame { result.any(range => range.has(frame)) == frames.has(frame) }

  sorted = frames.keys().sorted_by(frame => (frame.shot.id, frame.number))
  var ranges = List<Range>(), start = 0
  while start < sorted.size {
    invariant every frame: Frame {
      ranges.any(range => range.has(frame)) == sorted[..start].has(frame)
    }

    (range, end) = next_range(sorted, start)
    ranges.push(range)
    start = end
  }

  ranges
}
