// Writes a set of frames as the ranges that a render farm takes, such as 1001-1010,1012-1020x2.
import ./shot { Frame, Shot }

// Every `step`th frame from `first` to `last`, including both.
pub type Range {
  pub readonly shot: Shot,
  pub readonly first: Int,
  pub readonly last: Int,
  pub readonly step: Int,
}
  claim @step >= 1

  // Both ends are in the range. A render farm could take 9-3 or 1-4x2 to mean other frames.
  claim @first <= @last and (@last - @first) % @step == 0

pub spec fn Range.has(self, frame: Frame) -> Bool {
  frame.shot == @shot and @first <= frame.number <= @last and (frame.number - @first) % @step == 0
}

// How a render farm expects a range to be written.
pub spec fn Range.spelling(self) -> [u8] {
  up_to = if @last == @first { [] } else { "-".bytes + signed_decimal(@last) }
  in_steps = if @last == @first or @step == 1 { [] } else { "x".bytes + signed_decimal(@step) }
  signed_decimal(@first) + up_to + in_steps
}

pub Range is Shown {
  fn text(self) -> Text {
    claim result == @spelling()

    if @first == @last { return "{@first}" }
    if @step == 1 { "{@first}-{@last}" } else { "{@first}-{@last}x{@step}" }
  }
}

// Whether the frame after `frames[index]` is `step` later in the same shot.
fn continues(frames: [Frame], index: Size, step: Int) -> Bool {
  index + 1 < frames.size
    and frames[index + 1].shot == frames[index].shot
    and frames[index + 1].number == frames[index].number + step
}

// Returns a range that starts at `frames[start]`, and the index after the frames that it holds. To
// be easy to read, a range with gaps has at least three frames, and stops short of an unbroken run.
fn next_range(frames: [Frame], start: Size) -> (Range, Size) {
  require start < frames.size
  claim start < result.1 <= frames.size
  claim frames[start] == Frame { shot: result.0.shot, number: result.0.first }
  claim frames[result.1 - 1] == Frame { shot: result.0.shot, number: result.0.last }
  claim every frame: Frame { result.0.has(frame) == frames[start..result.1].has(frame) }

  first = frames[start]
  single = Range { shot: first.shot, first: first.number, last: first.number, step: 1 }
  second = frames.get(start + 1) else return (single, start + 1)
  step = second.number - first.number
  if step < 1 { return (single, start + 1) }

  var range = Range { ..single, step }, end = start + 1
  while continues(frames, end - 1, step) and (step == 1 or not continues(frames, end, 1)) {
    invariant range == Range { ..single, step, last: frames[end - 1].number }
    invariant frames[end - 1].shot == first.shot
    invariant every frame: Frame { range.has(frame) == frames[start..end].has(frame) }

    range.last += step
    end += 1
  }

  if step == 1 or end - start >= 3 { (range, end) } else { (single, start + 1) }
}

// Whether the ranges go shot by shot, and each ends before any later one of its shot starts.
spec fn are_in_order(ranges: [Range]) -> Bool {
  every index, later in ranges {
    every earlier in ranges[..index] {
      earlier.shot.id <= later.shot.id
        and if earlier.shot == later.shot { earlier.last < later.first }
    }
  }
}

pub fn of(frames: Set<Frame>) -> List<Range> {
  // The ranges hold all of the frames, and no others.
  claim every frame: Frame { result.any(range => range.has(frame)) == frames.has(frame) }

  // No frame is asked for twice.
  claim are_in_order(result)

  sorted = frames.keys().sorted_by(frame => (frame.shot.id, frame.number))
  var ranges = List<Range>(), start = 0
  while start < sorted.size {
    invariant every frame: Frame {
      ranges.any(range => range.has(frame)) == sorted[..start].has(frame)
    }

    invariant are_in_order(ranges)
    invariant every done in ranges {
      every frame in sorted[start..] {
        done.shot.id <= frame.shot.id and if done.shot == frame.shot { done.last < frame.number }
      }
    }

    (range, end) = next_range(sorted, start)
    ranges.push(range)
    start = end
  }

  ranges
}

// The ranges on one line of a list.
pub data Line { shot: Shot, ranges: List<Range> }

// Whether the lines hold just these frames, each of them on a line for its own shot.
pub spec fn hold_just(lines: [Line], frames: Set<Frame>) -> Bool {
  (every line in lines {
    not line.ranges.is_empty() and every range in line.ranges { range.shot == line.shot }
  })
    and every frame: Frame {
      frames.has(frame) == any line in lines {
        any range in line.ranges { range.has(frame) }
      }
    }
}

pub fn by_shot(frames: Set<Frame>) -> List<Line> {
  claim hold_just(result, frames)

  ranges = of(frames)
  ranges.chunks_by(range => range.shot).map(run => Line { shot: run[0].shot, ranges: run })
}
