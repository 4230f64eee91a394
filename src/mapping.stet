// Maps the frames of the final cut to the frames of shots, in place of the old Python mapping.
part proofs/mapping

import ./clip as clips { Clip, Join, Origin, Side }
import ./fraction { Ratio }
import ./playhead { Instant, Playhead, Ticks }
import ./route { Route }
import ./shot { Frame, FrameCount, Shot }

// A stretch of the final cut that plays one shot at one speed, with all its retimes combined.
// Neighbors with the same route have no cut between them.
data Segment { ticks: Ticks, shot: Shot, playhead: Playhead, route: Route }

fn Segment.frame_at(self, tick: Int) -> Frame {
  Frame { shot: @shot, number: @shot.first + @playhead.frame_at(tick) }
}

spec fn Segment.agrees_with(self, whole: Clip) -> Bool {
  every tick in @ticks.start..@ticks.end {
    whole.origin_of(Instant.start_of(tick))
      == Origin { shot: @shot, instant: @playhead.at(tick), route: @route.sides() }
  }
}

// A stretch of the final cut that has only been followed down as far as `clip`.
data Stretch { ticks: Ticks, clip: Frozen<Clip>, playhead: Playhead, route: Route }

spec fn Stretch.agrees_with(self, whole: Clip) -> Bool {
  every tick in @ticks.start..@ticks.end {
    whole.origin_of(Instant.start_of(tick))
      == @clip.origin_of(@playhead.at(tick)).under(@route.sides())
  }
}

fn Stretch.down_to(self, take clip: Frozen<Clip>, take playhead: Playhead) -> Stretch {
  Stretch { ticks: @ticks, clip, playhead, route: @route }
}

// Returns the parts on each side of a join, in the order that they're played. Either may be empty.
fn Stretch.split(
  self,
  first: Frozen<Clip>,
  second: Frozen<Clip>,
  join: Join,
) -> (Stretch, Stretch) {
  (in_first, in_second) = @playhead.split(@ticks, first.length)
  of_first = Stretch {
    ticks: in_first,
    clip: first,
    playhead: @playhead,
    route: @route.through(join, :first),
  }

  of_second = Stretch {
    ticks: in_second,
    clip: second,
    playhead: @playhead.shifted(first.length.negated()),
    route: @route.through(join, :second),
  }

  if @playhead.direction is :forward { (of_first, of_second) } else { (of_second, of_first) }
}

// Whether the segments fill the first `count` ticks, one after another.
spec fn fill_in_order(segments: [Segment], count: Int) -> Bool {
  if segments.is_empty() { return count == 0 }

  segments[0].ticks.start == 0
    and segments[segments.size - 1].ticks.end == count
    and (every segment in segments { segment.ticks.start < segment.ticks.end <= count })
    and every i in 1..segments.size { segments[i - 1].ticks.end == segments[i].ticks.start }
}

// Carries a playhead down through the clip's retimes, and splits its `count` ticks at each join.
// Clips can nest too deep for a recursion, so what's left to do is in a list, with the earliest
// last.
fn compose(whole: Clip, count: Size) -> List<Segment> {
  claim fill_in_order(result, count)
  claim every segment in result { segment.agrees_with(whole) }

  all_ticks = Ticks { start: 0, end: count }
  var segments = List<Segment>()
  var pending: List<Stretch> = [
    Stretch { ticks: all_ticks, clip: Frozen.of(whole), playhead: Playhead.new(), route: :top },
  ]
  while pending.pop() is some(stretch) {
    invariant fill_in_order(segments, pending.last()?.ticks.start else count)
    invariant every index, left in pending {
      left.ticks.end == if index == 0 { count } else { pending[index - 1].ticks.start }
    }

    invariant every segment in segments { segment.agrees_with(whole) }
    invariant every left in pending { left.agrees_with(whole) }

    Stretch { ticks, clip, playhead, route } = stretch
    if ticks.start == ticks.end { continue }

    match clip.content {
      :footage(shot) => segments.push(Segment { ticks, shot, playhead, route })
      :trimmed(source, start) => pending.push(stretch.down_to(source, playhead.shifted(start)))
      :sped(source, speed) => pending.push(stretch.down_to(source, playhead.scaled(speed)))
      :reversed(source) => pending.push(stretch.down_to(source, playhead.mirrored(source.length)))
      :still(source, at) => pending.push(stretch.down_to(source, Playhead.parked(at)))
      :joined(first, second, join) => {
        (earlier, later) = stretch.split(first, second, join)
        prove earlier.agrees_with(whole) and later.agrees_with(whole)
        pending.push(later)
        pending.push(earlier)
      }
    }
  }

  segments
}

// A clip in the final cut fills every frame that starts before it ends. Returns none if that's more
// than timecodes can count.
pub fn frame_count(clip: Clip) -> FrameCount? {
  claim if result is some(count) {
    every tick: Int {
      (tick < count) == Ratio.whole(tick).is_below(clip.length.ratio())
    }
  }

  FrameCount.of(try clip.length.ceiling())
}

fn segments_of(clip: Clip) -> List<Segment> {
  count = frame_count(clip) else panic("a final cut that's too long is refused when it's read")
  compose(clip, count)
}

// Whether the clip fills this frame of the final cut, which it does if that starts before it ends.
pub spec fn fills(clip: Clip, tick: Int) -> Bool {
  tick >= 0 and Ratio.whole(tick).is_below(clip.length.ratio())
}

// Whether `shown` has an item for each frame that the clip fills, which is all that it shows there.
pub spec fn are_frames_of(shown: [Frame], clip: Clip) -> Bool {
  (every tick: Int { fills(clip, tick) == (0 <= tick < shown.size) })
    and every tick in 0..shown.size {
      every frame: Frame { clip.shows(tick, frame) == (frame == shown[tick]) }
    }
}

// Returns what's on screen in each frame that a clip of the final cut fills.
pub fn frames(clip: Clip) -> List<Frame> {
  claim frame_count(clip) == result.size
  claim are_frames_of(result, clip)

  // **Rounded once.** Each frame is the one that holds the exact position, after every retime.
  claim every tick, frame in result { clip.shows(tick, frame) }

  // No retime runs off either end of a shot.
  claim every tick, frame in result { frame.exists() } by {
    clips.origin_is_inside_its_shot(clip, Instant.start_of(tick))
  }

  segments = segments_of(clip)
  var shown = List<Frame>()
  for index, segment in segments {
    invariant shown.size == if index == 0 { 0 } else { segments[index - 1].ticks.end }
    invariant every done, frame in shown { clip.shows(done, frame) }

    for tick in segment.ticks.start..segment.ticks.end {
      invariant shown.size == tick

      shown.push(segment.frame_at(tick))
    }
  }

  prove every frame: Frame {
    every tick in 0..shown.size {
      if clip.shows(tick, frame) { frame == shown[tick] }
    }
  } by {
    clips.shows_one_frame(clip, tick, frame, shown[tick])
  }

  shown
}

// **Reversing twice.** A clip that's reversed twice has exactly its original frames, in order.
pub proof fn reversing_twice_changes_nothing(clip: Clip) {
  require frames(clip) returns _, frames(clip.reversed().reversed()) returns _
  claim frames(clip.reversed().reversed()) == frames(clip)

  original = frames(clip)
  twice = frames(clip.reversed().reversed())
  prove every tick in 0..original.size { original[tick] == twice[tick] } by {
    clips.two_reverses_show_the_same(clip, tick, original[tick], twice[tick])
  }
}

// Whether there's a cut just before `tick`. There's one at each end of the clip, and one wherever
// it changes from one clip line to another.
pub spec fn has_cut_at(clip: Clip, tick: Int) -> Bool {
  earlier = clip.origin_of(Instant.start_of(tick - 1))
  later = clip.origin_of(Instant.start_of(tick))
  tick == 0 or not fills(clip, tick) or earlier.shot != later.shot or earlier.route != later.route
}

// An *appearance* runs from one cut to the next.
pub spec fn is_appearance(clip: Clip, ticks: Ticks) -> Bool {
  ticks.start < ticks.end
    and fills(clip, ticks.end - 1)
    and has_cut_at(clip, ticks.start)
    and has_cut_at(clip, ticks.end)
    and every tick in ticks.start + 1..ticks.end { not has_cut_at(clip, tick) }
}

fn Segment.continues(self, previous: Segment) -> Bool {
  @shot == previous.shot and @route.is_same_as(previous.route)
}

pub fn appearances(clip: Clip) -> List<Ticks> {
  claim every ticks: Ticks { result.has(ticks) == is_appearance(clip, ticks) }
  claim every tick: Int {
    if fills(clip, tick) {
      has_cut_at(clip, tick) == any ticks in result { ticks.start == tick }
    }
  }

  segments = segments_of(clip)
  var found = List<Ticks>(), start: Size = 0
  for index, segment in segments {
    spec done = if index == 0 { 0 } else { segments[index - 1].ticks.end }

    invariant start <= done and has_cut_at(clip, start)
    invariant every tick in start + 1..done + 1 { not has_cut_at(clip, tick) }
    invariant every ticks: Ticks {
      found.has(ticks) == (is_appearance(clip, ticks) and ticks.end <= start)
    }

    invariant every tick in 0..start {
      if has_cut_at(clip, tick) {
        any ticks in found { ticks.start == tick }
      }
    }

    proof cuts_fall_between_segments(clip, segments, index)
    if segments.get(index + 1) is some(next) and next.continues(segment) { continue }

    ticks = Ticks { start, end: segment.ticks.end }
    found.push(ticks)
    start = ticks.end
  }

  found
}
