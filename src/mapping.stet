// Maps the frames of the final cut to the frames of shots, in place of the old Python mapping.
part proofs/mapping

import ./clip as clips { Clip, Join, Origin, Side }
import ./fraction { Ratio }
import ./playhead { Instant, Playhead, Ticks }
import ./shot { Frame, FrameCount, Shot }

// A stretch of the final cut that plays one shot at one speed, with all its retimes combined.
// Neighbors with the same route have no cut between them.
data Segment { ticks: Ticks, shot: Shot, playhead: Playhead, route: List<Side> }

fn Segment.frame_at(self, tick: Int) -> Frame {
  Frame { shot: @shot, number: @shot.first + @playhead.frame_at(tick) }
}

fn route_through(route: [Side], join: Join, side: Side) -> List<Side> {
  claim result == route + join.route_to(side)

  if join is :cut { route + [side] } else { route }
}

spec fn Segment.agrees_with(self, clip: Clip, playhead: Playhead, outer: [Side]) -> Bool {
  every tick in @ticks.start..@ticks.end {
    clip.origin_of(playhead.at(tick)).under(outer)
      == Origin { shot: @shot, instant: @playhead.at(tick), route: @route }
  }
}

spec fn fill_in_order(segments: [Segment], ticks: Ticks) -> Bool {
  if segments.is_empty() { return ticks.start == ticks.end }

  segments[0].ticks.start == ticks.start
    and segments[segments.size - 1].ticks.end == ticks.end
    and every i in 1..segments.size { segments[i - 1].ticks.end == segments[i].ticks.start }
}

// Carries the playhead down through the clip's retimes, and splits the ticks at each join.
fn compose(clip: Clip, playhead: Playhead, ticks: Ticks, route: [Side]) -> List<Segment> {
  claim fill_in_order(result, ticks)
  claim every segment in result {
    ticks.start <= segment.ticks.start < segment.ticks.end <= ticks.end
  }

  claim every segment in result { segment.agrees_with(clip, playhead, route) }

  if ticks.start == ticks.end { return [] }

  match clip.content {
    :footage(shot) => [Segment { ticks, shot, playhead: copy playhead, route: copy route }]
    :trimmed(source, start) => compose(source.value, playhead.shifted(start), ticks, route)
    :sped(source, speed) => compose(source.value, playhead.scaled(speed), ticks, route)
    :reversed(source) => compose(source.value, playhead.mirrored(source.length), ticks, route)
    :still(source, at) => compose(source.value, Playhead.parked(at), ticks, route)
    :joined(first, second, join) => {
      (in_first, in_second) = playhead.split(ticks, first.length)
      of_first = compose(first.value, playhead, in_first, route_through(route, join, :first))
      past_first = playhead.shifted(first.length.negated())
      of_second = compose(second.value, past_first, in_second, route_through(route, join, :second))

      // Each side's segments only cover ticks at which the whole clip is on that side.
      prove every segment in of_first { segment.agrees_with(clip, playhead, route) }
      prove every segment in of_second { segment.agrees_with(clip, playhead, route) }

      if playhead.direction is :forward { of_first + of_second } else { of_second + of_first }
    }
  }
}

// A clip in the final cut fills every frame that starts before it ends. Returns none if that's more
// than timecodes can count.
pub fn frame_count(clip: Clip) -> FrameCount? {
  claim if result is some(count) {
    every tick: Int {
      (tick < count) == Ratio.whole(tick).is_below(clip.length.ratio())
    }
  }

  FrameCount.of(try clip.length.ceiling())
}

fn segments_of(clip: Clip) -> List<Segment> {
  count = frame_count(clip) else panic("a final cut that's too long is refused when it's read")
  compose(clip, Playhead.new(), Ticks { start: 0, end: count }, [])
}

// Whether the clip fills this frame of the final cut, which it does if that starts before it ends.
pub spec fn fills(clip: Clip, tick: Int) -> Bool {
  tick >= 0 and Ratio.whole(tick).is_below(clip.length.ratio())
}

// Whether `shown` has an item for each frame that the clip fills, which is all that it shows there.
pub spec fn are_frames_of(shown: [Frame], clip: Clip) -> Bool {
  (every tick: Int { fills(clip, tick) == (0 <= tick < shown.size) })
    and every tick in 0..shown.size {
      every frame: Frame { clip.shows(tick, frame) == (frame == shown[tick]) }
    }
}

// Returns what's on screen in each frame that a clip of the final cut fills.
pub fn frames(clip: Clip) -> List<Frame> {
  claim frame_count(clip) == result.size
  claim are_frames_of(result, clip)

  // **Rounded once.** Each frame is the one that holds the exact position, after every retime.
  claim every tick, frame in result { clip.shows(tick, frame) }

  // No retime runs off either end of a shot.
  claim every tick, frame in result { frame.exists() } by {
    clips.origin_is_inside_its_shot(clip, Instant.start_of(tick))
  }

  segments = segments_of(clip)
  var shown = List<Frame>()
  for index, segment in segments {
    invariant shown.size == if index == 0 { 0 } else { segments[index - 1].ticks.end }
    invariant every done, frame in shown { clip.shows(done, frame) }

    for tick in segment.ticks.start..segment.ticks.end {
      invariant shown.size == tick

      shown.push(segment.frame_at(tick))
    }
  }

  prove every frame: Frame {
    every tick in 0..shown.size {
      if clip.shows(tick, frame) { frame == shown[tick] }
    }
  } by {
    clips.shows_one_frame(clip, tick, frame, shown[tick])
  }

  shown
}

// **Reversing twice.** A clip that's reversed twice has exactly its original frames, in order.
pub proof fn reversing_twice_changes_nothing(clip: Clip) {
  require frames(clip) returns _, frames(clip.reversed().reversed()) returns _
  claim frames(clip.reversed().reversed()) == frames(clip)

  original = frames(clip)
  twice = frames(clip.reversed().reversed())
  prove every tick in 0..original.size { original[tick] == twice[tick] } by {
    clips.two_reverses_show_the_same(clip, tick, original[tick], twice[tick])
  }
}

// Whether there's a cut just before `tick`. There's one at each end of the clip, and one wherever
// it changes from one clip line to another.
pub spec fn has_cut_at(clip: Clip, tick: Int) -> Bool {
  earlier = clip.origin_of(Instant.start_of(tick - 1))
  later = clip.origin_of(Instant.start_of(tick))
  tick == 0 or not fills(clip, tick) or earlier.shot != later.shot or earlier.route != later.route
}

// An *appearance* runs from one cut to the next.
pub spec fn is_appearance(clip: Clip, ticks: Ticks) -> Bool {
  ticks.start < ticks.end
    and fills(clip, ticks.end - 1)
    and has_cut_at(clip, ticks.start)
    and has_cut_at(clip, ticks.end)
    and every tick in ticks.start + 1..ticks.end { not has_cut_at(clip, tick) }
}

fn Segment.continues(self, previous: Segment) -> Bool {
  @shot == previous.shot and @route == previous.route
}

pub fn appearances(clip: Clip) -> List<Ticks> {
  claim every ticks: Ticks { result.has(ticks) == is_appearance(clip, ticks) }

  segments = segments_of(clip)
  prove are_segments_of(segments, clip)
  var found = List<Ticks>(), start: Size = 0
  for index, segment in segments {
    spec done = if index == 0 { 0 } else { segments[index - 1].ticks.end }

    invariant start <= done and has_cut_at(clip, start)
    invariant every tick in start + 1..done + 1 { not has_cut_at(clip, tick) }
    invariant every ticks: Ticks {
      found.has(ticks) == (is_appearance(clip, ticks) and ticks.end <= start)
    }

    proof cuts_fall_between_segments(clip, segments, index)
    if segments.get(index + 1) is some(next) and next.continues(segment) { continue }

    ticks = Ticks { start, end: segment.ticks.end }
    found.push(ticks)
    start = ticks.end
  }

  found
}
