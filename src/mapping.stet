// Maps the frames of the final cut to the frames of shots, in place of the old Python mapping.
import ./clip as clips { Clip, Origin }
import ./fraction { Ratio }
import ./playhead { Instant, Playhead, Ticks }
import ./shot { Frame, FrameCount, Shot }

// A stretch of the final cut that plays one shot at one speed, with all its retimes combined.
data Segment { ticks: Ticks, shot: Shot, playhead: Playhead }

spec fn Segment.agrees_with(self, clip: Clip, playhead: Playhead) -> Bool {
  every tick in @ticks.start..@ticks.end {
    clip.origin_of(playhead.at(tick)) == Origin { shot: @shot, instant: @playhead.at(tick) }
  }
}

spec fn fill_in_order(segments: [Segment], ticks: Ticks) -> Bool {
  if segments.is_empty() { return ticks.start == ticks.end }

  segments[0].ticks.start == ticks.start
    and segments[segments.size - 1].ticks.end == ticks.end
    and every i in 1..segments.size { segments[i - 1].ticks.end == segments[i].ticks.start }
}

// Carries the playhead down through the clip's retimes, and splits the ticks at each join.
fn compose(clip: Clip, playhead: Playhead, ticks: Ticks) -> List<Segment> {
  claim fill_in_order(result, ticks)
  claim every segment in result {
    ticks.start <= segment.ticks.start and segment.ticks.end <= ticks.end
  }

  claim every segment in result { segment.agrees_with(clip, playhead) }

  if ticks.start == ticks.end { return [] }

  match clip.content {
    :footage(shot) => [Segment { ticks, shot, playhead: copy playhead }]
    :trimmed(source, start) => compose(source.value, playhead.shifted(start), ticks)
    :sped(source, speed) => compose(source.value, playhead.scaled(speed), ticks)
    :reversed(source) => compose(source.value, playhead.mirrored(source.length), ticks)
    :still(source, at) => compose(source.value, Playhead.parked(at), ticks)
    :joined(first, second) => {
      (in_first, in_second) = playhead.split(ticks, first.length)
      of_first = compose(first.value, playhead, in_first)
      of_second = compose(second.value, playhead.shifted(first.length.negated()), in_second)
      prove every segment in of_first { segment.agrees_with(clip, playhead) }
      prove every segment in of_second { segment.agrees_with(clip, playhead) }
      if playhead.direction is :forward { of_first + of_second } else { of_second + of_first }
    }
  }
}

// A clip in the final cut fills every frame that starts before it ends. Returns none if that's more
// than timecodes can count.
pub fn frame_count(clip: Clip) -> FrameCount? {
  claim if result is some(count) {
    every tick: Int {
      (tick < count) == Ratio.whole(tick).is_below(clip.length.ratio())
    }
  }

  FrameCount.of(try clip.length.ceiling())
}

// Returns what's on screen in each frame that a clip of the final cut fills.
pub fn frames(clip: Clip) -> List<Frame> {
  claim frame_count(clip) == result.size

  // **Rounded once.** Each frame is the one that holds the exact position, after every retime.
  claim every tick, frame in result { clip.shows(tick, frame) }

  // No retime runs off either end of a shot.
  claim every tick, frame in result { frame.exists() } by {
    clips.origin_is_inside_its_shot(clip, Instant.start_of(tick))
  }

  count = frame_count(clip) else panic("a final cut that's too long is refused when it's read")
  segments = compose(clip, Playhead.new(), Ticks { start: 0, end: count })
  var shown = List<Frame>()
  for index, segment in segments {
    invariant shown.size == if index == 0 { 0 } else { segments[index - 1].ticks.end }
    invariant every done, frame in shown { clip.shows(done, frame) }

    for tick in segment.ticks.start..segment.ticks.end {
      invariant shown.size == tick
      invariant every done, frame in shown { clip.shows(done, frame) }

      number = segment.shot.first + segment.playhead.frame_at(tick)
      shown.push(Frame { shot: segment.shot, number })
    }
  }

  shown
}

// **Reversing twice.** A clip that's reversed twice has exactly its original frames, in order.
pub proof fn reversing_twice_changes_nothing(clip: Clip) {
  require frames(clip) returns _, frames(clip.reversed().reversed()) returns _
  claim frames(clip.reversed().reversed()) == frames(clip)

  original = frames(clip)
  twice = frames(clip.reversed().reversed())
  prove original.size == twice.size
  prove every tick in 0..original.size { original[tick] == twice[tick] } by {
    clips.two_reverses_show_the_same(clip, tick, original[tick], twice[tick])
  }
}
