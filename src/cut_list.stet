// An edit as the editor wrote it, with its timecodes turned into frames.
import ./clip { Clip }
import ./fraction { Fraction, Ratio }
import ./mapping
import ./mistake { Mistake }
import ./shot { FrameCount, Shot, max_frames }
import ./timeline { Timeline }

pub type Speed = Fraction where it.is_positive()
pub type HoldLength = Int where 1 <= it <= max_frames
pub type Retime = speed(factor: Speed) | reverse | hold(at: FrameCount, extra: HoldLength)

// A position in the cut list's shots, or among the sequences before this one.
pub type Source = shot(index: Size) | sequence(index: Size)

// An in point and an out point, counted from the start of the source. The out point isn't included.
pub data Trim { start: FrameCount, end: FrameCount } where start < end

// One `clip` line.
pub data Event { line: Int, source: Source, trim: Trim?, retimes: List<Retime> }

pub data CutList {
  shots: List<Shot> = [],
  shot_names: List<Text> = [],
  sequences: List<List<Event>> = [],
  final_cut: List<Event> = [],
  timeline: Timeline? = none,  // There's none if the list has no rate.
}

// A sequence may end partway through its last frame. An out point after that frame means its end.
spec fn Trim.gives(self, clip: Clip, source: Clip) -> Bool {
  (out_point, length) = (Ratio.whole(@end), source.length.ratio())
  clip.is_trim_of(
    source,
    Ratio.whole(@start),
    if out_point.is_below(length) { out_point } else { length },
  )
}

fn apply_trim(take source: Clip, trim: Trim, line: Int) -> Clip {
  claim succeeds == mapping.fills(old source, trim.end - 1)
  claim if succeeds { trim.gives(result, old source) }

  if not Fraction.whole(trim.end - 1).is_below(source.length) {
    fail Mistake {
      line,
      message: "the out point is {trim.end} frames in, but the source lasts {source.length}",
    }
  }

  end = Fraction.whole(trim.end)
  source.trimmed(
    Fraction.whole(trim.start),
    if end.is_below(source.length) { end } else { source.length },
  )
}

spec fn Retime.gives(self, clip: Clip, source: Clip) -> Bool {
  match self {
    :speed(factor) => clip.is_speed_change_of(source, factor.ratio())
    :reverse => clip.is_reverse_of(source)
    :hold(at, extra) => clip.is_hold_of(source, at, extra)
  }
}

fn apply_retime(take clip: Clip, retime: Retime, line: Int) -> Clip {
  claim fails == (retime is :hold(at, _) and not mapping.fills(old clip, at))
  claim if succeeds { retime.gives(result, old clip) }

  match retime {
    :speed(factor) => clip.at_speed(factor)
    :reverse => clip.reversed()
    :hold(at, extra) if Fraction.whole(at).is_below(clip.length) => clip.held(at, extra)
    :hold(at, _) => fail Mistake {
      line,
      message: "the hold is {at} frames in, but the clip lasts {clip.length}",
    }
  }
}

spec fn Source.gives(self, clip: Clip, shots: [Shot], sequences: [Clip]) -> Bool {
  match self {
    :shot(index) => index < shots.size and clip.is_all_of(shots[index])
    :sequence(index) => index < sequences.size and clip == sequences[index]
  }
}

// Whether `clip` is this line's source, after any trim.
spec fn Event.starts_with(self, clip: Clip, shots: [Shot], sequences: [Clip]) -> Bool {
  trim = @trim else return @source.gives(clip, shots, sequences)
  any source: Clip {
    @source.gives(source, shots, sequences) and trim.gives(clip, source)
  }
}

// A line's clip before its first retime, and after each of them.
spec data Steps { clips: List<Clip> }

spec fn Event.goes_through(self, steps: Steps, shots: [Shot], sequences: [Clip]) -> Bool {
  steps.clips.size == @retimes.size + 1
    and @starts_with(steps.clips[0], shots, sequences)
    and every index, retime in @retimes { retime.gives(steps.clips[index + 1], steps.clips[index]) }
}

spec fn Event.gives(self, clip: Clip, shots: [Shot], sequences: [Clip]) -> Bool {
  any steps: Steps {
    @goes_through(steps, shots, sequences) and steps.clips[@retimes.size] == clip
  }
}

fn Event.clip(self, shots: [Shot], sequences: [Clip]) -> Clip {
  claim if succeeds { @gives(result, shots, sequences) }

  var clip = match @source {
    :shot(index) => Clip.of_shot(shots[index])
    :sequence(index) => sequences[index]
  }

  if @trim is some(trim) { clip = apply_trim(clip, trim, @line) }
  spec var steps: List<Clip> = [clip]
  for count, retime in @retimes {
    invariant steps.size == count + 1 and steps[count] == clip

    // The steps so far start from the trimmed source.
    invariant @starts_with(steps[0], shots, sequences)

    // Each is a retime of the one before.
    invariant every done in 0..count { @retimes[done].gives(steps[done + 1], steps[done]) }

    clip = apply_retime(clip, retime, @line)
    spec steps += [clip]
  }

  prove @goes_through(Steps { clips: steps }, shots, sequences)
  clip
}

spec fn are_clips_of(clips: [Clip], events: [Event], shots: [Shot], sequences: [Clip]) -> Bool {
  clips.size == events.size
    and every index, event in events { event.gives(clips[index], shots, sequences) }
}

// Whether each of `sequences` plays its own lines in order, which only use the sequences before it.
spec fn CutList.has_sequences(self, sequences: [Clip]) -> Bool {
  sequences.size <= @sequences.size and every index, sequence in sequences {
    any clips: List<Clip> {
      are_clips_of(clips, @sequences[index], @shots, sequences[..index])
        and sequence.is_sequence_of(clips)
    }
  }
}

// What a cut list means: whether these are the clips of its final cut.
pub spec fn CutList.describes(self, clips: [Clip]) -> Bool {
  any sequences: List<Clip> {
    sequences.size == @sequences.size
      and @has_sequences(sequences)
      and are_clips_of(clips, @final_cut, @shots, sequences)
  }
}

// Returns the final cut's clips. Fails if a trim or a hold is outside its clip, or the cut is too
// long.
pub fn CutList.final_clips(self) -> List<Clip> {
  claim if succeeds { @describes(result) }
  claim if succeeds {
    every clip in result { mapping.frame_count(clip) is not none }
  }

  var sequences = List<Clip>()
  for index, events in @sequences {
    invariant sequences.size == index and @has_sequences(sequences)

    inner = events.map(event => event.clip(@shots, sequences))
    prove are_clips_of(inner, events, @shots, sequences)
    sequences.push(Clip.sequence(inner))
  }

  var clips = List<Clip>(), total = 0
  for index, event in @final_cut {
    invariant are_clips_of(clips, @final_cut[..index], @shots, sequences)

    clip = event.clip(@shots, sequences)
    if mapping.frame_count(clip) is some(count) and total + count <= max_frames {
      total += count
      clips.push(clip)
    } else {
      fail Mistake {
        line: event.line,
        message: "the final cut is longer than {max_frames.with_commas()} frames",
      }
    }
  }

  clips
}
