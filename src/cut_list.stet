// An edit as the editor wrote it, with its timecodes turned into frames.
import ./clip { Clip }
import ./fraction { Fraction }
import ./mapping
import ./shot { FrameCount, Shot, max_frames }

pub type Speed = Fraction where it.is_positive()
pub type HoldLength = Int where 1 <= it <= max_frames
pub type Retime = speed(factor: Speed) | reverse | hold(at: FrameCount, extra: HoldLength)

// A position in the cut list's shots, or among the sequences before this one.
pub type Source = shot(index: Size) | sequence(index: Size)

// An in point and an out point, counted from the start of the source. The out point isn't included.
pub data Trim { start: FrameCount, end: FrameCount } where start < end

// One `clip` line.
pub data Event { line: Int, source: Source, trim: Trim?, retimes: List<Retime> }

pub data CutList {
  shots: List<Shot> = [],
  shot_names: List<Text> = [],
  sequences: List<List<Event>> = [],
  final_cut: List<Event> = [],
}

pub data Mistake { line: Int, message: Text }

// A sequence may end partway through its last frame. An out point after that frame means its end.
fn apply_trim(take source: Clip, trim: Trim, line: Int) -> Clip {
  if not Fraction.whole(trim.end - 1).is_below(source.length) {
    fail Mistake {
      line,
      message: "the out point is {trim.end} frames in, but the source lasts {source.length}",
    }
  }

  end = Fraction.whole(trim.end)
  source.trimmed(
    Fraction.whole(trim.start),
    if end.is_below(source.length) { end } else { source.length },
  )
}

fn apply_retime(take clip: Clip, retime: Retime, line: Int) -> Clip {
  match retime {
    :speed(factor) => clip.at_speed(factor)
    :reverse => clip.reversed()
    :hold(at, extra) if Fraction.whole(at).is_below(clip.length) => clip.held(at, extra)
    :hold(at, _) => fail Mistake {
      line,
      message: "the hold is {at} frames in, but the clip lasts {clip.length}",
    }
  }
}

fn Event.clip(self, shots: [Shot], sequences: [Clip]) -> Clip {
  var clip = match @source {
    :shot(index) => Clip.of_shot(shots[index])
    :sequence(index) => sequences[index]
  }

  if @trim is some(trim) { clip = apply_trim(clip, trim, @line) }
  for retime in @retimes { clip = apply_retime(clip, retime, @line) }
  clip
}

// Returns the final cut's clips. Fails if a trim or a hold is outside its clip, or the cut is too
// long.
pub fn CutList.final_clips(self) -> List<Clip> {
  claim if succeeds {
    every clip in result { mapping.frame_count(clip) is not none }
  }

  var sequences = List<Clip>()
  for events in @sequences {
    sequences.push(Clip.sequence(events.map(event => event.clip(@shots, sequences))))
  }

  var clips = List<Clip>(), total = 0
  for event in @final_cut {
    clip = event.clip(@shots, sequences)
    if mapping.frame_count(clip) is some(count) and total + count <= max_frames {
      total += count
      clips.push(clip)
    } else {
      fail Mistake {
        line: event.line,
        message: "the final cut is longer than {max_frames.with_commas()} frames",
      }
    }
  }

  clips
}
