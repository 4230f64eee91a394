// Generated edits, and a slow model of what they show. The model has no fractions, segments or
// directions. It counts time in tiny units, and follows a point just after the start of each frame.
import ./cut_list { CutList, Event, Retime, Source, Trim }
import ./fraction { Fraction }
import ./shot { Frame, Shot }

type Small = Int where 1 <= it <= 3
pub type RetimePlan = speed(top: Small, bottom: Small) | reverse | hold(at: u8, extra: Small)
pub data EventPlan { source: u8, trim: (u8, u8)?, retimes: [RetimePlan?; 3] }
pub type SequencePlan = List<EventPlan> where 1 <= it.size <= 3
pub data Plan { inner: SequencePlan, outer: SequencePlan, final_cut: SequencePlan }

// A plan nests nine speeds at most, so every division is exact and the nudge crosses no boundary.
const nudge: i128 = 6.pow(9)
const one_frame: i128 = nudge * nudge * nudge * nudge

fn terms(speed: Fraction) -> (Int, Int) {
  (
    speed.numerator.to_int() else panic("too large"),
    speed.denominator.to_int() else panic("too large"),
  )
}

fn whole_frames(time: i128) -> Int { Int((time + one_frame - 1) / one_frame) }

fn source_length(cuts: CutList, source: Source) -> i128 {
  match source {
    :shot(index) => (cuts.shots[index].last - cuts.shots[index].first + 1) * one_frame
    :sequence(index) => cuts.sequences[index].sum(event => length(cuts, event, event.retimes))
  }
}

fn length(cuts: CutList, event: Event, retimes: [Retime]) -> i128 {
  var time = source_length(cuts, event.source)
  if event.trim is some(trim) {
    time = min(time, trim.end * one_frame) - trim.start * one_frame
  }

  for retime in retimes {
    match retime {
      :speed(factor) => time = time * terms(factor).1 / terms(factor).0
      :reverse => {}
      :hold(_, extra) => time += extra * one_frame
    }
  }

  time
}

// `lines` are the clip lines that the frame came through.
pub data Seen { frame: Frame, lines: List<Int> }

fn look(cuts: CutList, event: Event, start: i128, outer_lines: [Int]) -> Seen {
  var time = start
  for index, retime in reverse event.retimes {
    time = match retime {
      :speed(factor) => time * terms(factor).0 / terms(factor).1
      :reverse => length(cuts, event, event.retimes[..index]) - time
      :hold(at, _) if time < at * one_frame => time
      :hold(at, extra) if time < (at + extra) * one_frame => at * one_frame + nudge
      :hold(_, extra) => time - extra * one_frame
    }
  }

  if event.trim is some(trim) { time += trim.start * one_frame }
  lines = outer_lines + [event.line]
  match event.source {
    :shot(index) => {
      shot = cuts.shots[index]
      Seen { frame: Frame { shot, number: shot.first + Int(time / one_frame) }, lines }
    }
    :sequence(index) => {
      for inner in cuts.sequences[index] {
        if time < length(cuts, inner, inner.retimes) { return look(cuts, inner, time, lines) }
        time -= length(cuts, inner, inner.retimes)
      }

      panic("past the end of a sequence")
    }
  }
}

pub fn watch(cuts: CutList) -> List<Seen> {
  cuts.final_cut.flat_map(event => {
    count = whole_frames(length(cuts, event, event.retimes))
    List.filled_by(count, tick => look(cuts, event, tick * one_frame + nudge, []))
  })
}

// Brings a plan's numbers into range, so that every plan gives a valid event.
fn planned_event(cuts: CutList, plan: EventPlan, line: Int) -> Event {
  choice = Int(plan.source) % (cuts.sequences.size + cuts.shots.size)
  source: Source = if choice < cuts.sequences.size {
    :sequence(choice)
  } else {
    :shot(choice - cuts.sequences.size)
  }

  var event = Event { line, source, trim: none, retimes: [] }
  if plan.trim is some((from_start, from_end)) {
    count = whole_frames(source_length(cuts, source))
    start = Int(from_start) % count
    event.trim = Trim { start, end: count - Int(from_end) % (count - start) }
  }

  for planned in plan.retimes {
    count = whole_frames(length(cuts, event, event.retimes))
    event.retimes.push(match planned else continue {
      :speed(top, bottom) => :speed(Fraction.whole(top).divided_by(Fraction.whole(bottom)))
      :reverse => :reverse
      :hold(at, extra) => :hold(Int(at) % count, extra)
    })
  }

  event
}

fn planned_events(cuts: CutList, plans: [EventPlan]) -> List<Event> {
  List.filled_by(
    plans.size,
    index => planned_event(cuts, plans[index], cuts.sequences.size * 10 + index),
  )
}

pub fn Plan.cut_list(self) -> CutList {
  var cuts = CutList {
    shots: [Shot { id: 0, first: 1001, last: 1020 }, Shot { id: 1, first: 0, last: 6 }],
    shot_names: ["a", "b"],
  }

  cuts.sequences.push(planned_events(cuts, @inner))
  cuts.sequences.push(planned_events(cuts, @outer))
  cuts.final_cut = planned_events(cuts, @final_cut)
  cuts
}

// Asks of each frame whether it's shown between two cuts, or is just outside all that's shown
// there.
pub fn frames_to_render(cuts: CutList, spare: Int) -> Set<Frame> {
  var frames = Set<Frame>()
  watched = watch(cuts)
  for between_cuts in watched.chunks_by(seen => seen.lines) {
    shot = between_cuts[0].frame.shot
    shown = between_cuts.map(seen => seen.frame.number)
    for number in shot.first..=shot.last {
      is_outside = shown.all(other => other < number) or shown.all(other => other > number)
      is_near = shown.any(other => (other - number).abs() <= spare)
      if shown.has(number) or (is_outside and is_near) { frames.add(Frame { shot, number }) }
    }
  }

  frames
}
