// Generated edits, and a slow model of what they show. The model has no fractions, segments or
// directions. It counts time in tiny units, and follows a point just after the start of each frame.
import big { Integer }
import ./cut_list { CutList, Event, Retime, Source, Trim }
import ./fraction { Fraction }
import ./shot { Frame, Shot }

// Small terms often land exactly on a boundary, and the others soon outgrow 64 bits.
type Small = Int where 1 <= it <= 3
type Term = Int where 1 <= it <= 25
type Hundredths = Int where 10_00 <= it <= 500_00

pub type RetimePlan =
  | speed(top: Small, bottom: Small)
  | ratio(top: Term, bottom: Term)
  | percent(Hundredths)
  | reverse
  | hold(at: u8, extra: Small)

pub data EventPlan { source: u8, trim: (u8, u8)?, retimes: [RetimePlan?; 3] }
pub type SequencePlan = List<EventPlan> where 1 <= it.size <= 3
pub data Plan { inner: SequencePlan, outer: SequencePlan, final_cut: SequencePlan }

data Model { cuts: CutList, nudge: Integer, one_frame: Integer }

// The nudge is a multiple of every speed's terms, so each division is exact, and it's such a small
// part of a frame that it crosses no boundary.
fn Model.new(cuts: CutList) -> Model {
  var nudge = Integer.from_int(2)
  for event in cuts.sequences.flat_map(events => events) + cuts.final_cut {
    for retime in event.retimes {
      if retime is :speed(factor) { nudge = nudge.mul(factor.numerator).mul(factor.denominator) }
    }
  }

  Model { cuts, nudge, one_frame: nudge.pow(4) }
}

fn divide(time: Integer, divisor: Integer) -> Integer {
  division = time.div_rem_floor(divisor) else panic("not zero")
  if not division.remainder.is_zero() { panic("the model's units are too coarse") }
  division.quotient
}

fn is_less(time: Integer, other: Integer) -> Bool { time.compare(other) < 0 }

fn Model.time(self, frames: Int) -> Integer { @one_frame.mul_int(frames) }

fn Model.frames(self, time: Integer, rounding: Round) -> Int {
  (time.div_rounded(@one_frame, rounding) else panic("not zero")).to_int() else panic("too long")
}

fn Model.source_length(self, source: Source) -> Integer {
  match source {
    :shot(index) => @time(@cuts.shots[index].last - @cuts.shots[index].first + 1)
    :sequence(index) => {
      var total = @time(0)
      for event in @cuts.sequences[index] { total = total.add(@length(event, event.retimes)) }
      total
    }
  }
}

fn Model.length(self, event: Event, retimes: [Retime]) -> Integer {
  var time = @source_length(event.source)
  if event.trim is some(trim) {
    if is_less(@time(trim.end), time) { time = @time(trim.end) }
    time = time.sub(@time(trim.start))
  }

  for retime in retimes {
    match retime {
      :speed(factor) => time = divide(time.mul(factor.denominator), factor.numerator)
      :reverse => {}
      :hold(_, extra) => time = time.add(@time(extra))
    }
  }

  time
}

// `lines` are the clip lines that the frame came through.
pub data Seen { frame: Frame, lines: List<Int> }

fn Model.look(self, event: Event, start: Integer, outer_lines: [Int]) -> Seen {
  var time = start
  for index, retime in reverse event.retimes {
    time = match retime {
      :speed(factor) => divide(time.mul(factor.numerator), factor.denominator)
      :reverse => @length(event, event.retimes[..index]).sub(time)
      :hold(at, _) if is_less(time, @time(at)) => time
      :hold(at, extra) if is_less(time, @time(at + extra)) => @time(at).add(@nudge)
      :hold(_, extra) => time.sub(@time(extra))
    }
  }

  if event.trim is some(trim) { time = time.add(@time(trim.start)) }
  lines = outer_lines + [event.line]
  match event.source {
    :shot(index) => {
      shot = @cuts.shots[index]
      Seen { frame: Frame { shot, number: shot.first + @frames(time, :floor) }, lines }
    }
    :sequence(index) => {
      for inner in @cuts.sequences[index] {
        length = @length(inner, inner.retimes)
        if is_less(time, length) { return @look(inner, time, lines) }
        time = time.sub(length)
      }

      panic("past the end of a sequence")
    }
  }
}

pub fn watch(cuts: CutList) -> List<Seen> {
  model = Model(cuts)
  cuts.final_cut.flat_map(
    event => List.filled_by(
      frame_count(cuts, event),
      tick => model.look(event, model.time(tick).add(model.nudge), []),
    )
  )
}

fn frame_count(cuts: CutList, event: Event) -> Int {
  model = Model(CutList { ..cuts, final_cut: [event] })
  model.frames(model.length(event, event.retimes), :ceiling)
}

// A speed that would slow a clip of `count` frames down past `longest` is turned upside down.
fn planned_speed(top: Int, bottom: Int, count: Int, longest: Int) -> Retime {
  is_too_slow = top < bottom and count * bottom > longest * top
  (above, below) = if is_too_slow { (bottom, top) } else { (top, bottom) }
  :speed(Fraction.whole(above).divided_by(Fraction.whole(below)))
}

// Brings a plan's numbers into range, so that every plan gives a valid event.
fn planned_event(cuts: CutList, plan: EventPlan, line: Int, longest: Int) -> Event {
  choice = Int(plan.source) % (cuts.sequences.size + cuts.shots.size)
  source: Source = if choice < cuts.sequences.size {
    :sequence(choice)
  } else {
    :shot(choice - cuts.sequences.size)
  }

  var event = Event { line, source, trim: none, retimes: [] }
  if plan.trim is some((from_start, from_end)) {
    count = frame_count(cuts, event)
    start = Int(from_start) % count
    event.trim = Trim { start, end: count - Int(from_end) % (count - start) }
  }

  for planned in plan.retimes {
    count = frame_count(cuts, event)
    event.retimes.push(match planned else continue {
      :speed(top, bottom) => planned_speed(top, bottom, count, longest)
      :ratio(top, bottom) => planned_speed(top, bottom, count, longest)
      :percent(hundredths) => planned_speed(hundredths, 100_00, count, longest)
      :reverse => :reverse
      :hold(at, extra) => :hold(Int(at) % count, extra)
    })
  }

  event
}

fn planned_events(cuts: CutList, plans: [EventPlan], longest: Int) -> List<Event> {
  List.filled_by(
    plans.size,
    index => planned_event(cuts, plans[index], (cuts.sequences.size + 1) * 10 + index, longest),
  )
}

// Two of the shots have the same frame numbers, and the names aren't in alphabetical order.
pub fn Plan.cut_list(self, longest: Int = 300) -> CutList {
  var cuts = CutList {
    shots: [
      Shot { id: 0, first: 1001, last: 1020 },
      Shot { id: 1, first: 0, last: 6 },
      Shot { id: 2, first: 1001, last: 1020 },
    ],
    shot_names: ["wide", "close", "pan"],
  }

  cuts.sequences.push(planned_events(cuts, @inner, longest))
  cuts.sequences.push(planned_events(cuts, @outer, longest))
  cuts.final_cut = planned_events(cuts, @final_cut, longest)
  cuts
}

// Asks of each frame whether it's shown between two cuts, or is just outside all that's shown
// there.
pub fn frames_to_render(watched: [Seen], spare: Int) -> Set<Frame> {
  var frames = Set<Frame>()
  for between_cuts in watched.chunks_by(seen => seen.lines) {
    shot = between_cuts[0].frame.shot
    shown = between_cuts.map(seen => seen.frame.number)
    for number in shot.first..=shot.last {
      is_outside = shown.all(other => other < number) or shown.all(other => other > number)
      is_near = shown.any(other => (other - number).abs() <= spare)
      if shown.has(number) or (is_outside and is_near) { frames.add(Frame { shot, number }) }
    }
  }

  frames
}

// Returns the start and end of each run of frames that come through the same clip lines, and aren't
// rendered.
pub fn holes(watched: [Seen], rendered: Set<Frame>) -> List<(Int, Int)> {
  var found = List<(Int, Int)>(), start = 0
  for alike in watched.chunks_by(seen => (seen.lines, rendered.has(seen.frame))) {
    if not rendered.has(alike[0].frame) { found.push((start, start + alike.size)) }
    start += alike.size
  }

  found
}
