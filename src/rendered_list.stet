// The frames that have really been rendered.
import ./shot { Frame, Shot }
import ./span { Span }

pub const max_strays = 5_184_000

pub data TooManyStrays {}

data Run { shot: Shot, span: Span }

fn Run.has(self, frame: Frame) -> Bool { frame.shot == @shot and @span.has(frame.number) }

fn Run.frames(self) -> List<Frame> {
  claim every frame: Frame { result.has(frame) == @has(frame) }

  numbers = @span.numbers()
  frames = numbers.map(number => Frame { shot: @shot, number })
  prove every frame: Frame {
    frames.has(frame) == (frame.shot == @shot and numbers.has(frame.number))
  }

  frames
}

// Returns those of `frames` that it has.
fn Run.among(self, frames: Set<Frame>) -> List<Frame> {
  claim every frame: Frame { result.has(frame) == (frames.has(frame) and @has(frame)) }

  // A run may be far longer than any cut, so go through whichever is smaller.
  if @span.size() > frames.size {
    frames.filter_map(frame => if @has(frame) { frame } else { none })
  } else {
    @frames().filter(frame => frames.has(frame))
  }
}

// A line says that its frames have been rendered, or takes back their renders so far.
pub type Kind = render | retake

data Mark { kind: Kind, run: Run }

// Whether the last of `marks` to name the frame is of this kind.
spec fn ends_as(marks: [Mark], frame: Frame, kind: Kind) -> Bool {
  any index, mark in marks {
    mark.run.has(frame)
      and mark.kind == kind
      and every later in marks[index + 1..] { not later.run.has(frame) }
  }
}

// A *stray* is a frame whose name is no shot's, or that's outside its shot.
data StrayRun { name: Text, span: Span }

// `marks` are in the order that they were added. `stray_count` counts repeats.
pub type RenderedList { marks: List<Mark>, stray_runs: List<StrayRun>, stray_count: Size }
  claim every mark in @marks {
    mark.run.shot.first <= mark.run.span.first and mark.run.span.last <= mark.run.shot.last
  }

pub fn RenderedList.new() -> RenderedList {
  claim every frame: Frame { not result.has(frame) }
  claim every name: Text, number: Int { not result.has_stray(name, number) }

  RenderedList { marks: [], stray_runs: [], stray_count: 0 }
}

pub spec fn RenderedList.has(self, frame: Frame) -> Bool { ends_as(@marks, frame, :render) }

spec fn RenderedList.ever_marks(self, frame: Frame, kind: Kind) -> Bool {
  any mark in @marks { mark.kind == kind and mark.run.has(frame) }
}

pub spec fn RenderedList.has_stray(self, name: Text, number: Int) -> Bool {
  any run in @stray_runs { run.name == name and run.span.has(number) }
}

fn RenderedList.add_strays(edit self, name: Str, part: Span?) {
  span = part else return
  if span.size() > max_strays - @stray_count { fail TooManyStrays {} }
  @stray_count += span.size()
  @stray_runs.push(StrayRun { name, span })
}

// `named` is the shot that has this name, if there is one.
pub fn RenderedList.add(edit self, name: Str, named: Shot?, span: Span, kind: Kind = :render) {
  // Each number inside the shot is now rendered, or after a retake isn't, whatever came before. No
  // other frame changes.
  claim if succeeds {
    every frame: Frame {
      is_named = named == frame.shot and frame.exists() and span.has(frame.number)
      @has(frame) == if is_named { kind == :render } else { (old self).has(frame) }
    }
  }

  // Each other number becomes a stray, even in a retake.
  claim if succeeds {
    every other: Text, number: Int {
      is_inside = named is some(shot) and shot.first <= number <= shot.last
      @has_stray(other, number)
        == ((old self).has_stray(other, number)
          or (other == name and span.has(number) and not is_inside))
    }
  }

  shot = named else return @add_strays(name, span)
  @add_strays(name, span.between(span.first, shot.first - 1))
  @add_strays(name, span.between(shot.last + 1, span.last))
  if span.between(shot.first, shot.last) is some(inside) {
    @marks.push(Mark { kind, run: Run { shot, span: inside } })
  }
}

// Joins the runs that overlap in step, so that a line costs nothing more for being repeated.
fn RenderedList.joined_runs(self, kind: Kind) -> List<Run> {
  claim every frame: Frame {
    result.any(run => run.has(frame)) == @ever_marks(frame, kind)
  }

  var sorted = @marks.filter_map(mark => if mark.kind == kind { mark.run } else { none })
  sorted.sort_by(
    run => (run.shot.id, run.span.step, run.span.first % run.span.step, run.span.first)
  )

  var runs = List<Run>()
  for index, run in sorted {
    invariant every frame: Frame {
      runs.any(done => done.has(frame)) == sorted[..index].any(done => done.has(frame))
    }

    if runs.last() is some(last)
        and last.shot == run.shot
        and last.span.joined(run.span) is some(span) {
      runs[runs.size - 1].span = span
    } else {
      runs.push(run)
    }
  }

  runs
}

// Returns those of `wanted` that no line has rendered, even before a retake.
fn RenderedList.never_rendered(self, take wanted: Set<Frame>) -> Set<Frame> {
  claim every frame: Frame {
    result.has(frame) == ((old wanted).has(frame) and not @ever_marks(frame, :render))
  }

  runs = @joined_runs(:render)
  for index, run in runs {
    invariant every frame: Frame {
      wanted.has(frame)
        == ((old wanted).has(frame) and not runs[..index].any(done => done.has(frame)))
    }

    // A run may be far longer than any cut, so go through whichever is smaller.
    if run.span.size() > wanted.size {
      wanted.retain(frame => not run.has(frame))
    } else {
      for frame in run.frames() { wanted.swap_remove(frame) }
    }
  }

  wanted
}

// Returns those of `frames` that a retake names, and that aren't rendered again after it.
fn RenderedList.taken_back(self, frames: Set<Frame>) -> Set<Frame> {
  claim every frame: Frame {
    result.has(frame) == (frames.has(frame) and ends_as(@marks, frame, :retake))
  }

  // The order of the lines only matters to the frames that a retake names.
  retakes = @joined_runs(:retake)
  var unsettled = Set<Frame>()
  for index, run in retakes {
    invariant every frame: Frame {
      unsettled.has(frame) == (frames.has(frame) and retakes[..index].any(done => done.has(frame)))
    }

    unsettled.extend(run.among(frames))
  }

  // The last line to name a frame settles it, so one that's repeated later has nothing to settle.
  var taken = Set<Frame>(), seen = Set<Run>()
  for index, mark in reverse @marks {
    invariant every run in seen {
      any done in @marks[index..] { done.run == run }
    }

    invariant every frame: Frame {
      unsettled.has(frame)
        == (frames.has(frame)
          and @ever_marks(frame, :retake)
          and every done in @marks[index..] { not done.run.has(frame) })
    }

    invariant every frame: Frame {
      taken.has(frame) == (frames.has(frame) and ends_as(@marks[index..], frame, :retake))
    }

    if unsettled.is_empty() { break }
    if not seen.add(mark.run) { continue }

    settled = mark.run.among(unsettled)
    spec before = unsettled
    for at, frame in settled {
      invariant every other: Frame {
        unsettled.has(other) == (before.has(other) and not settled[..at].has(other))
      }

      unsettled.swap_remove(frame)
    }

    if mark.kind == :retake { taken.extend(settled) }
  }

  taken
}

// Returns those of `wanted` that aren't rendered.
pub fn RenderedList.lacking(self, take wanted: Set<Frame>) -> Set<Frame> {
  claim every frame: Frame {
    result.has(frame) == ((old wanted).has(frame) and not @has(frame))
  }

  // **No wasted renders.** It never asks for an unwanted frame, or for one again without a retake.
  claim every frame in result {
    (old wanted).has(frame) and if @ever_marks(frame, :render) { @ever_marks(frame, :retake) }
  }

  // **Nothing made up.** A retake never passes for a render.
  claim every frame in old wanted { result.has(frame) or @ever_marks(frame, :render) }

  // This saves a copy of `wanted`.
  if @marks.all(mark => mark.kind == :render) { return @never_rendered(wanted) }

  missing = @never_rendered(wanted)
  taken = @taken_back(wanted.difference(missing))
  missing.union(taken)
}

pub fn RenderedList.frames(self) -> Set<Frame> {
  claim every frame: Frame { result.has(frame) == @has(frame) }

  // No stray is among them, so none can be called needless.
  claim every frame in result { frame.exists() }

  runs = @joined_runs(:render)
  var frames = Set<Frame>()
  for index, run in runs {
    invariant every frame: Frame {
      frames.has(frame) == runs[..index].any(done => done.has(frame))
    }

    frames.extend(run.frames())
  }

  frames.remove_all(@taken_back(frames))
  frames
}

// To be listed like other frames, strays get a stand-in shot for each of `names`.
pub data Strays { names: List<Text> = [], frames: Set<Frame> = Set() }

fn stand_in(id: Size) -> Shot { Shot { id, first: 0, last: 999_999_999 } }

// Whether these are just the list's strays, each of them once, with their names in byte order.
pub spec fn Strays.are_of(self, rendered: RenderedList) -> Bool {
  (every later in 1..@names.size { @names[later - 1] < @names[later] })
    and (every frame in @frames {
      frame.shot == stand_in(frame.shot.id)
        and frame.shot.id < @names.size
        and rendered.has_stray(@names[frame.shot.id], frame.number)
    })
    and every name: Text, number: Int {
      if rendered.has_stray(name, number) { @has(name, number) }
    }
}

pub spec fn Strays.has(self, name: Text, number: Int) -> Bool {
  any id, known in @names {
    known == name and @frames.has(Frame { shot: stand_in(id), number })
  }
}

pub fn RenderedList.strays(self) -> Strays {
  claim result.are_of(self)

  sorted = @stray_runs.sorted_by(run => run.name[..])
  var strays = Strays {}
  for index, run in sorted {
    invariant strays.names.last() == sorted[..index].last()?.name
    invariant every frame in strays.frames {
      frame.shot == stand_in(frame.shot.id)
        and frame.shot.id < strays.names.size
        and @has_stray(strays.names[frame.shot.id], frame.number)
    }

    invariant every done in sorted[..index] {
      every number: Int {
        if done.span.has(number) { strays.has(done.name, number) }
      }
    }

    spec before = strays
    if strays.names.last() != run.name { strays.names.push(run.name) }
    shot = stand_in(strays.names.size - 1)
    strays.frames.extend(Run { shot, span: run.span }.frames())
    prove every name: Text, number: Int {
      if before.has(name, number) { strays.has(name, number) }
    }

    prove every number: Int {
      if run.span.has(number) { strays.frames.has(Frame { shot, number }) }
    }

    prove every number: Int {
      if run.span.has(number) { strays.has(run.name, number) }
    }
  }

  strays
}
