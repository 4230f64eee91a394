// Settles which frames have really been rendered, after any retakes.
import ./run { Run }
import ./shot { Frame, Shot }
import ./span { Span }
import ./strays { Strays }

// A line says that its frames have been rendered, or takes back their renders so far.
pub type Kind = render | retake

// What one range or path says about the frames that it names inside its shot.
data Mark { kind: Kind, run: Run }

// Whether the last of `marks` to name the frame is of this kind.
spec fn ends_as(marks: [Mark], frame: Frame, kind: Kind) -> Bool {
  any index, mark in marks {
    mark.run.has(frame)
      and mark.kind == kind
      and every later in marks[index + 1..] { not later.run.has(frame) }
  }
}

// `marks` are in the order that they were added.
pub type RenderedList { marks: List<Mark>, pub readonly strays: Strays }
  claim every mark in @marks {
    mark.run.shot.first <= mark.run.span.first and mark.run.span.last <= mark.run.shot.last
  }

pub fn RenderedList.new() -> RenderedList {
  claim every frame: Frame { not result.has(frame) }
  claim every name: Text, number: Int { not result.strays.has(name, number) }

  RenderedList { marks: [], strays: Strays() }
}

pub spec fn RenderedList.has(self, frame: Frame) -> Bool { ends_as(@marks, frame, :render) }

spec fn RenderedList.ever_marks(self, frame: Frame, kind: Kind) -> Bool {
  any mark in @marks { mark.kind == kind and mark.run.has(frame) }
}

// `named` is the shot that has this name, if there is one.
pub fn RenderedList.add(edit self, name: Str, named: Shot?, span: Span, kind: Kind = :render) {
  // Each number inside the shot is now rendered, or after a retake isn't, whatever came before. No
  // other frame changes.
  claim if succeeds {
    every frame: Frame {
      is_named = named == frame.shot and frame.exists() and span.has(frame.number)
      @has(frame) == if is_named { kind == :render } else { (old self).has(frame) }
    }
  }

  // Each other number becomes a stray, even in a retake.
  claim if succeeds {
    every other: Text, number: Int {
      is_inside = named is some(shot) and shot.first <= number <= shot.last
      @strays.has(other, number)
        == ((old self).strays.has(other, number)
          or (other == name and span.has(number) and not is_inside))
    }
  }

  shot = named else return @strays.add(name, span)
  @strays.add(name, span.between(span.first, shot.first - 1))
  @strays.add(name, span.between(shot.last + 1, span.last))
  if span.between(shot.first, shot.last) is some(inside) {
    @marks.push(Mark { kind, run: Run { shot, span: inside } })
  }
}

// Joins the runs that overlap in step, so that a line costs nothing more for being repeated.
fn RenderedList.joined_runs(self, kind: Kind) -> List<Run> {
  claim every frame: Frame {
    result.any(run => run.has(frame)) == @ever_marks(frame, kind)
  }

  var sorted = @marks.filter_map(mark => if mark.kind == kind { mark.run } else { none })
  sorted.sort_by(
    run => (run.shot.id, run.span.step, run.span.first % run.span.step, run.span.first)
  )

  var runs = List<Run>()
  for index, run in sorted {
    invariant every frame: Frame {
      runs.any(done => done.has(frame)) == sorted[..index].any(done => done.has(frame))
    }

    if runs.last() is some(last)
        and last.shot == run.shot
        and last.span.joined(run.span) is some(span) {
      runs[runs.size - 1].span = span
    } else {
      runs.push(run)
    }
  }

  runs
}

// Returns those of `wanted` that no line has rendered. One that was rendered and then taken back
// isn't among them.
fn RenderedList.with_no_render_mark(self, take wanted: Set<Frame>) -> Set<Frame> {
  claim every frame: Frame {
    result.has(frame) == ((old wanted).has(frame) and not @ever_marks(frame, :render))
  }

  runs = @joined_runs(:render)
  for index, run in runs {
    invariant every frame: Frame {
      wanted.has(frame)
        == ((old wanted).has(frame) and not runs[..index].any(done => done.has(frame)))
    }

    run.remove_from(edit wanted)
  }

  wanted
}

// Returns those of `frames` that a retake names, and that aren't rendered again after it.
fn RenderedList.taken_back(self, frames: Set<Frame>) -> Set<Frame> {
  claim every frame: Frame {
    result.has(frame) == (frames.has(frame) and ends_as(@marks, frame, :retake))
  }

  // The order of the lines only matters to the frames that a retake names.
  retakes = @joined_runs(:retake)
  var unsettled = Set<Frame>()
  for index, run in retakes {
    invariant every frame: Frame {
      unsettled.has(frame) == (frames.has(frame) and retakes[..index].any(done => done.has(frame)))
    }

    unsettled.extend(run.among(frames))
  }

  // The last line to name a frame settles it, so one that's repeated later has nothing to settle.
  var taken = Set<Frame>(), seen = Set<Run>()
  for index, mark in reverse @marks {
    invariant every run in seen {
      any done in @marks[index..] { done.run == run }
    }

    invariant every frame: Frame {
      unsettled.has(frame)
        == (frames.has(frame)
          and @ever_marks(frame, :retake)
          and every done in @marks[index..] { not done.run.has(frame) })
    }

    invariant every frame: Frame {
      taken.has(frame) == (frames.has(frame) and ends_as(@marks[index..], frame, :retake))
    }

    if unsettled.is_empty() { break }
    if not seen.add(mark.run) { continue }

    settled = mark.run.among(unsettled)
    spec before = unsettled
    for at, frame in settled {
      invariant every other: Frame {
        unsettled.has(other) == (before.has(other) and not settled[..at].has(other))
      }

      unsettled.swap_remove(frame)
    }

    if mark.kind == :retake { taken.extend(settled) }
  }

  taken
}

// Returns those of `wanted` that aren't rendered.
pub fn RenderedList.lacking(self, take wanted: Set<Frame>) -> Set<Frame> {
  claim every frame: Frame {
    result.has(frame) == ((old wanted).has(frame) and not @has(frame))
  }

  // **No wasted renders.** It never asks for an unwanted frame, or for one again without a retake.
  claim every frame in result {
    (old wanted).has(frame) and if @ever_marks(frame, :render) { @ever_marks(frame, :retake) }
  }

  // **Nothing made up.** A retake never passes for a render.
  claim every frame in old wanted { result.has(frame) or @ever_marks(frame, :render) }

  // This saves a copy of `wanted`.
  if @marks.all(mark => mark.kind == :render) { return @with_no_render_mark(wanted) }

  missing = @with_no_render_mark(wanted)
  taken = @taken_back(wanted.difference(missing))
  missing.union(taken)
}

pub fn RenderedList.frames(self) -> Set<Frame> {
  claim every frame: Frame { result.has(frame) == @has(frame) }

  // No stray is among them, so none can be called needless.
  claim every frame in result { frame.exists() }

  runs = @joined_runs(:render)
  var frames = Set<Frame>()
  for index, run in runs {
    invariant every frame: Frame {
      frames.has(frame) == runs[..index].any(done => done.has(frame))
    }

    frames.extend(run.frames())
  }

  frames.remove_all(@taken_back(frames))
  frames
}
