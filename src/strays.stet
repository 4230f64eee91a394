// A *stray* is a frame in a rendered list whose name is no shot's, or that's outside its shot.
import ./run { Run }
import ./shot { Frame, Shot }
import ./span { Span }

pub const max_strays = 5_184_000

pub data TooManyStrays {}

data StrayRun { name: Text, span: Span }

// `count` includes repeats.
pub type Strays { runs: List<StrayRun>, count: Size }

pub fn Strays.new() -> Strays { Strays { runs: [], count: 0 } }

pub spec fn Strays.has(self, name: Text, number: Int) -> Bool {
  any run in @runs { run.name == name and run.span.has(number) }
}

pub fn Strays.add(edit self, name: Str, part: Span?) {
  span = part else return
  if span.size() > max_strays - @count { fail TooManyStrays {} }
  @count += span.size()
  @runs.push(StrayRun { name, span })
}

// To be listed like other frames, strays get a stand-in shot for each of `names`.
pub data Layout { names: List<Text> = [], frames: Set<Frame> = Set() }

fn stand_in(id: Size) -> Shot { Shot { id, first: 0, last: 999_999_999 } }

// Whether it has just these strays, each of them once, with their names in byte order.
pub spec fn Layout.is_of(self, strays: Strays) -> Bool {
  (every later in 1..@names.size { @names[later - 1] < @names[later] })
    and (every frame in @frames {
      frame.shot == stand_in(frame.shot.id)
        and frame.shot.id < @names.size
        and strays.has(@names[frame.shot.id], frame.number)
    })
    and every name: Text, number: Int {
      if strays.has(name, number) { @has(name, number) }
    }
}

pub spec fn Layout.has(self, name: Text, number: Int) -> Bool {
  any id, known in @names {
    known == name and @frames.has(Frame { shot: stand_in(id), number })
  }
}

pub fn Strays.layout(self) -> Layout {
  claim result.is_of(self)

  sorted = @runs.sorted_by(run => run.name[..])
  var layout = Layout {}
  for index, run in sorted {
    invariant layout.names.last() == sorted[..index].last()?.name
    invariant every frame in layout.frames {
      frame.shot == stand_in(frame.shot.id)
        and frame.shot.id < layout.names.size
        and @has(layout.names[frame.shot.id], frame.number)
    }

    invariant every done in sorted[..index] {
      every number: Int {
        if done.span.has(number) { layout.has(done.name, number) }
      }
    }

    spec before = layout
    if layout.names.last() != run.name { layout.names.push(run.name) }
    shot = stand_in(layout.names.size - 1)
    layout.frames.extend(Run { shot, span: run.span }.frames())
    prove every name: Text, number: Int {
      if before.has(name, number) { layout.has(name, number) }
    }

    prove every number: Int {
      if run.span.has(number) { layout.frames.has(Frame { shot, number }) }
    }

    prove every number: Int {
      if run.span.has(number) { layout.has(run.name, number) }
    }
  }

  layout
}
