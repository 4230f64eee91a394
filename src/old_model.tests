// A slow model of the old mapping, mistakes included. Where the Python traces one frame at a time,
// this lays every clip out as a strip of whole frames, and makes a new strip at each retime.
import ./cut_list { CutList, Event, Retime }
import ./model { Seen }
import ./shot { Frame }

// The old mapping repeats a strip's last frame if it runs off the end.
fn pick(strip: [Seen], index: Int) -> Seen { strip[min(index, strip.size - 1)] }

fn whole(number: F64) -> Int { number.to_int() else panic("too large") }

fn retimed(strip: [Seen], retime: Retime) -> List<Seen> {
  match retime {
    :speed(exact) => {
      speed = exact.numerator.divide_to_float(exact.denominator) else panic("too large")
      count = whole((F64(strip.size) / speed).ceil())
      List.filled_by(count, index => pick(strip, whole((F64(index) * speed).floor())))
    }
    :reverse => strip.reversed()
    :hold(at, extra) => {
      pause = min(at, strip.size - 1)
      strip[..pause] + List.filled(extra, strip[pause]) + strip[pause..]
    }
  }
}

fn strip_of(cuts: CutList, event: Event) -> List<Seen> {
  var strip = match event.source {
    :shot(index) => {
      shot = cuts.shots[index]
      List.filled_by(shot.last - shot.first + 1, offset => Seen {
        frame: Frame { shot, number: shot.first + offset },
        lines: [],
      })
    }
    :sequence(index) => cuts.sequences[index].flat_map(inner => strip_of(cuts, inner))
  }

  if event.trim is some(trim) {
    strip = List.filled_by(trim.end - trim.start, index => pick(strip, trim.start + index))
  }

  for retime in event.retimes { strip = retimed(strip, retime) }
  strip.map(seen => Seen { ..seen, lines: [event.line] + seen.lines })
}

pub fn watch(cuts: CutList) -> List<Seen> {
  cuts.final_cut.flat_map(event => strip_of(cuts, event))
}
