// Generated rendered lists for the shots of a generated edit, and a slow model of what they name.
import ./cut_list { CutList }
import ./shot { Frame }

// Each name's numbers start just before its shot. The last two aren't shots.
pub table Name | written: Str | lowest: Int {
  wide         | "wide"       | 999
  close        | "close"      | 0
  pan          | "pan"        | 999
  sequence     | "reel0"      | 0
  unknown      | "Zed.v2"     | 999
}

type Offset = Int where 0 <= it <= 23
type Step = Int where 1 <= it <= 4
pub data Range { start: Offset, length: Offset, step: Step }
pub type Ranges = List<Range> where 1 <= it.size <= 3
pub type Job = path(Offset) | ranges(Ranges)
pub data Farm { jobs: List<(Name, Job)> }

pub fn Farm.write(self) -> Text {
  var text = ""
  for (name, job) in @jobs {
    text.add(match job {
      :path(offset) => "my show/{name.written}.{(name.lowest + offset).zero_pad(4)}.exr\n"
      :ranges(ranges) => {
        written = ranges.map(range => {
          first = name.lowest + range.start
          "{first}-{first + range.length}x{range.step}"
        })

        "{name.written} {written.join(",")}\n"
      }
    })
  }

  text
}

// Every number that's given for this name, once each and upward.
fn Farm.numbers(self, written: Str) -> List<Int> {
  var numbers = Set<Int>()
  for (name, job) in @jobs {
    if name.written != written { continue }
    match job {
      :path(offset) => numbers.add(name.lowest + offset)
      :ranges(ranges) => for range in ranges {
        for along in 0..=range.length by range.step {
          numbers.add(name.lowest + range.start + along)
        }
      }
    }
  }

  numbers.keys().sorted()
}

// The frames that are inside their shots.
pub fn Farm.frames(self, cuts: CutList) -> Set<Frame> {
  var frames = Set<Frame>()
  for shot in cuts.shots {
    for number in @numbers(cuts.shot_names[shot.id]) {
      if shot.first <= number <= shot.last { frames.add(Frame { shot, number }) }
    }
  }

  frames
}

// The other numbers, after each name that has any, in byte order.
pub fn Farm.strays(self, cuts: CutList) -> List<(Text, List<Int>)> {
  names: List<Text> = ["Zed.v2", "close", "pan", "reel0", "wide"]
  inside = @frames(cuts).map(frame => (cuts.shot_names[frame.shot.id], frame.number))
  names
    .map(name => (name, @numbers(name).filter(number => not inside.has((name, number)))))
    .filter(((_, numbers)) => not numbers.is_empty())
}
