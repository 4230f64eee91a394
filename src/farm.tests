// Generated rendered lists for the shots of a generated edit, and a slow model of what they name.
import ./cut_list { CutList }
import ./shot { Frame }

// Each name's numbers start just before its shot. The last two aren't shots.
pub table Name | written: Str | lowest: Int {
  wide         | "wide"       | 999
  close        | "close"      | 0
  pan          | "pan"        | 999
  sequence     | "reel0"      | 0
  unknown      | "Zed.v2"     | 999
}

type Offset = Int where 0 <= it <= 23
type Step = Int where 1 <= it <= 4
pub data Range { start: Offset, length: Offset, step: Step }
pub type Ranges = List<Range> where 1 <= it.size <= 3
pub type Job = path(Offset) | ranges(Ranges) | retake(Ranges)
pub data Farm { jobs: List<(Name, Job)> }

fn Name.with_ranges(self, ranges: Ranges) -> Text {
  written = ranges.map(range => {
    first = @lowest + range.start
    "{first}-{first + range.length}x{range.step}"
  })

  "{@written} {written.join(",")}"
}

pub fn Farm.write(self) -> Text {
  var text = ""
  for (name, job) in @jobs {
    text.add(match job {
      :path(offset) => "my show/{name.written}.{(name.lowest + offset).zero_pad(4)}.exr\n"
      :ranges(ranges) => "{name.with_ranges(ranges)}\n"
      :retake(ranges) => "retake {name.with_ranges(ranges)}\n"
    })
  }

  text
}

// Whether the name is a shot's, and the range has at least one of its frames.
fn Name.has_frame_in(self, range: Range, cuts: CutList) -> Bool {
  shot = cuts.shots[cuts.shot_names.find(@written) else return false]
  for along in 0..=range.length by range.step {
    if shot.first <= @lowest + range.start + along <= shot.last { return true }
  }

  false
}

// The index of the first job that has to be refused.
pub fn Farm.first_bad_retake(self, cuts: CutList) -> Int? {
  @jobs.find_where(
    ((name, job)) => job is :retake(ranges) and not ranges.all(r => name.has_frame_in(r, cuts))
  )
}

// For each number that's given for this name, whether it's rendered once all the jobs are done.
fn Farm.numbers(self, written: Str) -> Map<Int, Bool> {
  var is_rendered = Map<Int, Bool>()
  for (name, job) in @jobs {
    if name.written != written { continue }
    match job {
      :path(offset) => is_rendered[name.lowest + offset] = true
      :ranges(ranges) | :retake(ranges) => for range in ranges {
        for along in 0..=range.length by range.step {
          is_rendered[name.lowest + range.start + along] = job is :ranges(_)
        }
      }
    }
  }

  is_rendered
}

// The rendered frames that are inside their shots.
pub fn Farm.frames(self, cuts: CutList) -> Set<Frame> {
  var frames = Set<Frame>()
  for shot in cuts.shots {
    for number, is_rendered in @numbers(cuts.shot_names[shot.id]) {
      if is_rendered and shot.first <= number <= shot.last { frames.add(Frame { shot, number }) }
    }
  }

  frames
}

// The numbers that aren't in any shot, upward, after each name that has any, in byte order.
pub fn Farm.strays(self, cuts: CutList) -> List<(Text, List<Int>)> {
  names: List<Text> = ["Zed.v2", "close", "pan", "reel0", "wide"]
  var inside = Set<(Text, Int)>()
  for shot in cuts.shots {
    for number in shot.first..=shot.last { inside.add((cuts.shot_names[shot.id], number)) }
  }

  names
    .map(name => (name, @numbers(name).keys().sorted().filter(n => not inside.has((name, n)))))
    .filter(((_, numbers)) => not numbers.is_empty())
}
