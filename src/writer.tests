// Writes a generated edit as an editor would, for the tests that start from text. It finds each
// timecode by counting labels one at a time, so it shares no formula with the Python reader.
import ./cut_list { CutList, Event, Retime }
import ./fraction { Fraction }
import ./timeline { Timeline }

pub table Rate | written: Str | per_second: Int | dropped: Int {
  film_ntsc    | "23.976"     | 24              | 0
  film         | "24"         | 24              | 0
  pal          | "25"         | 25              | 0
  ntsc         | "29.97"      | 30              | 0
  ntsc_drop    | "29.97"      | 30              | 2
  video        | "30"         | 30              | 0
  double_film  | "48"         | 48              | 0
  double_pal   | "50"         | 50              | 0
  double_ntsc  | "59.94"      | 60              | 0
  double_drop  | "59.94"      | 60              | 4
  double_video | "60"         | 60              | 0
}

// A shot starts `lead` frames before the end of this minute of the day, so that it often runs into
// the next. The last minute is left out, since timecodes end with it.
pub data Start { minute: Minute, lead: Lead }
type Minute = Int where 0 <= it < 24 * 60 - 1
type Lead = Int where 1 <= it <= 12

pub type Notation = ratio | decimal | percent

// All that a cut list's text has besides its edit. `starts` has one for each shot.
pub data Style { rate: Rate, starts: [Start?; 3], notation: Notation, final_start: Start? = none }

data Label { minute: Int = 0, second: Int = 0, frame: Int = 0 }

fn Label.next(self, rate: Rate) -> Label {
  if @frame + 1 < rate.per_second { return Label { ..self, frame: @frame + 1 } }
  if @second < 59 { return Label { minute: @minute, second: @second + 1 } }
  minute = @minute + 1
  Label { minute, frame: if minute % 10 == 0 { 0 } else { rate.dropped } }
}

fn Style.timecode(self, start: Start?, frames: Int) -> Text {
  var label = Label {}
  if start is some(at) {
    label = Label { minute: at.minute, second: 59, frame: @rate.per_second - at.lead }
  }

  for _ in 0..frames { label = label.next(@rate) }
  time = [label.minute / 60, label.minute % 60, label.second].map(part => part.zero_pad(2))
  "{time.join(":")}{if @rate.dropped > 0 { ";" } else { ":" }}{label.frame.zero_pad(2)}"
}

pub fn Style.non_drop(self) -> Style {
  rate = Rate.all.first_where(rate => rate.written == @rate.written and rate.dropped == 0)
    else panic("each rate has a non-drop form")
  Style { ..self, rate }
}

pub fn Style.final_timecode(self, tick: Int) -> Text {
  if @final_start is none {
    @non_drop().timecode(none, tick)
  } else {
    @timecode(@final_start, tick)
  }
}

pub fn Style.timeline(self) -> Timeline {
  per_second = @rate.per_second
  at = @final_start else return Timeline { start: 0, per_second, dropped: 0 }
  var frames = 0
  for minute in 0..=at.minute {
    frames += 60 * per_second - if minute % 10 == 0 { 0 } else { @rate.dropped }
  }

  Timeline { start: frames - at.lead, per_second, dropped: @rate.dropped }
}

// What the text of this edit should read back as.
pub fn Style.timed(self, cuts: CutList) -> CutList { CutList { ..cuts, timeline: @timeline() } }

// A speed that has no short decimal is written as a ratio, whatever the notation. So is one that's
// too large to be a bare decimal.
fn Style.speed(self, speed: Fraction) -> Text {
  top = speed.numerator.to_int() else panic("too large")
  bottom = speed.denominator.to_int() else panic("too large")
  if 10_000 % bottom != 0 { return "{top}/{bottom}" }

  digits = top * 10_000 / bottom
  match @notation {
    :decimal if top < 10 * bottom => "{digits / 10_000}.{(digits % 10_000).zero_pad(4)}"
    :ratio | :decimal => "{top}/{bottom}"
    :percent => "{digits / 100}.{(digits % 100).zero_pad(2)}%"
  }
}

fn Style.retime(self, retime: Retime) -> Text {
  match retime {
    :speed(factor) => "speed {@speed(factor)}"
    :reverse => "reverse"
    :hold(at, extra) => "hold {@timecode(none, at)} for {extra}"
  }
}

fn Style.clip_line(self, cuts: CutList, event: Event) -> Text {
  var line = "  clip ", start: Start? = none
  match event.source {
    :shot(index) => {
      line.add(cuts.shot_names[index])
      start = @starts[index]
    }
    :sequence(index) => line.add("reel{index}")
  }

  if event.trim is some(trim) {
    line.add(" {@timecode(start, trim.start)} {@timecode(start, trim.end)}")
  }

  for retime in event.retimes { line.add(" {@retime(retime)}") }
  line
}

// Blank lines put each clip on the line that its event names.
pub fn Style.write(self, cuts: CutList) -> Text {
  var lines: List<Text> = ["rate {@rate.written}"]
  for shot in cuts.shots {
    start = @starts[shot.id]
    at = if start is none { "" } else { " at {@timecode(start, 0)}" }
    lines.push("shot {cuts.shot_names[shot.id]} {shot.first}-{shot.last}{at}")
  }

  final_line = if @final_start is none { "final" } else { "final at {@final_timecode(0)}" }
  for index, events in cuts.sequences + [cuts.final_cut] {
    lines.push(if index < cuts.sequences.size { "sequence reel{index}" } else { final_line })
    for event in events {
      lines.grow_to(event.line - 1, "")
      lines.push(@clip_line(cuts, event))
    }
  }

  lines.join("\n")
}

// A timecode in a cut list's text. `owner` is the name of its shot or sequence, or "hold" or
// "final".
pub data Written { owner: Text, line: Int, word: Text }

// Writes an edit with both kinds of timecode, and lists them in order. `is_drop_frame` chooses the
// kind of each, by its owner and its position in that list. The style's rate has to be drop-frame.
pub fn Style.write_mixed(
  self,
  cuts: CutList,
  is_drop_frame: fn(Str, Int) -> Bool,
) -> (Text, List<Written>) {
  (drop_frame, non_drop) = (@write(cuts), @non_drop().write(cuts))

  var text = "", timecodes = List<Written>()
  for index, line in non_drop.lines() {
    (words, others) = (line.words().list(), drop_frame.lines()[index].words().list())
    for position in 0..words.size {
      var word = words[position]
      if word.contains(":") {
        owner = if words[position - 1] == "hold" {
          "hold"
        } else if words[0] == "final" {
          "final"
        } else {
          words[1]
        }

        if is_drop_frame(owner, timecodes.size) { word = others[position] }
        timecodes.push(Written { owner, line: index + 1, word })
      }

      text.add("{word} ")
    }

    text.add("\n")
  }

  (text, timecodes)
}
