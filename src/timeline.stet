// Writes the timecodes of the final cut's frames.
import ./shot { FrameCount }

pub type PerSecond = Int where 24 <= it <= 60
pub type Dropped = Int where 0 <= it <= 4

// `start` is how many frames after 00:00:00:00 the final cut starts. Drop-frame skips the first
// `dropped` labels of each minute but every tenth, and non-drop skips none.
pub data Timeline { start: FrameCount, per_second: PerSecond, dropped: Dropped }

// Hours count on past 23.
pub data Label { hours: Int, minutes: Int, seconds: Int, frames: Int }

// Whether the label is one that the timeline uses, and has `count` of those before it.
pub spec fn Timeline.counts(self, label: Label, count: Int) -> Bool {
  minutes = label.hours * 60 + label.minutes
  skipped = @dropped * (minutes - minutes / 10)
  is_skipped = minutes % 10 != 0 and label.seconds == 0 and label.frames < @dropped
  label.hours >= 0
    and 0 <= label.minutes < 60
    and 0 <= label.seconds < 60
    and 0 <= label.frames < @per_second
    and not is_skipped
    and count == (minutes * 60 + label.seconds) * @per_second + label.frames - skipped
}

fn Timeline.label(self, count: Size) -> Label {
  claim @counts(result, count)

  short_minute = 60 * @per_second - @dropped
  ten_minutes = 10 * short_minute + @dropped
  (tens, in_ten) = (count / ten_minutes, count % ten_minutes)
  units = if in_ten < @dropped { 0 } else { (in_ten - @dropped) / short_minute }
  (minutes, in_minute) = (tens * 10 + units, in_ten - units * short_minute)
  Label {
    hours: minutes / 60,
    minutes: minutes % 60,
    seconds: in_minute / @per_second,
    frames: in_minute % @per_second,
  }
}

spec fn Timeline.spelling(self, label: Label) -> [u8] {
  zero_padded(label.hours, 2)
    + ":"
    + zero_padded(label.minutes, 2)
    + ":"
    + zero_padded(label.seconds, 2)
    + (if @dropped > 0 { ";" } else { ":" })
    + zero_padded(label.frames, 2)
}

// Whether the text is the timecode of this frame of the final cut, counted from 0.
pub spec fn Timeline.is_timecode_of(self, text: [u8], tick: Int) -> Bool {
  any label: Label { @counts(label, @start + tick) and text == @spelling(label) }
}

pub fn Timeline.timecode(self, tick: Size) -> Text {
  claim @is_timecode_of(result, tick)

  Label { hours, minutes, seconds, frames } = @label(@start + tick)
  mark = if @dropped > 0 { ";" } else { ":" }
  "{hours.zero_pad(2)}:{minutes.zero_pad(2)}:{seconds.zero_pad(2)}{mark}{frames.zero_pad(2)}"
}
