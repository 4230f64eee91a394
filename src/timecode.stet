// Timecodes, and the old Python module's reader for them, which timecode.py calls.
import ./shot { FrameCount }
import ./timeline { Dropped, PerSecond, Timeline }

pub data InvalidTimecode { reason: Text }

pub port Timecodes {
  // The frame rates that it knows, such as "23.976".
  rates() readonly -> List<Text>

  // Returns the frames in a timecode's second, and the labels that drop-frame skips in a minute.
  counting(rate: Str) readonly -> (PerSecond, Dropped)

  // Returns how many frames after 00:00:00:00 a timecode is, at one of those rates.
  frames(timecode: Str, rate: Str) readonly -> FrameCount fails InvalidTimecode
}

pub table Kind | label: Str {
  drop_frame   | "drop-frame"
  non_drop     | "non-drop"
}

// `frames` is private, so that a timecode can only be measured by `frames_after`.
pub type Timecode {
  pub readonly word: Text,
  pub readonly line: Int,
  pub readonly kind: Kind,
  frames: FrameCount,
}

pub fn Timecode.read(word: Str, rate: Str, line: Int) -> Timecode {
  frames = Timecodes.frames(word, rate)
  Timecode { word, line, kind: if word.has(';') { :drop_frame } else { :non_drop }, frames }
}

// With no `start`, this counts from 00:00:00:00, which is the same frame in both kinds.
pub fn Timecode.frames_after(self, start: Timecode?) -> Int {
  // The two kinds drift apart by 108 frames an hour at 29.97.
  proved require if start is some(other) { other.kind == @kind }

  @frames - (start?.frames else 0)
}

// With no `start`, it starts at 00:00:00:00, and is non-drop.
pub fn timeline_from(start: Timecode?, rate: Str) -> Timeline {
  (per_second, dropped) = Timecodes.counting(rate)
  Timeline {
    start: start?.frames_after(none) else 0,
    per_second,
    dropped: if start?.kind == Kind.drop_frame { dropped } else { 0 },
  }
}
