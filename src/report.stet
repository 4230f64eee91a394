// The text that each command prints.
import ./clip { Clip }
import ./comparison { Comparison }
import ./frame_ranges { Range }
import ./mapping
import ./shot { Frame }

// A line for each frame of the final cut, counted from 0, with the shot and frame that it shows.
pub fn frames(clips: [Clip], shot_names: [Text]) -> Text {
  var text = ""
  for position, frame in clips.flat_map(clip => mapping.frames(clip)) {
    text.add("{position} {shot_names[frame.shot.id]} {frame.number}\n")
  }

  text
}

fn shot_line(ranges: [Range], shot_names: [Text]) -> Text {
  written = ranges.map(range => "{range}").join(",")
  "{shot_names[ranges[0].shot.id]} {written}\n"
}

// A line of ranges for each shot that has any of these frames.
pub fn list(wanted: Set<Frame>, shot_names: [Text], indent: Str = "") -> Text {
  ranges = frame_ranges.of(wanted)
  lines = ranges.chunks_by(range => range.shot)
  lines.map(of_shot => indent + shot_line(of_shot, shot_names)).join("")
}

fn section(title: Str, found: Set<Frame>, shot_names: [Text]) -> Text {
  "{title}: {found.size.with_noun("frame", "frames")}\n" + list(found, shot_names, indent: "  ")
}

pub fn differences(comparison: Comparison, shot_names: [Text]) -> Text {
  section("never rendered, on screen", comparison.missed_on_screen, shot_names)
    + section("never rendered, spare", comparison.missed_spare, shot_names)
    + section("rendered needlessly", comparison.needless, shot_names)
}
