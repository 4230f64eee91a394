// The text that each command prints.
import ./clip { Clip }
import ./comparison { Comparison }
import ./frame_ranges { Line }
import ./holes { Showing }
import ./mapping
import ./playhead { Ticks }
import ./shot { Frame, Shot }
import ./strays
import ./timeline { Timeline }

spec fn name_of(shot: Shot, shot_names: [Text]) -> [u8] { (shot_names.get(shot.id) else "").bytes }

spec fn numbered(shown: [Frame], shot_names: [Text]) -> [u8] {
  frame = shown.last() else return []
  position = shown.size - 1
  numbered(shown[..position], shot_names)
    + signed_decimal(position)
    + " "
    + name_of(frame.shot, shot_names)
    + " "
    + signed_decimal(frame.number)
    + "\n"
}

// Whether the text has a numbered line for each frame of each clip in turn, and nothing else.
pub spec fn is_playback_of(text: [u8], clips: [Clip], shot_names: [Text]) -> Bool {
  any shown: List<List<Frame>> {
    shown.size == clips.size
      and (every index, clip in clips { mapping.are_frames_of(shown[index], clip) })
      and text == numbered(shown.flat_map(of_clip => of_clip), shot_names)
  }
}

fn numbered_lines(shown: [Frame], shot_names: [Text]) -> Text {
  claim result == numbered(shown, shot_names)

  var text = ""
  for position, frame in shown {
    text.add("{position} {shot_names[frame.shot.id]} {frame.number}\n")
  }

  text
}

// A line for each frame of the final cut, counted from 0, with the shot and frame that it shows.
pub fn frames(clips: [Clip], shot_names: [Text]) -> Text {
  claim is_playback_of(result, clips, shot_names)

  spec shown = clips.map(clip => mapping.frames(clip))
  all = clips.flat_map(clip => mapping.frames(clip))
  prove all == shown.flat_map(of_clip => of_clip)
  numbered_lines(all, shot_names)
}

spec fn spelling(line: Line, shot_names: [Text], prefix: [u8]) -> [u8] {
  ranges = line.ranges.map(range => range.spelling()).join(",")
  prefix + name_of(line.shot, shot_names) + " " + ranges + "\n"
}

// Whether the text has ranges for just these frames, each of them after its own shot's name.
pub spec fn is_list_of(text: [u8], wanted: Set<Frame>, shot_names: [Text], prefix: [u8]) -> Bool {
  any lines: List<Line> {
    frame_ranges.hold_just(lines, wanted)
      and text == lines.flat_map(line => spelling(line, shot_names, prefix))
  }
}

fn shot_line(line: Line, shot_names: [Text], prefix: Str) -> Text {
  claim result == spelling(line, shot_names, prefix)

  written = line.ranges.map(range => range.text()).join(",")
  "{prefix}{shot_names[line.shot.id]} {written}\n"
}

// A line of ranges for each shot that has any of these frames. Each starts with `prefix`, such as
// an indent or a hole's timecodes.
pub fn list(wanted: Set<Frame>, shot_names: [Text], prefix: Str = "") -> Text {
  claim is_list_of(result, wanted, shot_names, prefix)

  lines = frame_ranges.by_shot(wanted)
  var text = ""
  for index, line in lines {
    invariant text == lines[..index].flat_map(done => spelling(done, shot_names, prefix))

    text.add(shot_line(line, shot_names, prefix))
  }

  text
}

spec fn is_section(text: [u8], title: [u8], found: Set<Frame>, shot_names: [Text]) -> Bool {
  noun = if found.size == 1 { " frame\n" } else { " frames\n" }
  heading = title + ": " + decimal_with_commas(found.size) + noun
  any lines: List<u8> {
    text == heading + lines and is_list_of(lines, found, shot_names, "  ")
  }
}

fn section(title: Str, found: Set<Frame>, shot_names: [Text]) -> Text {
  claim is_section(result, title, found, shot_names)

  "{title}: {found.size.with_noun("frame", "frames")}\n" + list(found, shot_names, prefix: "  ")
}

// Whether the text has each kind of difference under its own heading, and nothing else.
pub spec fn is_report_of(text: [u8], comparison: Comparison, shot_names: [Text]) -> Bool {
  any first: List<u8>, second: List<u8>, third: List<u8> {
    text == first + second + third
      and is_section(first, "never rendered, on screen", comparison.missed_on_screen, shot_names)
      and is_section(second, "never rendered, spare", comparison.missed_spare, shot_names)
      and is_section(third, "rendered needlessly", comparison.needless, shot_names)
  }
}

pub fn differences(comparison: Comparison, shot_names: [Text]) -> Text {
  claim is_report_of(result, comparison, shot_names)

  section("never rendered, on screen", comparison.missed_on_screen, shot_names)
    + section("never rendered, spare", comparison.missed_spare, shot_names)
    + section("rendered needlessly", comparison.needless, shot_names)
}

pub spec fn is_report_of_strays(text: [u8], found: strays.Layout) -> Bool {
  is_section(text, "not in any shot", found.frames, found.names)
}

pub fn stray_section(found: strays.Layout) -> Text {
  claim is_report_of_strays(result, found)

  section("not in any shot", found.frames, found.names)
}

// Whether the text has the hole's in and out points, and then just the frames that it should show.
spec fn is_hole_line(
  text: [u8],
  hole: Ticks,
  shown: [Showing],
  timeline: Timeline,
  shot_names: [Text],
) -> Bool {
  hole.end <= shown.size and any in_point: List<u8>, out_point: List<u8>, lacking: Set<Frame> {
    timeline.is_timecode_of(in_point, hole.start)
      and timeline.is_timecode_of(out_point, hole.end)
      and is_list_of(text, lacking, shot_names, in_point + " " + out_point + " ")
      and every frame: Frame {
        lacking.has(frame) == any showing in shown[hole.start..hole.end] { showing.frame == frame }
      }
  }
}

fn hole_line(hole: Ticks, shown: [Showing], timeline: Timeline, shot_names: [Text]) -> Text {
  claim is_hole_line(result, hole, shown, timeline, shot_names)

  lacking = Set.of(shown[hole.start..hole.end].map(showing => showing.frame))
  (in_point, out_point) = (timeline.timecode(hole.start), timeline.timecode(hole.end))
  points = "{in_point} {out_point} "
  prove every frame: Frame {
    lacking.has(frame) == any showing in shown[hole.start..hole.end] { showing.frame == frame }
  }

  list(lacking, shot_names, points)
}

// Whether the text has a line for each hole in turn, and nothing else.
pub spec fn is_report_of_holes(
  text: [u8],
  found: [Ticks],
  shown: [Showing],
  timeline: Timeline,
  shot_names: [Text],
) -> Bool {
  any lines: List<Text> {
    lines.size == found.size
      and (every index, hole in found {
        is_hole_line(lines[index], hole, shown, timeline, shot_names)
      })
      and text == lines.join("")
  }
}

pub fn hole_lines(
  found: [Ticks],
  shown: [Showing],
  timeline: Timeline,
  shot_names: [Text],
) -> Text {
  claim is_report_of_holes(result, found, shown, timeline, shot_names)

  found.map(hole => hole_line(hole, shown, timeline, shot_names)).join("")
}
