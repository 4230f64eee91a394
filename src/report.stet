// The text that each command prints.
import ./clip { Clip }
import ./mapping

// A line for each frame of the final cut, counted from 0, with the shot and frame that it shows.
pub fn frames(clips: [Clip], shot_names: [Text]) -> Text {
  var text = ""
  for position, frame in clips.flat_map(clip => mapping.frames(clip)) {
    text.add("{position} {shot_names[frame.shot.id]} {frame.number}\n")
  }

  text
}
