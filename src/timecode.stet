// The old Python module's timecode reader, which timecode.py calls.
import ./shot { FrameCount }

pub data InvalidTimecode { reason: Text }

pub port Timecodes {
  // The frame rates that it knows, such as "23.976".
  rates() readonly -> List<Text>

  // Returns how many frames after 00:00:00:00 a timecode is, at one of those rates.
  frames(timecode: Str, rate: Str) readonly -> FrameCount fails InvalidTimecode
}
