// The lists and expectations that several files of end-to-end tests share.
import server/scenarios { CommandResult, run_command }

pub const trailer = """
  rate 24
  shot chase 1001-1120 at 01:00:00:00
  shot fall 1001-1048
  shot wave 1001-1024
  sequence flashback
    clip chase 01:00:01:00 01:00:03:00 speed 200%
    clip fall reverse speed 4/3
  final at 01:00:00:00
    clip wave hold 00:00:00:12 for 6
    clip flashback speed 1.5
  """

// The trailer's render list, with the usual spare frames.
pub const all_of_trailer =
  "chase 1017-1025,1028-1067x3,1070-1078\nfall 1001-1002,1004-1048x2\nwave 1001-1024\n"

pub const last_night = """
  # last night
  wave 1001-1024
  chase 1023-1025,1028,1040-1068x3
  my show/v2/chase.1070.exr

    fall 1004-1048x2
  fall.01001.exr
  chase 1025

  """

pub const one_second = "rate 24\nshot chase 1001-1120\nfinal\nclip chase 00:00:01:00 00:00:02:00"

pub const no_differences = """
  never rendered, on screen: 0 frames
  never rendered, spare: 0 frames
  rendered needlessly: 0 frames

  """

// Expects each command to refuse the rendered list in `done`, and to print no answer.
pub fn expect_refusal(line: Int, message: Str) {
  stderr = "retime: \"done\": line {line}: {message}\n"
  for command in ["list", "compare", "holes"] {
    expect run_command("{command} cut --rendered done") == CommandResult { exit_code: 2, stderr }
  }
}
