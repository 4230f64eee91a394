// What `holes` prints.
import server/scenarios { CommandResult, run_command }
import ../main { with_files }
import ./helpers { last_night, trailer }

test "holes prints each stretch that won't play, and exits with 1" with scenarios {
  with_files([trailer], last_night, () => {
    stdout = "01:00:01:08 01:00:01:11 chase 1031-1037x3\n01:00:02:21 01:00:02:22 fall 1002\n"
    expect run_command("holes cut --rendered done") == CommandResult { exit_code: 1, stdout }
  })
}

test "holes are in drop-frame if the final cut is, and end at cuts but not at holds"
    with scenarios {
  lines = [
    "rate 29.97",
    "shot a 1-100",
    "sequence s",
    "clip a 00:00:00:00 00:00:00:03",
    "clip a 00:00:00:03 00:00:00:06",
    "final at 01:00:59;26",
    "clip s hold 00:00:00:01 for 2",
    "clip a 00:00:01:00 00:00:01:04 reverse speed 1/2",
  ]
  with_files(lines, "a 1,32\n", () => {
    stdout = """
      01:00:59;27 01:01:00;03 a 2-3
      01:01:00;03 01:01:00;06 a 4-6
      01:01:00;06 01:01:00;10 a 33-34
      01:01:00;12 01:01:00;14 a 31

      """
    expect run_command("holes cut --rendered done") == CommandResult { exit_code: 1, stdout }
  })
}

test "with an empty rendered list, a clip is one hole, even past midnight" with scenarios {
  with_files(
    ["rate 25", "shot a 1-10", "final at 23:59:59:22", "clip a reverse speed 2"],
    "",
    () => {
      expect run_command("holes cut --rendered done")
        == CommandResult { exit_code: 1, stdout: "23:59:59:22 24:00:00:02 a 2-10x2\n" }
    },
  )
}
