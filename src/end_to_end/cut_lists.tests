// Which kinds of timecode, and which speeds, a cut list may have.
import server/scenarios { CommandResult, run_command }
import ../main { with_files }
import ./helpers { all_of_trailer, trailer }

test "a clip with colons is refused on a shot that starts at a semicolon" with scenarios {
  command = each("list cut --spare 0", "compare cut --spare 0", "frames cut")
  with_files(
    ["rate 29.97", "shot a 1-200 at 01:00:00;00", "final", "clip a 01:00:00:00 01:00:01:00"],
    () => {
      stderr = "retime: line 4: 01:00:00:00 is non-drop, but has to be drop-frame like 01:00:00;00 on line 2\n"
      expect run_command(command) == CommandResult { exit_code: 2, stderr }
    },
  )
}

test "the same clip with semicolons lists the shot's first second" with scenarios {
  with_files(
    ["rate 29.97", "shot a 1-200 at 01:00:00;00", "final", "clip a 01:00:00;00 01:00:01;00"],
    () => {
      expect run_command("list cut --spare 0") == CommandResult { stdout: "a 1-30\n" }
    },
  )
}

test "an out point of the other kind is refused as a mix, though it's also past the shot's end"
    with scenarios {
  with_files(
    [
      "rate 29.97",
      "shot a 1-{each(200, 30)} at 01:00:00;00",
      "final",
      "clip a 01:00:00;00 01:00:01:00",
    ],
    () => {
      stderr = "retime: line 4: 01:00:01:00 is non-drop, but has to be drop-frame like 01:00:00;00 on line 2\n"
      expect run_command("compare cut --spare 0") == CommandResult { exit_code: 2, stderr }
    },
  )
}

test "a clip with semicolons is refused on a shot that starts at a colon" with scenarios {
  with_files(
    ["rate 59.94", "shot a 1001-1600 at 01:00:00:00", "final", "clip a 01:00:00;00 01:00:01;00"],
    () => {
      stderr = "retime: line 4: 01:00:00;00 is drop-frame, but has to be non-drop like 01:00:00:00 on line 2\n"
      expect run_command("frames cut") == CommandResult { exit_code: 2, stderr }
    },
  )
}

test "two clips of one sequence can't differ in kind" with scenarios {
  lines = [
    "rate 29.97",
    "shot a 1-4000",
    "sequence s",
    "clip a",
    "final",
    "clip s 00:01:00;02 00:01:00;05",
    "clip s 00:02:00:00 00:02:00:03",
  ]
  with_files(lines, () => {
    stderr = "retime: line 7: 00:02:00:00 is non-drop, but has to be drop-frame like 00:01:00;02 on line 6\n"
    expect run_command("list cut --spare 0") == CommandResult { exit_code: 2, stderr }
  })
}

test "shots, sequences and holds may differ in kind from each other" with scenarios {
  lines = [
    "rate 29.97",
    "shot a 1001-1100 at 00:00:59;28",
    "shot b 1-100 at 00:00:59:28",
    "shot c 1-4000",
    "sequence s",
    "clip c 00:00:00:10 00:02:00:00",
    "final",
    "clip a 00:01:00;02 00:01:00;04 hold 00:00:00:01 for 1",
    "clip b 00:01:00:02 00:01:00:04",
    "clip s 00:01:00;02 00:01:00;04",
  ]
  with_files(lines, () => {
    stdout = "0 a 1003\n1 a 1004\n2 a 1004\n3 b 5\n4 b 6\n5 c 1811\n6 c 1812\n"
    expect run_command("frames cut") == CommandResult { stdout }
  })
}

test "a speed that lacks its % is refused" with scenarios {
  command = each("list cut", "compare cut", "frames cut", "holes cut --rendered done")
  with_files([trailer.replace("200%", "200")], all_of_trailer, () => {
    stderr = "retime: line 6: a speed of 10 or more has to be written as 200% or 200/1\n"
    expect run_command(command) == CommandResult { exit_code: 2, stderr }
  })
}

test "a bare speed is refused from 10 up, even in a clip that's never used" with scenarios {
  lines = [
    "shot a 1-100", "sequence unused", "clip a speed 9.99", "clip a speed 10", "final", "clip a",
  ]
  with_files(lines, () => {
    stderr = "retime: line 4: a speed of 10 or more has to be written as 10% or 10/1\n"
    expect run_command("list cut") == CommandResult { exit_code: 2, stderr }
  })
}

test "a percentage or a ratio may be 10 or more" with scenarios {
  shots = "shot a 1-30\nshot b 1-30\nshot c 1-500"
  with_files(
    [shots, "final", "clip a speed 9.5", "clip b speed 1000%", "clip c speed 200/1"],
    () => {
      expect run_command("list cut --spare 0")
        == CommandResult { stdout: "a 1,10,20,29\nb 1-21x10\nc 1-401x200\n" }
    },
  )
}
