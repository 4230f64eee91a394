// These tests run the real main, and the real Python, on a simulated machine.
import server/scenarios { CommandResult, run_command, start_command, write_file }
import ./end_to_end/helpers { all_of_trailer, expect_refusal, last_night, no_differences, trailer }

// Runs a test's commands on a machine that has a cut list's lines in the file `cut`, and a rendered
// list in the file `done`.
pub fn with_files(lines: [Str], rendered: Str = "", scene: fn()) {
  text = lines.join("\n")
  files = [("cut", text.bytes), ("done", rendered.bytes)]
  scenarios.run(main, autostart: false, files: files, scene)
}

test "each clip of the final cut starts on a whole frame" with scenarios {
  with_files(
    ["shot a 1-3", "shot b 11-13", "final", "clip a speed 2", "clip b reverse speed 2"],
    () => {
      expect run_command("frames cut") == CommandResult { stdout: "0 a 1\n1 a 3\n2 b 13\n3 b 11\n" }
    },
  )
}

test "the list has a line for each shot that's used, in the order declared" with scenarios {
  lines = [
    "shot a 1-9", "shot unused 1-9", "shot b 1-3", "final", "clip b", "clip a speed 2", "clip b",
  ]
  with_files(lines, () => {
    expect run_command("list cut") == CommandResult { stdout: "a 1-9x2\nb 1-3\n" }
  })
}

test "there are 8 spare frames at a cut, unless --spare says otherwise" with scenarios {
  with_files(["rate 24", "shot a 0-99", "final", "clip a 00:00:01:00 00:00:02:00"], () => {
    expect run_command("list cut") == CommandResult { stdout: "a 16-55\n" }
    expect run_command("list cut --spare 0") == CommandResult { stdout: "a 24-47\n" }
    expect run_command("list cut --spare -1").exit_code == 2
  })
}

test "compare exits with 0 if the lists agree" with scenarios {
  with_files(["shot a 1-9", "final", "clip a reverse"], () => {
    expect run_command("compare cut") == CommandResult { stdout: no_differences }
  })
}

// The exact speed is 3, which shows 10, 13, 16 and 19. The old mapping shows 10, 12, 16 and 18.
test "compare names the frames that were missed or wasted, and exits with 1" with scenarios {
  with_files(
    ["rate 24", "shot a 0-99", "final", "clip a 00:00:00:10 00:00:00:20 speed 2 speed 1.5"],
    () => {
      stdout = """
        never rendered, on screen: 1 frame
          a 13
        never rendered, spare: 1 frame
          a 21
        rendered needlessly: 2 frames
          a 12,18

        """
      expect run_command("compare cut --spare 2") == CommandResult { exit_code: 1, stdout }
    },
  )
}

test "compare doesn't drop a byte order mark from a name, which would name another shot"
    with scenarios {
  with_files(
    ["shot a 1-3", "shot \u{feff}a 1-3", "final", "clip \u{feff}a speed 3 speed 1/3"],
    () => {
      expect run_command("compare cut --spare 0").stdout.lines()[1] == "  \u{feff}a 2-3"
    },
  )
}

test "a failure of the old mapping stops compare, but not list" with scenarios {
  with_files(["shot a 1-9", "final", "clip a speed 9000000/1 speed 1/9000000"], () => {
    stderr = "retime: the old mapping failed: ValueError: it makes the final cut longer than 5,184,000 frames\n"
    expect run_command("compare cut") == CommandResult { exit_code: 2, stderr }
    expect run_command("list cut") == CommandResult { stdout: "a 1-9\n" }
  })
}

test "a mistake or a missing file exits with 2" with scenarios {
  with_files(["rate 24", "shot a 1-3", "final", "clip a", "clip a 00:00:00:00 00:00:00:04"], () => {
    expect run_command("frames cut") == CommandResult {
      exit_code: 2,
      stderr: "retime: line 5: the out point is 4 frames in, but the source lasts 3\n",
    }

    expect run_command("frames x")
      == CommandResult { exit_code: 2, stderr: "retime: \"x\": no such file or folder\n" }
  })
}

test "a reader that goes away ends the tool with 141" with scenarios {
  with_files(["shot a 1-3", "final", "clip a"], () => {
    process = start_command("frames cut")
    process.close_output()
    expect process.wait_for_exit(1m) == 141
  })
}

test "list leaves out what's rendered, and still has the whole cut's spare frames" with scenarios {
  with_files([trailer], last_night, () => {
    expect run_command("list cut --rendered done --spare 2")
      == CommandResult { stdout: "chase 1031-1037x3,1071-1072\nfall 1002\n" }
    expect run_command("frames cut --rendered done")
      == CommandResult { exit_code: 2, stderr: "retime: unknown option --rendered (see --help)\n" }
  })
}

test "compare sets the render list against what's rendered, and then gives the strays"
    with scenarios {
  lines = [
    "rate 24",
    "shot b.v2 1-40",
    "shot a 1001-1020",
    "sequence s",
    "clip a",
    "final",
    "clip a 00:00:00:04 00:00:00:12 speed 2",
    "clip b.v2 00:00:00:10 00:00:00:14",
  ]
  rendered = """
    a 1004-1009,1019-1022
    out/b.v2.0011.exr
    out/b.v2.0012.exr
    out/b.v2.0012.png
    b.v2 13-15
    s 1-10x4
    Zed.7.exr
    a.1021.exr

    """
  with_files(lines, rendered, () => {
    stdout = """
      never rendered, on screen: 1 frame
        a 1011
      never rendered, spare: 2 frames
        b.v2 10
        a 1012
      rendered needlessly: 4 frames
        a 1006,1008,1019-1020
      not in any shot: 6 frames
        Zed 7
        a 1021-1022
        s 1-9x4

      """
    expect run_command("compare cut --rendered done --spare 1")
      == CommandResult { exit_code: 1, stdout }
  })
}

test "compare exits with 0 if just the render list is rendered, and with 1 for a stray"
    with scenarios {
  with_files(["rate 24", "shot a 1-10", "final", "clip a speed 3"], "a 1-10x3\n", () => {
    expect run_command("compare cut --rendered done --spare 0")
      == CommandResult { stdout: no_differences + "not in any shot: 0 frames\n" }

    write_file("done", "a 1-13x3\n")
    expect run_command("compare cut --rendered done --spare 0") == CommandResult {
      exit_code: 1,
      stdout: no_differences + "not in any shot: 1 frame\n  a 13\n",
    }
  })
}

test "compare with a rendered list doesn't run the old mapping, which would fail here"
    with scenarios {
  with_files(["shot a 1-9", "final", "clip a speed 9000000/1 speed 1/9000000"], "a 1-9", () => {
    expect run_command("compare cut --rendered done").exit_code == 0
  })
}

test "holes prints each stretch that won't play, and exits with 1" with scenarios {
  with_files([trailer], last_night, () => {
    stdout = "01:00:01:08 01:00:01:11 chase 1031-1037x3\n01:00:02:21 01:00:02:22 fall 1002\n"
    expect run_command("holes cut --rendered done") == CommandResult { exit_code: 1, stdout }
  })
}

test "holes are in drop-frame if the final cut is, and end at cuts but not at holds"
    with scenarios {
  lines = [
    "rate 29.97",
    "shot a 1-100",
    "sequence s",
    "clip a 00:00:00:00 00:00:00:03",
    "clip a 00:00:00:03 00:00:00:06",
    "final at 01:00:59;26",
    "clip s hold 00:00:00:01 for 2",
    "clip a 00:00:01:00 00:00:01:04 reverse speed 1/2",
  ]
  with_files(lines, "a 1,32\n", () => {
    stdout = """
      01:00:59;27 01:01:00;03 a 2-3
      01:01:00;03 01:01:00;06 a 4-6
      01:01:00;06 01:01:00;10 a 33-34
      01:01:00;12 01:01:00;14 a 31

      """
    expect run_command("holes cut --rendered done") == CommandResult { exit_code: 1, stdout }
  })
}

test "with an empty rendered list, a clip is one hole, even past midnight" with scenarios {
  with_files(
    ["rate 25", "shot a 1-10", "final at 23:59:59:22", "clip a reverse speed 2"],
    "",
    () => {
      expect run_command("holes cut --rendered done")
        == CommandResult { exit_code: 1, stdout: "23:59:59:22 24:00:00:02 a 2-10x2\n" }
    },
  )
}

test "holes needs a rendered list, and takes no spare frames" with scenarios {
  with_files([trailer], last_night, () => {
    expect run_command("holes cut")
      == CommandResult { exit_code: 2, stderr: "retime: --rendered is needed (see --help)\n" }
    expect run_command("holes cut --rendered done --spare 0")
      == CommandResult { exit_code: 2, stderr: "retime: unknown option --spare (see --help)\n" }
  })
}

test "holes needs a rate, and says so before it reads the rendered list" with scenarios {
  with_files(["shot a 1-10", "final", "clip a"], each("a 1-4\n", "a 9-6\n"), () => {
    stderr = "retime: holes needs a cut list with a rate line, to write its timecodes\n"
    expect run_command("holes cut --rendered done") == CommandResult { exit_code: 2, stderr }
  })
}

test "an error in the rendered list names the file, and the line if there is one" with scenarios {
  with_files(["rate 24", "shot a 1-10", "final", "clip a"], "a 1-4\n\na 9-6\n", () => {
    expect_refusal(3, "the range 9-6 runs downward")
    expect run_command("{each("list", "compare", "holes")} cut --rendered x")
      == CommandResult { exit_code: 2, stderr: "retime: \"x\": no such file or folder\n" }
  })
}

test "a mistake in the cut list comes first, even one that takes mapping to find" with scenarios {
  command = each("list", "compare", "holes")
  with_files(["rate 24", "shot a 1-3", "final", "clip a 00:00:00:00 00:00:00:04"], "a 9-6", () => {
    expect run_command("{command} cut --rendered {each("done", "x")}") == CommandResult {
      exit_code: 2,
      stderr: "retime: line 4: the out point is 4 frames in, but the source lasts 3\n",
    }
  })
}

test "a second --rendered is refused, in either order or with the same file" with scenarios {
  stderr = "retime: --rendered was given twice (see --help)\n"
  with_files([trailer], all_of_trailer, () => {
    write_file("retakes", "retake chase 1028\n")
    for command in ["list", "compare", "holes"] {
      for files in ["retakes --rendered done", "done --rendered=retakes", "done --rendered done"] {
        expect run_command("{command} cut --rendered {files}")
          == CommandResult { exit_code: 2, stderr }
      }
    }
  })
}

test "a second --spare is refused, even with the same value" with scenarios {
  stderr = "retime: --spare was given twice (see --help)\n"
  with_files([trailer], () => {
    expect run_command("{each("list", "compare")} --spare 8 cut {each("--spare 0", "--spare=8")}")
      == CommandResult { exit_code: 2, stderr }
  })
}

test "the old mapping rounds between a sequence's speed and its clip's" with scenarios {
  with_files(["shot a 1-12", "sequence s", "clip a speed 2", "final", "clip s speed 1.5"], () => {
    stdout = """
      never rendered, on screen: 1 frame
        a 4
      never rendered, spare: 1 frame
        a 11
      rendered needlessly: 2 frames
        a 3,9

      """
    expect run_command("compare cut --spare 1") == CommandResult { exit_code: 1, stdout }
  })
}

test "a clip inside a sequence may not show its first frame" with scenarios {
  lines = [
    "shot a 1-10",
    "shot b 1-10",
    "sequence s",
    "clip a speed 3",
    "clip b speed 2",
    "sequence back",
    "clip s reverse",
    "final",
    each("clip s", "clip back reverse"),
  ]
  with_files(lines, () => {
    stdout = "0 a 1\n1 a 4\n2 a 7\n3 a 10\n4 b 2\n5 b 4\n6 b 6\n7 b 8\n8 b 10\n"
    expect run_command("frames cut") == CommandResult { stdout }
  })
}

test "a cut that's too long is reported before the lack of a rate, or a bad rendered list"
    with scenarios {
  with_files(["shot a 1-5184001", "final", "clip a"], "a 9-6\n", () => {
    stderr = "retime: line 3: the final cut is longer than 5,184,000 frames\n"
    expect run_command("holes cut --rendered done") == CommandResult { exit_code: 2, stderr }
  })
}
