// Tests of the command line and of errors. Like those of the answers, in end_to_end/, they run the
// real main, and the real Python, on a simulated machine.
import server/scenarios { CommandResult, run_command, start_command, write_file }
import ./end_to_end/helpers { all_of_trailer, expect_refusal, last_night, trailer }

// Runs a test's commands on a machine that has a cut list's lines in the file `cut`, and a rendered
// list in the file `done`.
pub fn with_files(lines: [Str], rendered: Str = "", scene: fn()) {
  text = lines.join("\n")
  files = [("cut", text.bytes), ("done", rendered.bytes)]
  scenarios.run(main, autostart: false, files: files, scene)
}

test "holes needs a rendered list, and takes no spare frames" with scenarios {
  with_files([trailer], last_night, () => {
    expect run_command("holes cut")
      == CommandResult { exit_code: 2, stderr: "retime: --rendered is needed (see --help)\n" }
    expect run_command("holes cut --rendered done --spare 0")
      == CommandResult { exit_code: 2, stderr: "retime: unknown option --spare (see --help)\n" }
  })
}

test "a second --rendered is refused, in either order or with the same file" with scenarios {
  stderr = "retime: --rendered was given twice (see --help)\n"
  with_files([trailer], all_of_trailer, () => {
    write_file("retakes", "retake chase 1028\n")
    for command in ["list", "compare", "holes"] {
      for files in ["retakes --rendered done", "done --rendered=retakes", "done --rendered done"] {
        expect run_command("{command} cut --rendered {files}")
          == CommandResult { exit_code: 2, stderr }
      }
    }
  })
}

test "a second --spare is refused, even with the same value" with scenarios {
  stderr = "retime: --spare was given twice (see --help)\n"
  with_files([trailer], () => {
    expect run_command("{each("list", "compare")} --spare 8 cut {each("--spare 0", "--spare=8")}")
      == CommandResult { exit_code: 2, stderr }
  })
}

test "a mistake or a missing file exits with 2" with scenarios {
  with_files(["rate 24", "shot a 1-3", "final", "clip a", "clip a 00:00:00:00 00:00:00:04"], () => {
    expect run_command("frames cut") == CommandResult {
      exit_code: 2,
      stderr: "retime: line 5: the out point is 4 frames in, but the source lasts 3\n",
    }

    expect run_command("frames x")
      == CommandResult { exit_code: 2, stderr: "retime: \"x\": no such file or folder\n" }
  })
}

test "an error in the rendered list names the file, and the line if there is one" with scenarios {
  with_files(["rate 24", "shot a 1-10", "final", "clip a"], "a 1-4\n\na 9-6\n", () => {
    expect_refusal(3, "the range 9-6 runs downward")
    expect run_command("{each("list", "compare", "holes")} cut --rendered x")
      == CommandResult { exit_code: 2, stderr: "retime: \"x\": no such file or folder\n" }
  })
}

test "a mistake in the cut list comes first, even one that takes mapping to find" with scenarios {
  command = each("list", "compare", "holes")
  with_files(["rate 24", "shot a 1-3", "final", "clip a 00:00:00:00 00:00:00:04"], "a 9-6", () => {
    expect run_command("{command} cut --rendered {each("done", "x")}") == CommandResult {
      exit_code: 2,
      stderr: "retime: line 4: the out point is 4 frames in, but the source lasts 3\n",
    }
  })
}

test "a cut that's too long is reported before the lack of a rate, or a bad rendered list"
    with scenarios {
  with_files(["shot a 1-5184001", "final", "clip a"], "a 9-6\n", () => {
    stderr = "retime: line 3: the final cut is longer than 5,184,000 frames\n"
    expect run_command("holes cut --rendered done") == CommandResult { exit_code: 2, stderr }
  })
}

test "holes needs a rate, and says so before it reads the rendered list" with scenarios {
  with_files(["shot a 1-10", "final", "clip a"], each("a 1-4\n", "a 9-6\n"), () => {
    stderr = "retime: holes needs a cut list with a rate line, to write its timecodes\n"
    expect run_command("holes cut --rendered done") == CommandResult { exit_code: 2, stderr }
  })
}

test "a reader that goes away ends the tool with 141" with scenarios {
  with_files(["shot a 1-3", "final", "clip a"], () => {
    process = start_command("frames cut")
    process.close_output()
    expect process.wait_for_exit(1m) == 141
  })
}
