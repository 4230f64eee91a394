// What `compare` prints, against the old mapping and then against a rendered list.
import server/scenarios { CommandResult, run_command, write_file }
import ../main { with_files }
import ./helpers { no_differences }

test "compare exits with 0 if the lists agree" with scenarios {
  with_files(["shot a 1-9", "final", "clip a reverse"], () => {
    expect run_command("compare cut") == CommandResult { stdout: no_differences }
  })
}

// The exact speed is 3, which shows 10, 13, 16 and 19. The old mapping shows 10, 12, 16 and 18.
test "compare names the frames that were missed or wasted, and exits with 1" with scenarios {
  with_files(
    ["rate 24", "shot a 0-99", "final", "clip a 00:00:00:10 00:00:00:20 speed 2 speed 1.5"],
    () => {
      stdout = """
        never rendered, on screen: 1 frame
          a 13
        never rendered, spare: 1 frame
          a 21
        rendered needlessly: 2 frames
          a 12,18

        """
      expect run_command("compare cut --spare 2") == CommandResult { exit_code: 1, stdout }
    },
  )
}

test "the old mapping rounds between a sequence's speed and its clip's" with scenarios {
  with_files(["shot a 1-12", "sequence s", "clip a speed 2", "final", "clip s speed 1.5"], () => {
    stdout = """
      never rendered, on screen: 1 frame
        a 4
      never rendered, spare: 1 frame
        a 11
      rendered needlessly: 2 frames
        a 3,9

      """
    expect run_command("compare cut --spare 1") == CommandResult { exit_code: 1, stdout }
  })
}

test "compare doesn't drop a byte order mark from a name, which would name another shot"
    with scenarios {
  with_files(
    ["shot a 1-3", "shot \u{feff}a 1-3", "final", "clip \u{feff}a speed 3 speed 1/3"],
    () => {
      expect run_command("compare cut --spare 0").stdout.lines()[1] == "  \u{feff}a 2-3"
    },
  )
}

test "a failure of the old mapping stops compare, but not list" with scenarios {
  with_files(["shot a 1-9", "final", "clip a speed 9000000/1 speed 1/9000000"], () => {
    stderr = "retime: the old mapping failed: ValueError: it makes the final cut longer than 5,184,000 frames\n"
    expect run_command("compare cut") == CommandResult { exit_code: 2, stderr }
    expect run_command("list cut") == CommandResult { stdout: "a 1-9\n" }
  })
}

test "compare with a rendered list doesn't run the old mapping, which would fail here"
    with scenarios {
  with_files(["shot a 1-9", "final", "clip a speed 9000000/1 speed 1/9000000"], "a 1-9", () => {
    expect run_command("compare cut --rendered done").exit_code == 0
  })
}

test "compare exits with 0 if just the render list is rendered, and with 1 for a stray"
    with scenarios {
  with_files(["rate 24", "shot a 1-10", "final", "clip a speed 3"], "a 1-10x3\n", () => {
    expect run_command("compare cut --rendered done --spare 0")
      == CommandResult { stdout: no_differences + "not in any shot: 0 frames\n" }

    write_file("done", "a 1-13x3\n")
    expect run_command("compare cut --rendered done --spare 0") == CommandResult {
      exit_code: 1,
      stdout: no_differences + "not in any shot: 1 frame\n  a 13\n",
    }
  })
}

test "compare sets the render list against what's rendered, and then gives the strays"
    with scenarios {
  lines = [
    "rate 24",
    "shot b.v2 1-40",
    "shot a 1001-1020",
    "sequence s",
    "clip a",
    "final",
    "clip a 00:00:00:04 00:00:00:12 speed 2",
    "clip b.v2 00:00:00:10 00:00:00:14",
  ]
  rendered = """
    a 1004-1009,1019-1022
    out/b.v2.0011.exr
    out/b.v2.0012.exr
    out/b.v2.0012.png
    b.v2 13-15
    s 1-10x4
    Zed.7.exr
    a.1021.exr

    """
  with_files(lines, rendered, () => {
    stdout = """
      never rendered, on screen: 1 frame
        a 1011
      never rendered, spare: 2 frames
        b.v2 10
        a 1012
      rendered needlessly: 4 frames
        a 1006,1008,1019-1020
      not in any shot: 6 frames
        Zed 7
        a 1021-1022
        s 1-9x4

      """
    expect run_command("compare cut --rendered done --spare 1")
      == CommandResult { exit_code: 1, stdout }
  })
}
