// How the lines of a rendered list are read, and which shot each counts for.
import server/scenarios { CommandResult, run_command }
import ../main { with_files }
import ./helpers { no_differences, one_second }

test "ranges, a retake and paths with spaces are told apart, in a file from Windows"
    with scenarios {
  rendered = "\u{feff}a 1-6\r\nretake a 2-5\r\nmy show/a.2.exr\r\nmy big show/a.3.exr"
  with_files(["rate 24", "shot a 1-6", "final", "clip a"], rendered, () => {
    expect run_command("holes cut --rendered done")
      == CommandResult { exit_code: 1, stdout: "00:00:00:03 00:00:00:05 a 4-5\n" }
  })
}

test "a byte order mark that starts a rendered list is kept if it begins a shot's name"
    with scenarios {
  lines = ["shot a 1-3", "shot \u{feff}a 1-3", "final", "clip a", "clip \u{feff}a"]
  with_files(lines, "\u{feff}a 1-2\na 3\n", () => {
    expect run_command("list cut --rendered done")
      == CommandResult { stdout: "a 1-2\n\u{feff}a 3\n" }
  })
}

test "a misspelt name is still a stray on a line that's no retake" with scenarios {
  with_files([one_second], "chase 1025-1048\nchsae 1028\n", () => {
    expect run_command("compare cut --rendered done --spare 0") == CommandResult {
      exit_code: 1,
      stdout: no_differences + "not in any shot: 1 frame\n  chsae 1028\n",
    }
  })
}

test "a path counts with any extension, and after a word that only looks like retake"
    with scenarios {
  rendered = """
    Retake out/chase.1.exr
    \u{feff}retake out/chase.2.exr
    renders/ep2/chase.3.exr
    out/chase.4.log
    Retake 5

    """
  with_files(["shot chase 1-8", "final", "clip chase"], rendered, () => {
    stdout = """
      never rendered, on screen: 4 frames
        chase 5-8
      never rendered, spare: 0 frames
      rendered needlessly: 0 frames
      not in any shot: 1 frame
        Retake 5

      """
    expect run_command("compare cut --rendered done") == CommandResult { exit_code: 1, stdout }
  })
}

test "one shot's files don't count for another whose name ends theirs" with scenarios {
  lines = [
    "rate 24", "shot chase 1-2", "shot ep2/chase 1-2", "final", "clip chase", "clip ep2/chase",
  ]
  with_files(lines, "renders/ep2/chase.1.exr\nrenders/ep2/chase.2.exr\n", () => {
    expect run_command("list cut --rendered done") == CommandResult { stdout: "chase 1-2\n" }
    expect run_command("holes cut --rendered done")
      == CommandResult { exit_code: 1, stdout: "00:00:00:00 00:00:00:02 chase 1-2\n" }
  })
}

test "a path whose shot lacks the frame is a stray under that shot's name" with scenarios {
  lines = ["shot chase 1-6", "shot ep2/chase 1-4", "final", "clip chase", "clip ep2/chase"]
  rendered = """
    renders/ep2/chase.1.exr
    ep2/chase.2.exr
    ep2/chase.4.exr
    renders/ep2/chase.6.exr
    step2/chase.3.exr
    ep2/v1/chase.4.exr
    ep2/fall.1.exr
    retake ep2/chase 4-5

    """
  with_files(lines, rendered, () => {
    stdout = """
      never rendered, on screen: 6 frames
        chase 1-2,5-6
        ep2/chase 3-4
      never rendered, spare: 0 frames
      rendered needlessly: 0 frames
      not in any shot: 3 frames
        ep2/chase 5-6
        fall 1

      """
    expect run_command("compare cut --rendered done --spare 0")
      == CommandResult { exit_code: 1, stdout }
  })
}
