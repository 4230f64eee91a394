// What a retake does to each command, and which retakes are refused.
import server/scenarios { CommandResult, run_command, write_file }
import ../main { with_files }
import ./helpers { all_of_trailer, expect_refusal, one_second, trailer }

// With 2 spare frames, its render list is chase 1023-1025,1028-1043x3,1046-1048 and all of wave.
const short_chase = """
  rate 24
  shot chase 1001-1120 at 01:00:00:00
  shot wave 1001-1024
  final at 01:00:00:00
    clip wave
    clip chase 01:00:01:00 01:00:02:00 speed 3
  """

test "list prints a retake's frames, until they're rendered again" with scenarios {
  rendered = """
    wave 1001-1024
    chase 1001-1120
    wave 1008-1012
    retake wave 1010-1014,1020 # flicker

    """
  with_files([short_chase], rendered, () => {
    stdout = "wave 1010-1014,1020\n"
    expect run_command("list cut --rendered done --spare 2") == CommandResult { stdout }

    write_file("done", rendered + stdout)
    expect run_command("list cut --rendered done --spare 2") == CommandResult {}
    expect run_command("holes cut --rendered done") == CommandResult {}
  })
}

test "list only prints those frames of a retake that are in the render list" with scenarios {
  rendered = """
    wave 1001-1022
    chase 1001-1120
    retake chase 1020-1030
    retake chase 1028-1035
    retake wave 1024

    """
  with_files([short_chase], rendered, () => {
    expect run_command("list cut --rendered done --spare 2")
      == CommandResult { stdout: "chase 1023-1025,1028-1034x3\nwave 1023-1024\n" }
  })
}

test "a retake leaves holes where its frames are on screen" with scenarios {
  var rendered = "wave 1001-1024\n"
  for number in 1025..=1046 by 3 { rendered.add("v1/chase.{number}.exr\n") }
  rendered.add("retake chase 1028-1036x6\nretake wave 1024\n")
  with_files([short_chase], rendered, () => {
    stdout = """
      01:00:00:23 01:00:01:00 wave 1024
      01:00:01:01 01:00:01:02 chase 1028
      01:00:01:03 01:00:01:04 chase 1034

      """
    expect run_command("holes cut --rendered done") == CommandResult { exit_code: 1, stdout }
  })
}

test "compare calls a retake's frames never rendered, and none of them needless" with scenarios {
  with_files([short_chase], "wave 1001-1024\nchase 1023-1048\nretake chase 1023-1043\n", () => {
    stdout = """
      never rendered, on screen: 7 frames
        chase 1025-1043x3
      never rendered, spare: 2 frames
        chase 1023-1024
      rendered needlessly: 2 frames
        chase 1044-1045
      not in any shot: 0 frames

      """
    expect run_command("compare cut --rendered done --spare 2")
      == CommandResult { exit_code: 1, stdout }
  })
}

test "a shot that's called retake can be sent back too" with scenarios {
  lines = ["rate 24", "shot retake 1-10", "shot wave 1-4", "final", "clip retake", "clip wave"]
  rendered = """
    retake 1-6
    ./retake shots/wave.1.exr
    retake/wave.2.exr
    retake.10.exr
    retake retake 2-3 # see out/retake.2.exr

    """
  with_files(lines, rendered, () => {
    expect run_command("list cut --rendered done --spare 0")
      == CommandResult { stdout: "retake 2-3,7-9\nwave 3-4\n" }

    write_file("done", "retake 1-6\nretake shots/wave.1.exr\nretake retake 2-3\n")
    expect_refusal(2, "expected retake NAME RANGES")
  })
}

test "compare refuses a retake's misspelt name, and shows its frames past the shot's end"
    with scenarios {
  rendered = """
    wave 1001-1024
    chase 1023-1025,1028-1043x3,1046-1048
    retake chsae 1025-1026
    retake wave 1024-1026

    """
  with_files([short_chase], rendered, () => {
    expect_refusal(3, "no shot is named chsae")

    write_file("done", rendered.replace("retake chsae 1025-1026\n", ""))
    stdout = """
      never rendered, on screen: 1 frame
        wave 1024
      never rendered, spare: 0 frames
      rendered needlessly: 0 frames
      not in any shot: 2 frames
        wave 1025-1026

      """
    expect run_command("compare cut --rendered done --spare 2")
      == CommandResult { exit_code: 1, stdout }
  })
}

test "a mistyped retake is refused" with scenarios {
  (retake, message) = each(
    ("retake chsae 1028", "no shot is named chsae"),
    ("retake chase 28-40", "28-40 names no frame of chase, which has 1001-1120"),
    ("retake flashback 1-10", "no shot is named flashback"),
    ("retake 1028-1040", "expected retake NAME RANGES, but there's no name before 1028-1040"),
  )
  with_files([trailer], all_of_trailer + retake, () => expect_refusal(4, message))
}

test "a retake's misspelt name is reported before its bad range" with scenarios {
  lines = ["rate 24", "shot chase 1-9", "final", "clip chase"]
  with_files(lines, "chase 1-9\nretake chsae 9-6\n", () => {
    expect_refusal(2, "no shot is named chsae")
  })
}

test "a retake with no name is refused, though a misspelt name above it isn't" with scenarios {
  with_files([one_second], "chase 1001-1120\nchsae 1028\nretake 1028-1040\n", () => {
    expect_refusal(3, "expected retake NAME RANGES, but there's no name before 1028-1040")
  })
}

test "a retake's range may be partly outside its shot, but can't step over it" with scenarios {
  rendered = "chase 1001-1120\nretake chase 990-1001\nretake chase 1028,1000-1121x121\n"
  with_files([one_second], rendered, () => {
    expect_refusal(3, "1000-1121x121 names no frame of chase, which has 1001-1120")
  })
}

test "a retake that ends in a path is refused" with scenarios {
  retake = each("retake out/chase.1028.exr", "retake chase 1028 see out/chase.1028.exr")
  with_files([trailer], all_of_trailer + retake, () => {
    expect_refusal(4, "expected retake NAME RANGES")
  })
}

test "a word after a retake is refused, and so is a space in a path's name" with scenarios {
  with_files([short_chase], "wave 1001-1024\nretake wave 1010-1014 flicker\n", () => {
    expect_refusal(2, "expected retake NAME RANGES")

    write_file("done", "wave 1001-1024\nretake wave 1010\nout/chase copy.1025.exr\n")
    expect_refusal(3, "expected NAME RANGES, or a path that ends with NAME.NUMBER.EXTENSION")
  })
}
