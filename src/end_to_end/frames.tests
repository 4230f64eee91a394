// What `frames` prints.
import server/scenarios { CommandResult, run_command }
import ../main { with_files }

test "each clip of the final cut starts on a whole frame" with scenarios {
  with_files(
    ["shot a 1-3", "shot b 11-13", "final", "clip a speed 2", "clip b reverse speed 2"],
    () => {
      expect run_command("frames cut") == CommandResult { stdout: "0 a 1\n1 a 3\n2 b 13\n3 b 11\n" }
    },
  )
}

test "a clip inside a sequence may not show its first frame" with scenarios {
  lines = [
    "shot a 1-10",
    "shot b 1-10",
    "sequence s",
    "clip a speed 3",
    "clip b speed 2",
    "sequence back",
    "clip s reverse",
    "final",
    each("clip s", "clip back reverse"),
  ]
  with_files(lines, () => {
    stdout = "0 a 1\n1 a 4\n2 a 7\n3 a 10\n4 b 2\n5 b 4\n6 b 6\n7 b 8\n8 b 10\n"
    expect run_command("frames cut") == CommandResult { stdout }
  })
}
