// What `list` prints, without and with a rendered list.
import server/scenarios { CommandResult, run_command }
import ../main { with_files }
import ./helpers { last_night, trailer }

test "the list has a line for each shot that's used, in the order declared" with scenarios {
  lines = [
    "shot a 1-9", "shot unused 1-9", "shot b 1-3", "final", "clip b", "clip a speed 2", "clip b",
  ]
  with_files(lines, () => {
    expect run_command("list cut") == CommandResult { stdout: "a 1-9x2\nb 1-3\n" }
  })
}

test "there are 8 spare frames at a cut, unless --spare says otherwise" with scenarios {
  with_files(["rate 24", "shot a 0-99", "final", "clip a 00:00:01:00 00:00:02:00"], () => {
    expect run_command("list cut") == CommandResult { stdout: "a 16-55\n" }
    expect run_command("list cut --spare 0") == CommandResult { stdout: "a 24-47\n" }
    expect run_command("list cut --spare -1").exit_code == 2
  })
}

test "list leaves out what's rendered, and still has the whole cut's spare frames" with scenarios {
  with_files([trailer], last_night, () => {
    expect run_command("list cut --rendered done --spare 2")
      == CommandResult { stdout: "chase 1031-1037x3,1071-1072\nfall 1002\n" }
    expect run_command("frames cut --rendered done")
      == CommandResult { exit_code: 2, stderr: "retime: unknown option --rendered (see --help)\n" }
  })
}
