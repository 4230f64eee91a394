// Every command on generated lists, against the slow models.
import server/scenarios { CommandResult, run_command, write_file }
import ../cut_list { CutList }
import ../farm { Farm }
import ../main { with_files }
import ../model { Plan }
import ../old_model
import ../shot { Frame }
import ../writer { Style }

fn whole(digits: Str) -> Int { digits.to_int() else panic("not a number") }

// Expands lines such as `a 1-5x2,9` into `a 1,3,5,9`.
fn expand_ranges(printed: Str) -> Text {
  var text = ""
  for line in printed.lines() {
    if line.contains(": ") {
      text.add("{line}\n")
      continue
    }

    (name, some(ranges)) = line.cut_last(' ') else panic("a line with no ranges")
    var numbers = List<Text>()
    for range in ranges.split(',') {
      (span, step) = range.cut('x')
      (first, last) = span.cut('-')
      for number in whole(first)..=whole(last else first) by whole(step else "1") {
        numbers.push("{number}")
      }
    }

    text.add("{name} {numbers.join(",")}\n")
  }

  text
}

fn expanded(result: CommandResult) -> CommandResult {
  CommandResult { ..result, stdout: expand_ranges(result.stdout) }
}

// What `expand_ranges` should give for these frames.
fn in_full(cuts: CutList, frames: Set<Frame>, prefix: Str = "") -> Text {
  var text = ""
  for index, shot in cuts.shots {
    numbers = frames.filter(frame => frame.shot == shot).map(frame => frame.number).sorted()
    if numbers.is_empty() { continue }
    text.add("{prefix}{cuts.shot_names[index]} {numbers.map(number => "{number}").join(",")}\n")
  }

  text
}

fn under_heading(heading: Str, cuts: CutList, frames: Set<Frame>) -> Text {
  "{heading}: {frames.size.with_noun("frame")}\n" + in_full(cuts, frames, prefix: "  ")
}

fn three_headings(
  cuts: CutList,
  on_screen: Set<Frame>,
  wanted: Set<Frame>,
  rendered: Set<Frame>,
) -> Text {
  under_heading("never rendered, on screen", cuts, on_screen.difference(rendered))
    + under_heading(
      "never rendered, spare",
      cuts,
      wanted.difference(on_screen).difference(rendered),
    )
    + under_heading("rendered needlessly", cuts, rendered.difference(wanted))
}

fn fourth_heading(strays: [(Text, List<Int>)]) -> Text {
  var text = "not in any shot: {strays.sum(((_, numbers)) => numbers.size).with_noun("frame")}\n"
  for (name, numbers) in strays {
    text.add("  {name} {numbers.map(number => "{number}").join(",")}\n")
  }

  text
}

test "each command prints what the models say, for a generated text" (
  plan: Plan,
  style: Style,
  drawn: u8,
) with scenarios {
  cuts = plan.cut_list()
  spare = Int(drawn) % 10
  watched = model.watch(cuts)
  with_files([style.write(cuts)], () => {
    var stdout = ""
    for position, seen in watched {
      stdout.add("{position} {cuts.shot_names[seen.frame.shot.id]} {seen.frame.number}\n")
    }

    expect run_command("frames cut") == CommandResult { stdout }

    wanted = model.frames_to_render(watched, spare)
    expect expanded(run_command("list cut --spare {spare}"))
      == CommandResult { stdout: in_full(cuts, wanted) }

    on_screen = Set.of(watched.map(seen => seen.frame))
    rendered = model.frames_to_render(old_model.watch(cuts), spare)
    expect expanded(run_command("compare cut --spare {spare}")) == CommandResult {
      exit_code: if wanted == rendered { 0 } else { 1 },
      stdout: three_headings(cuts, on_screen, wanted, rendered),
    }
  })
}

test "with a generated rendered list, each command prints what the models say" (
  plan: Plan,
  style: Style,
  drawn: u8,
  generated: Farm,
) with scenarios {
  cuts = plan.cut_list()
  spare = Int(drawn) % 10
  watched = model.watch(cuts)
  wanted = model.frames_to_render(watched, spare)
  with_files([style.write(cuts)], generated.write(), () => {
    // Each bad retake is refused in turn, and then taken out.
    var farm = copy generated
    while farm.first_bad_retake(cuts) is some(index) {
      refused = run_command("list cut --rendered done")
      expect refused.exit_code == 2 and refused.stdout == ""
      expect refused.stderr.starts_with("retime: \"done\": line {index + 1}: ")
      farm.jobs.remove(index)
      write_file("done", farm.write())
    }

    rendered = farm.frames(cuts)
    left = run_command("list cut --rendered done --spare {spare}")
    expect expanded(left) == CommandResult { stdout: in_full(cuts, wanted.difference(rendered)) }

    on_screen = Set.of(watched.map(seen => seen.frame))
    strays = farm.strays(cuts)
    expect expanded(run_command("compare cut --rendered done --spare {spare}")) == CommandResult {
      exit_code: if wanted == rendered and strays.is_empty() { 0 } else { 1 },
      stdout: three_headings(cuts, on_screen, wanted, rendered) + fourth_heading(strays),
    }

    var stdout = ""
    for (start, end) in model.holes(watched, rendered) {
      points = "{style.final_timecode(start)} {style.final_timecode(end)} "
      stdout.add(in_full(cuts, Set.of(watched[start..end].map(seen => seen.frame)), points))
    }

    expect expanded(run_command("holes cut --rendered done"))
      == CommandResult { exit_code: if stdout.is_empty() { 0 } else { 1 }, stdout }

    write_file("done", farm.write() + left.stdout)
    expect run_command("holes cut --rendered done") == CommandResult {}
    expect run_command("list cut --rendered done --spare {spare}") == CommandResult {}
  })
}
