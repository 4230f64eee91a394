// retime COMMAND CUT_LIST
//
// Reads a cut list, maps its final cut back to the frames of its shots, and prints a report.
import cli
import glue
import io
import system
import ./clip { Clip }
import ./comparison { Comparison }
import ./cut_list { CutList }
import ./holes { Showing }
import ./mistake { Mistake }
import ./old_mapping { OldMapping }
import ./parser
import ./playhead { Ticks }
import ./render_list { RenderList, is_needed, is_on_screen }
import ./rendered_list { RenderedList, Strays }
import ./rendered_parser
import ./report
import ./shot { Frame, FrameCount }
import ./timeline { Timeline }

// Works out which frames of each shot to render for a retimed edit.
type Command =
  | list(cut_list: cli.File, Options)        // print the ranges of frames to render
  | compare(cut_list: cli.File, Options)     // print what the old lists or --rendered miss or waste
  | frames(cut_list: cli.File)               // print what each frame of the final cut shows
  | holes(cut_list: cli.File, HolesOptions)  // print the stretches of the final cut that won't play

data Options {
  spare: FrameCount = 8,  // frames of the shot to add on each side of a cut
  rendered: cli.File?,    // the ranges or paths of the frames that have been rendered
}

data HolesOptions {
  rendered: cli.File,  // the ranges or paths of the frames that have been rendered
}

Command is cli.Cli
Options is cli.Cli { spare as "--spare N", rendered as "--rendered FILE" }
HolesOptions is cli.Cli { rendered as "--rendered FILE" }

fn Command.file(self) -> cli.File {
  match self {
    :list(file, _) | :compare(file, _) | :frames(file) | :holes(file, _) => file
  }
}

data RenderedMistake { file: Text, mistake: Mistake }
data NoRate {}

fn read_rendered(file: cli.File, cuts: CutList) -> RenderedList {
  claim if succeeds {
    any io.read(path, _) returned contents {
      path == file.path() and any rendered_parser.parse(parsed, asked) returned rendered {
        parsed == contents and asked == cuts and rendered == result
      }
    }
  }

  contents = io.read(file.path())
  rendered_parser.parse(contents, cuts) catch mistake {
    fail RenderedMistake { file: file.text(), mistake }
  }
}

// The exit code is 1 if a comparison finds a difference, or there's a hole.
data Answer { text: Text, exit_code: u8 = 0 }

spec fn is_render_list(text: [u8], clips: [Clip], spare: Int, shot_names: [Text]) -> Bool {
  any listed: Set<Frame> {
    report.is_list_of(text, listed, shot_names, "")
      and every frame: Frame { listed.has(frame) == is_needed(clips, spare, frame) }
  }
}

spec fn is_left_to_render(
  text: [u8],
  clips: [Clip],
  spare: Int,
  rendered: RenderedList,
  shot_names: [Text],
) -> Bool {
  any listed: Set<Frame> {
    report.is_list_of(text, listed, shot_names, "") and every frame: Frame {
      listed.has(frame) == (is_needed(clips, spare, frame) and not rendered.has(frame))
    }
  }
}

spec fn is_comparison(
  answer: Answer,
  clips: [Clip],
  spare: Int,
  rendered: Set<Frame>,
  shot_names: [Text],
) -> Bool {
  do_agree = every frame: Frame { rendered.has(frame) == is_needed(clips, spare, frame) }
  answer.exit_code == (if do_agree { 0 } else { 1 }) and any found: Comparison {
    report.is_report_of(answer.text, found, shot_names) and every frame: Frame {
      (on_screen, needed) = (is_on_screen(clips, frame), is_needed(clips, spare, frame))
      found.missed_on_screen.has(frame) == (on_screen and not rendered.has(frame))
        and found.missed_spare.has(frame) == (needed and not on_screen and not rendered.has(frame))
        and found.needless.has(frame) == (rendered.has(frame) and not needed)
    }
  }
}

fn compare(clips: [Clip], spare: FrameCount, rendered: Set<Frame>, shot_names: [Text]) -> Answer {
  claim is_comparison(result, clips, spare, rendered, shot_names)

  comparison = Comparison(RenderList(clips, spare), rendered)
  Answer {
    text: report.differences(comparison, shot_names),
    exit_code: if comparison.is_match() { 0 } else { 1 },
  }
}

// Whether the answer is the usual comparison, and then the strays.
spec fn is_comparison_with_strays(
  answer: Answer,
  clips: [Clip],
  spare: Int,
  rendered: RenderedList,
  shot_names: [Text],
) -> Bool {
  any usual: Answer, in_shots: Set<Frame>, strays: Strays, fourth: List<u8> {
    answer.text.bytes == usual.text.bytes + fourth
      and answer.exit_code == (if strays.frames.is_empty() { usual.exit_code } else { 1 })
      and (every frame: Frame { in_shots.has(frame) == rendered.has(frame) })
      and is_comparison(usual, clips, spare, in_shots, shot_names)
      and strays.are_of(rendered)
      and report.is_report_of_strays(fourth, strays)
  }
}

fn compare_with_strays(
  clips: [Clip],
  spare: FrameCount,
  rendered: RenderedList,
  shot_names: [Text],
) -> Answer {
  claim is_comparison_with_strays(result, clips, spare, rendered, shot_names)

  usual = compare(clips, spare, rendered.frames(), shot_names)
  strays = rendered.strays()
  Answer {
    text: usual.text + report.strays(strays),
    exit_code: if strays.frames.is_empty() { usual.exit_code } else { 1 },
  }
}

spec fn is_list_of_holes(
  answer: Answer,
  clips: [Clip],
  rendered: RenderedList,
  timeline: Timeline,
  shot_names: [Text],
) -> Bool {
  any shown: List<Showing>, found: List<Ticks> {
    holes.is_playback(shown, clips)
      and holes.are_holes_in(found, shown, rendered)
      and report.is_report_of_holes(answer.text, found, shown, timeline, shot_names)
      and answer.exit_code == (if found.is_empty() { 0 } else { 1 })
  }
}

fn list_holes(
  clips: [Clip],
  rendered: RenderedList,
  timeline: Timeline,
  shot_names: [Text],
) -> Answer {
  claim is_list_of_holes(result, clips, rendered, timeline, shot_names)

  // **It will play.** There's no hole just when all that's on screen is rendered, so rendering the
  // render list leaves none.
  claim (result.exit_code == 0) == every frame: Frame {
    if is_on_screen(clips, frame) { rendered.has(frame) }
  }

  shown = holes.playback(clips)
  found = holes.find(shown, rendered)
  Answer {
    text: report.hole_lines(found, shown, timeline, shot_names),
    exit_code: if found.is_empty() { 0 } else { 1 },
  }
}

fn Command.answer(self, cuts: CutList) -> Answer {
  claim if succeeds {
    cuts.final_clips() returns clips and cuts.describes(clips) and match self {
      :list(_, options) if options.rendered is some(file) => any read_rendered(
        named, asked,
      ) returned rendered {
        named == file
          and asked == cuts
          and result.exit_code == 0
          and is_left_to_render(result.text, clips, options.spare, rendered, cuts.shot_names)
      }
      :list(_, options) =>
        result.exit_code == 0 and is_render_list(result.text, clips, options.spare, cuts.shot_names)
      :frames(_) =>
        result.exit_code == 0 and report.is_playback_of(result.text, clips, cuts.shot_names)
      :compare(_, options) if options.rendered is some(file) => any read_rendered(
        named, asked,
      ) returned rendered {
        named == file
          and asked == cuts
          and is_comparison_with_strays(result, clips, options.spare, rendered, cuts.shot_names)
      }
      :compare(_, options) => any old_mapping.rendered_frames(asked, spare) returned rendered {
        asked == cuts
          and spare == options.spare
          and is_comparison(result, clips, spare, rendered, cuts.shot_names)
      }
      :holes(_, options) => any read_rendered(named, asked) returned rendered {
        named == options.rendered
          and asked == cuts
          and cuts.timeline is some(timeline)
          and is_list_of_holes(result, clips, rendered, timeline, cuts.shot_names)
      }
    }
  }

  // This finds the last of the cut list's mistakes, so it comes before any rendered list is read.
  final_cut = cuts.final_clips()
  match self {
    :list(_, options) => {
      var left = RenderList(final_cut, options.spare).frames
      if options.rendered is some(file) { left = read_rendered(file, cuts).lacking(left) }
      Answer { text: report.list(left, cuts.shot_names) }
    }
    :compare(_, options) if options.rendered is some(file) =>
      compare_with_strays(final_cut, options.spare, read_rendered(file, cuts), cuts.shot_names)
    :compare(_, options) => {
      rendered = old_mapping.rendered_frames(cuts, options.spare)
      compare(final_cut, options.spare, rendered, cuts.shot_names)
    }
    :frames(_) => Answer { text: report.frames(final_cut, cuts.shot_names) }
    :holes(_, options) => {
      timeline = cuts.timeline else fail NoRate {}
      list_holes(final_cut, read_rendered(options.rendered, cuts), timeline, cuts.shot_names)
    }
  }
}

// Returns the exit code.
fn run(command: Command) -> u8 {
  // The old mapping has no say in what's rendered now.
  claim if command is not :compare(_, _) { OldMapping.render_lists never called }
  claim if command is :compare(_, options) and options.rendered is not none {
    OldMapping.render_lists never called
  }

  // **What's printed** is the answer for the cut list in the file, and nothing else.
  claim before parser.parse(parsed) {
    any io.read_text(path, _) returned text { path == command.file().path() and parsed == text }
  }

  claim before Command.answer(asked, cuts) {
    asked == command and any parser.parse(_) returned parsed { parsed == cuts }
  }

  claim if succeeds {
    any Command.answer(_, _) returned answer {
      io.printed() == answer.text.bytes and result == answer.exit_code
    }
  }

  cuts = parser.parse(io.read_text(command.file().path()))
  answer = command.answer(cuts)
  io.with_stdout(add => add(answer.text))
  answer.exit_code
}

fn report_error(message: Str) -> u8 { io.report(2, "retime: {system.unquoted_line(message)}") }

fn main() -> u8 {
  claim never uses OldMapping except [run]
  claim before run(asked) {
    any cli.read<Command>(_, _, _, _, _) returned given { given == asked }
  }

  // **The exit code** is the answer's, and a run that fails never looks like one that worked.
  claim every run(_) returned exit_code { result == exit_code }
  claim if run failed { result == 2 }
  claim if cli.read<Command> returned _ { run.calls.size == 1 }

  // Nothing else gets into the list.
  claim not run returned _
    or any Command.answer(_, _) returned answer { io.printed() == answer.text.bytes }

  command = cli.read<Command>("retime", reject_repeats: true) catch e { return cli.report(e) }
  run(command) catch e {
    match e {
      Mistake(mistake) => report_error("{mistake}")
      RenderedMistake(found) => report_error("\"{found.file}\": {found.mistake}")
      NoRate(_) => report_error("holes needs a cut list with a rate line, to write its timecodes")
      glue.LibraryError(error) => report_error("the old mapping failed: {error.message}")
      io.Error(error) => report_error("{error}")
    }
  }
}
