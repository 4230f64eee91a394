// retime COMMAND CUT_LIST
//
// Reads a cut list, maps its final cut back to the frames of its shots, and prints a report.
import cli
import glue
import io
import system
import ./answers { Answer }
import ./cut_list { CutList }
import ./mistake { Mistake }
import ./old_mapping { OldMapping }
import ./parser
import ./rendered_list { RenderedList }
import ./rendered_parser
import ./shot { FrameCount }

// Works out which frames of each shot to render for a retimed edit.
type Command =
  | list(cut_list: cli.File, Options)        // print the ranges of frames to render
  | compare(cut_list: cli.File, Options)     // print what the old lists or --rendered miss or waste
  | frames(cut_list: cli.File)               // print what each frame of the final cut shows
  | holes(cut_list: cli.File, HolesOptions)  // print the stretches of the final cut that won't play

data Options {
  spare: FrameCount = 8,     // frames of the shot to add on each side of a cut
  rendered_file: cli.File?,  // the ranges or paths of the frames that have been rendered
}

data HolesOptions {
  rendered_file: cli.File,  // the ranges or paths of the frames that have been rendered
}

Command is cli.Cli
Options is cli.Cli { spare as "--spare N", rendered_file as "--rendered FILE" }
HolesOptions is cli.Cli { rendered_file as "--rendered FILE" }

fn Command.cut_list_file(self) -> cli.File {
  match self {
    :list(file, _) | :compare(file, _) | :frames(file) | :holes(file, _) => file
  }
}

spec fn Command.rendered_file(self) -> cli.File? {
  match self {
    :list(_, options) | :compare(_, options) => options.rendered_file
    :holes(_, options) => options.rendered_file
    :frames(_) => none
  }
}

data RenderedMistake { file: Text, mistake: Mistake }
data NoRate {}

fn read_rendered(file: cli.File, cuts: CutList) -> RenderedList {
  claim if succeeds {
    any io.read(path, _) returned contents {
      path == file.path() and any rendered_parser.parse(parsed, asked) returned rendered {
        parsed == contents and asked == cuts and rendered == result
      }
    }
  }

  contents = io.read(file.path())
  rendered_parser.parse(contents, cuts) catch mistake {
    fail RenderedMistake { file: file.text(), mistake }
  }
}

fn Command.answer(self, cuts: CutList) -> Answer {
  // With --rendered, the answer is for the list in that file.
  claim if succeeds and @rendered_file() is some(file) {
    cuts.final_clips() returns clips and any read_rendered(named, asked) returned rendered {
      named == file and asked == cuts and match self {
        :list(_, options) =>
          answers.is_left_to_render(result, clips, options.spare, rendered, cuts.shot_names)
        :compare(_, options) =>
          answers.is_comparison_with_strays(result, clips, options.spare, rendered, cuts.shot_names)
        :holes(_, _) => cuts.timeline is some(timeline)
          and answers.is_list_of_holes(result, clips, rendered, timeline, cuts.shot_names)
        :frames(_) => false
      }
    }
  }

  // Without it, the answer comes from the cut list alone.
  claim if succeeds and @rendered_file() is none {
    cuts.final_clips() returns clips and match self {
      :list(_, options) => answers.is_render_list(result, clips, options.spare, cuts.shot_names)
      :compare(_, options) => any old_mapping.frames_to_render(asked, spare) returned old_frames {
        asked == cuts
          and spare == options.spare
          and answers.is_comparison(result, clips, spare, old_frames, cuts.shot_names)
      }
      :frames(_) => answers.is_list_of_frames(result, clips, cuts.shot_names)
      :holes(_, _) => false
    }
  }

  // Either way, those clips are what the cut list means.
  claim if succeeds { cuts.final_clips() returns clips and cuts.describes(clips) }

  // This finds the last of the cut list's mistakes, so it comes before any rendered list is read.
  final_cut = cuts.final_clips()
  names = cuts.shot_names
  match self {
    :list(_, Options { spare, rendered_file: none }) =>
      answers.list_to_render(final_cut, spare, names)
    :list(_, Options { spare, rendered_file: some(file) }) =>
      answers.list_left_to_render(final_cut, spare, read_rendered(file, cuts), names)
    :compare(_, Options { spare, rendered_file: none }) =>
      answers.compare(final_cut, spare, old_mapping.frames_to_render(cuts, spare), names)
    :compare(_, Options { spare, rendered_file: some(file) }) =>
      answers.compare_with_strays(final_cut, spare, read_rendered(file, cuts), names)
    :frames(_) => answers.list_frames(final_cut, names)
    :holes(_, HolesOptions { rendered_file: file }) => {
      timeline = cuts.timeline else fail NoRate {}
      answers.list_holes(final_cut, read_rendered(file, cuts), timeline, names)
    }
  }
}

// Returns the exit code.
fn run(command: Command) -> u8 {
  // The old mapping has no say in what's rendered now.
  claim if command is not :compare(_, _) { OldMapping.render_lists never called }
  claim if command is :compare(_, options) and options.rendered_file is not none {
    OldMapping.render_lists never called
  }

  // **What's printed** is the answer for the cut list in the file, and nothing else.
  claim before parser.parse(parsed) {
    any io.read_text(path, _) returned text {
      path == command.cut_list_file().path() and parsed == text
    }
  }

  claim before Command.answer(asked, cuts) {
    asked == command and any parser.parse(_) returned parsed { parsed == cuts }
  }

  claim if succeeds {
    any Command.answer(_, _) returned answer {
      io.printed() == answer.text.bytes and result == answer.exit_code
    }
  }

  cuts = parser.parse(io.read_text(command.cut_list_file().path()))
  answer = command.answer(cuts)
  io.with_stdout(add => add(answer.text))
  answer.exit_code
}

fn report_error(message: Str) -> u8 { io.report(2, "retime: {system.unquoted_line(message)}") }

fn main() -> u8 {
  claim never uses OldMapping except [run]
  claim before run(asked) {
    any cli.read<Command>(_, _, _, _, _) returned given { given == asked }
  }

  // **The exit code** is the answer's, and a run that fails never looks like one that worked.
  claim every run(_) returned exit_code { result == exit_code }
  claim if run failed { result == 2 }
  claim if cli.read<Command> returned _ { run.calls.size == 1 }

  // Nothing else gets into the list.
  claim not run returned _
    or any Command.answer(_, _) returned answer { io.printed() == answer.text.bytes }

  command = cli.read<Command>("retime", reject_repeats: true) catch e { return cli.report(e) }
  run(command) catch e {
    match e {
      Mistake(mistake) => report_error("{mistake}")
      RenderedMistake(found) => report_error("\"{found.file}\": {found.mistake}")
      NoRate(_) => report_error("holes needs a cut list with a rate line, to write its timecodes")
      glue.LibraryError(error) => report_error("the old mapping failed: {error.message}")
      io.Error(error) => report_error("{error}")
    }
  }
}
