// retime COMMAND CUT_LIST
//
// Reads a cut list, maps its final cut back to the frames of its shots, and prints a report.
import cli
import glue
import io
import system
import ./comparison { Comparison }
import ./cut_list { Mistake }
import ./old_mapping { OldMapping }
import ./parser
import ./render_list { RenderList }
import ./report
import ./shot { FrameCount }

// Works out which frames of each shot to render for a retimed edit.
type Command =
  | list(cut_list: cli.File, Options)     // print the ranges of frames to render
  | compare(cut_list: cli.File, Options)  // print what the old render lists missed or wasted
  | frames(cut_list: cli.File)            // print what each frame of the final cut shows

data Options {
  spare: FrameCount = 8,  // frames of the shot to add on each side of a cut
}

Command is cli.Cli
Options is cli.Cli { spare as "--spare N" }

fn Command.file(self) -> cli.File {
  match self {
    :list(file, _) | :compare(file, _) | :frames(file) => file
  }
}

fn print(text: Str) { io.with_stdout(add => add(text)) }

// Returns the exit code, which is 1 if a comparison finds a difference.
fn run(command: Command) -> u8 {
  // The old mapping has no say in what's rendered now.
  claim if command is not :compare(_, _) { OldMapping.render_lists never called }

  cuts = parser.parse(io.read_text(command.file().path()))
  final_cut = cuts.final_clips()
  match command {
    :list(_, options) =>
      print(report.list(RenderList(final_cut, options.spare).frames, cuts.shot_names))
    :compare(_, options) => {
      rendered = old_mapping.rendered_frames(cuts, options.spare)
      comparison = Comparison(RenderList(final_cut, options.spare), rendered)
      print(report.differences(comparison, cuts.shot_names))
      if not comparison.is_match() { return 1 }
    }
    :frames(_) => print(report.frames(final_cut, cuts.shot_names))
  }

  0
}

fn report_error(message: Str) -> u8 { io.report(2, "retime: {system.unquoted_line(message)}") }

fn main() -> u8 {
  command = cli.read<Command>("retime") catch e { return cli.report(e) }
  run(command) catch e {
    match e {
      Mistake(mistake) => report_error("line {mistake.line}: {mistake.message}")
      glue.LibraryError(error) => report_error("the old mapping failed: {error.message}")
      io.Error(error) => report_error("{error}")
    }
  }
}
