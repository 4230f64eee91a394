// retime COMMAND CUT_LIST
//
// Reads a cut list, maps its final cut back to the frames of its shots, and prints a report.
import cli
import io
import system
import ./cut_list { CutList, Mistake }
import ./parser
import ./render_list { RenderList }
import ./report
import ./shot { FrameCount }

// Works out which frames of each shot to render for a retimed edit.
type Command =
  | list(cut_list: cli.File, Options)  // print the ranges of frames to render
  | frames(cut_list: cli.File)         // print what each frame of the final cut shows

data Options {
  spare: FrameCount = 8,  // frames of the shot to add on each side of a cut
}

Command is cli.Cli
Options is cli.Cli { spare as "--spare N" }

fn read_cut_list(file: cli.File) -> CutList { parser.parse(io.read_text(file.path())) }

fn print(text: Str) { io.with_stdout(add => add(text)) }

// Returns the exit code.
fn run(command: Command) -> u8 {
  match command {
    :list(file, options) => {
      cuts = read_cut_list(file)
      wanted = RenderList(cuts.final_clips(), options.spare)
      print(report.list(wanted.frames, cuts.shot_names))
      0
    }
    :frames(file) => {
      cuts = read_cut_list(file)
      print(report.frames(cuts.final_clips(), cuts.shot_names))
      0
    }
  }
}

fn report_error(message: Str) -> u8 { io.report(2, "retime: {system.unquoted_line(message)}") }

fn main() -> u8 {
  command = cli.read<Command>("retime") catch e { return cli.report(e) }
  run(command) catch e {
    match e {
      Mistake(mistake) => report_error("line {mistake.line}: {mistake.message}")
      io.Error(error) => report_error("{error}")
    }
  }
}
