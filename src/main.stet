// three-view [FILE] [-o FILE] [--paper SIZE] [--scale RATIO] [--levels] [--section]
//
// Exits with 1 for a mistake in the part, 2 for a wrong option or input that can't be read, and 3
// if the drawing couldn't be written.
import cli
import io
import system
import ./drawing { Drawing }
import ./layout { Paper }
import ./reader { read_part }
import ./scale { Scale }
import ./sheet { draw_sheet }

// Draws a part that's made of blocks, as an SVG shop drawing.
data Options {
  file: cli.File?,     // the part's description, or else standard input
  out: cli.File?,      // where to save the drawing, or else standard output
  paper: Paper = :a3,  // the size of the sheet
  scale: Scale?,       // such as 1:2, or else the largest standard scale that fits
  levels: Bool,        // list where the part has faces, in place of the drawing
  section: Bool,       // say where the section is cut, in place of the drawing
}

Options is cli.Cli {
  file as "FILE",
  out as "-o --out FILE",
  paper as "--paper",
  scale as "--scale RATIO",
  levels as "--levels",
  section as "--section"
}

type Failure { exit_code: u8, message: Text }

fn read_description(options: Options) -> Text {
  io.reader_or_stdin(options.file?.path()).read_all().into_text()
    else fail Failure { exit_code: 2, message: "the description isn't UTF-8 text" }
}

// Standard input has no name, and may come through a pipe, so its file is known by its contents.
fn would_overwrite(out: Path, file: Path?, description: Str) -> Bool {
  if file is some(path) and io.is_same_file(path, out) { return true }
  stat = io.stat(out) else return false
  stat.kind == :file and stat.size == description.size and io.read(out) == description.bytes
}

fn save(options: Options, description: Str, output: Str) {
  if options.out is some(out) and would_overwrite(out.path(), options.file?.path(), description) {
    fail Failure { exit_code: 2, message: "the drawing would overwrite the part's description" }
  }

  io.save_or_print(options.out?.path(), add => add(output))
}

fn make_output(options: Options, description: Str) -> Text {
  if not (options.levels or options.section) {
    return draw_sheet(description, options.paper, options.scale)
  }

  drawing = Drawing(read_part(description))
  var output = ""
  if options.levels { output.add(drawing.list_levels()) }
  if options.section { output.add("{drawing.cut_line()}\n") }
  output
}

fn run(options: Options) {
  description = read_description(options) catch io.Error(e) {
    fail Failure { exit_code: 2, message: "{e}" }
  }

  output = make_output(options, description) catch mistake {
    place = if mistake.line is some(line) { "line {line}: " } else { "" }
    fail Failure { exit_code: 1, message: "{place}{mistake.message}" }
  }

  save(options, description, output) catch io.Error(e) {
    fail Failure { exit_code: 3, message: "couldn't write the drawing: {e}" }
  }
}

fn main() -> u8 {
  options = cli.read<Options>("three-view") catch e { return cli.report(e) }
  run(options) catch failure {
    return io.report(failure.exit_code, "three-view: {system.unquoted_line(failure.message)}")
  }

  0
}
