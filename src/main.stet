import cli
import io
import ./corners
import ./outlines
import ./report
import ./selection { Selection }
import ./survey { Survey, is_ignored }
import ./upload
import ./warnings

// Decodes a surveying instrument's stream into a table of plot corners.
data Options {
  stream: cli.FileOrDash,  // the instrument's output, or - for standard input
  upload: cli.File?,       // also write the corners to FILE, for the instrument
  plots: Bool,             // print a register of the plots and their areas, in place of the table
  only: Text?,             // show just this plot's rows, and the warnings that bear on it
}

Options is cli.Cli {
  stream as "STREAM", upload as "--upload FILE", only as "--only NAME"
}

const exit_with_warnings = 1
const exit_refused = 2
const exit_output_lost = 3

table Refused   | message: LogLine {
  bad_messages  | "nothing was written. Mend each line above, or put # before one that no shot needs"
  no_shots      | "the stream has no shots"
  onto_table    | "the upload would overwrite the table"
  onto_warnings | "the upload would overwrite the warnings"
  onto_other    | "the upload would overwrite a file that isn't an earlier upload"
}

Refused is Shown {
  fn text(self) -> LogLine { @message }
}

// Instruments end a line with CR LF or CR alone, and an editor may add a byte-order mark.
fn with_plain_line_endings(input: [u8]) -> List<u8> {
  (input.strip_prefix("\u{feff}") else input).replace("\r\n", "\n").replace("\r", "\n")
}

// A message that's refused may have been a move or a correction, so no coordinate can be trusted
// without it. Reading goes on only to list the others.
fn read_survey(input: [u8]) -> Survey {
  claim if succeeds { Survey.read_line never failed _ }

  var survey = Survey.new(), has_refusal = false
  contents = with_plain_line_endings(input)
  lines = contents.split('\n').list()
  for at, line in lines {
    invariant has_refusal or Survey.read_line never failed _

    survey.read_line(at + 1, line) catch e {
      io.print_error("line {at + 1}: {e}")
      has_refusal = true
    }
  }

  // A message that has lost its last words can still look whole.
  if lines.last() is some(unended) and not is_ignored(unended) {
    io.print_error("line {lines.size}: the line has no ending, so it may have been cut short")
    has_refusal = true
  }

  if has_refusal { fail Refused.bad_messages }
  if survey.shots.all(shot => shot.is_use()) { fail Refused.no_shots }
  survey
}

fn check_upload_target(path: Path) {
  if io.stat(path)?.kind is not some(:file) { return }
  if io.is_same_file(path, "/dev/stdout") { fail Refused.onto_table }
  if io.is_same_file(path, "/dev/stderr") { fail Refused.onto_warnings }

  // Any other file may be the only record of a day's work, but an upload can be made again.
  contents = with_plain_line_endings(io.read(path))
  if not contents.split('\n').all(line => upload.could_contain(line)) { fail Refused.onto_other }
}

fn main() -> u8 {
  // Nothing is written from a stream that was refused.
  claim before io.save_or_print(_, _) { read_survey returned _ }
  claim before io.write_stdout(_) { read_survey returned _ }

  // Nor is anything written if there's no such plot as the one that's asked for.
  claim before io.save_or_print(_, _) { Selection.new returned _ }
  claim before io.write_stdout(_) { Selection.new returned _ }

  // No file is replaced without a look at what it holds.
  claim before io.save_or_print(target, _) {
    target is some(path) and check_upload_target(path) returned _
  }

  // Those are the only ways to write, apart from --help.
  claim never uses files except [files.read, io.save_or_print]
  claim never uses Stdout except [io.save_or_print, io.write_stdout, cli.read, cli.report]

  options = cli.read<Options>("survey", reject_repeats: true) catch e {
    if e.reason is :repeated {
      return io.report(exit_refused, "survey: {e.name} was given more than once")
    }

    return cli.report(e)
  }

  survey = read_survey(io.reader_or_stdin(options.stream.path()).read_all()) catch e {
    return io.report(exit_refused, "survey: {e}")
  }

  shown = Selection(survey, options.only) catch e { return io.report(exit_refused, "survey: {e}") }
  if options.upload is some(target) {
    check_upload_target(target.path()) catch e {
      return match e {
        Refused(why) => io.report(exit_refused, "survey: {why}")
        io.Error(why) =>
          io.report(exit_refused, "survey: can't tell what the upload would overwrite: {why}")
      }
    }
  }

  found = corners.from_shots(survey.shots)
  plots = outlines.follow(survey.plot_markers, found)

  // The warnings go first, so that they're seen even if the table's reader goes away.
  printed = warnings.to_print(survey, found, plots, shown)
  for warning in printed { io.print_error("line {warning.line}: {warning.text}") }

  if options.upload is some(target) {
    io.save_or_print(target.path(), add => add(upload.encode(upload.stakes(found)))) catch e {
      return io.report(exit_output_lost, "survey: the upload may not have been saved: {e}")
    }
  }

  output = if options.plots {
    report.plot_register(found, plots.register, shown)
  } else {
    report.corner_table(found, plots.members, shown)
  }

  io.write_stdout(output) catch e {
    return io.report(exit_output_lost, "survey: the table is incomplete: {e}")
  }

  if printed.is_empty() { 0 } else { exit_with_warnings }
}
