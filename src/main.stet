import cli
import io
import ./corners
import ./outlines
import ./report
import ./survey { Survey }

// Decodes a surveying instrument's stream into a table of plot corners.
data Options {
  stream: cli.FileOrDash,  // the instrument's output, or - for standard input
}

Options is cli.Cli { stream as "STREAM" }

const exit_with_warnings = 1
const exit_refused = 2
const exit_output_lost = 3

type Refused {}

Refused is Shown {
  fn text(self) -> LogLine {
    "nothing was written. Mend each line above, or put # before it to leave it out"
  }
}

// A message that's refused may have been a move or a correction, so no coordinate can be trusted
// without it. Reading goes on only to list the others.
fn read_survey(take input: io.Reader) -> Survey {
  var job = Survey.new(), line = 0, has_refusal = false
  input.each_line(bytes => {
    // Some instruments end a line with CR alone.
    for message in bytes.split('\r') {
      line += 1
      job.read_line(line, message) catch e {
        io.print_error("line {line}: {e}")
        has_refusal = true
      }
    }
  })

  if has_refusal { fail Refused {} }
  job
}

fn main() -> u8 {
  options = cli.read<Options>("survey") catch e { return cli.report(e) }
  job = read_survey(io.reader_or_stdin(options.stream.path())) catch e {
    return io.report(exit_refused, "survey: {e}")
  }

  if job.shots.is_empty() {
    return io.report(exit_refused, "survey: the stream has no shots")
  }

  found = corners.from_shots(job.shots)
  plots = outlines.follow(job.plot_markers, found)

  // The warnings go first, so that they're seen even if the table's reader goes away.
  var warnings = found.flat_map(corner => corner.warnings()) + plots.warnings
  warnings.sort_by(warning => warning.line)
  for warning in warnings { io.print_error("line {warning.line}: {warning.text}") }

  io.with_stdout(add => add(report.corner_table(found, plots.members))) catch e {
    return io.report(exit_output_lost, "survey: the table is incomplete: {e}")
  }

  if warnings.is_empty() { 0 } else { exit_with_warnings }
}
