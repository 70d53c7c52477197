// Runs the program on a day, whole and a plot at a time, and expects all that the slow model gives.

import server/scenarios { CommandResult, read_file, run_command, write_file }
import ../days { Line, Name }
import ../model
import ./samples { advice, earlier_upload, header, register_header }

// Puts # before each line that's refused, and runs the command again.
pub fn check_against_model(take day: List<Line>) {
  loop {
    run = run_command("- --upload up.gsi", input: days.stream(day))
    with_plots = run_command("- --plots --upload other.gsi", input: days.stream(day))
    expect with_plots.stderr == run.stderr and with_plots.exit_code == run.exit_code
    expect read_file("other.gsi") == read_file("up.gsi")

    refused = List.filled_by(day.size, at => model.refusal(day, at))
    if refused.all(why => why is none) {
      check_output(run, with_plots.stdout, model.output(day))
      for plot in Name.all { check_one_plot(day, plot) }
      return
    }

    var stderr = ""
    for at, refusal in refused {
      why = refusal else continue
      stderr.add("line {at + 1}: {why}\n")
      day[at].step = :comment(none)
    }

    expect run == CommandResult { exit_code: 2, stderr: stderr + advice }
    expect read_file("up.gsi") is none and with_plots.stdout == ""
  }
}

fn check_output(run: CommandResult, register: Str, output: model.Output?) {
  expected = output else {
    expect run == CommandResult { exit_code: 2, stderr: "survey: the stream has no shots\n" }
    expect register == ""
    return
  }

  expect run.stdout == header + expected.rows
  expect register == register_header + expected.register
  expect run.stderr == expected.warnings
  expect run.exit_code == if expected.warnings.is_empty() { 0 } else { 1 }
  expect read_file("up.gsi") == expected.upload
}

fn check_one_plot(day: [Line], plot: Name) {
  write_file("up.gsi", earlier_upload)
  run = run_command("- --only {plot.spelling} --upload up.gsi", input: days.stream(day))
  expected = model.output(day, plot)
  if expected is not none and not day.any(line => line.step == :begin(plot)) {
    stderr = "survey: the stream has no plot named {plot.spelling}\n"
    expect run == CommandResult { exit_code: 2, stderr }
    expect read_file("up.gsi") == earlier_upload
    return
  }

  with_plots = run_command("- --only {plot.spelling} --plots", input: days.stream(day))
  expect with_plots.stderr == run.stderr and with_plots.exit_code == run.exit_code
  check_output(run, with_plots.stdout, expected)
}
