// The command line. The other tests that run the whole program are in scenes/, a subject to a file.

import server/scenarios { CommandResult, read_file, run_command, write_file }
import ./scenes/samples { earlier_upload, neighbours }
import ./streams { stream }

pub fn with_tool(scene: fn()) { scenarios.run(main, autostart: false, scene) }
pub fn decode(messages: [Text]) -> CommandResult { run_command("-", input: stream(messages)) }

test "a missing or empty stream is refused" with scenarios {
  with_tool(() => {
    expect decode([]) == CommandResult { exit_code: 2, stderr: "survey: the stream has no shots\n" }
    expect run_command("absent.gsi").exit_code == 2
    expect run_command("").exit_code == 2
  })
}

test "an option that's given twice is refused, and nothing is written" with scenarios {
  (name, options) = each(
    ("--only", "--plots --only 12/3 --only 12/4"),
    ("--only", "--only 12/4 --upload up.gsi --only=12/4"),
    ("--upload", "--upload up.gsi --upload other.gsi"),
    ("--upload", "--upload=up.gsi --plots --upload up.gsi"),
  )
  with_tool(() => {
    write_file("up.gsi", earlier_upload)
    expect run_command("- {options}", input: neighbours)
      == CommandResult { exit_code: 2, stderr: "survey: {name} was given more than once\n" }
    expect read_file("up.gsi") == earlier_upload and read_file("other.gsi") is none
  })
}

test "--plots has no value to lose, so it may be given twice" with scenarios {
  with_tool(() => {
    expect run_command("- --plots --plots", input: neighbours)
      == run_command("- --plots", input: neighbours)
  })
}
