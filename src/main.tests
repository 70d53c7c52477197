import server/scenarios { CommandResult, read_file, run_command, write_file }
import ./streams {
  begin, close, correction, metres, numbered, pole, reference, shot, station, stream,
}
import ./scenes/samples { advice, break_advice, earlier_upload, header, neighbours, opening }

pub fn with_tool(scene: fn()) { scenarios.run(main, autostart: false, scene) }
pub fn decode(messages: [Text]) -> CommandResult { run_command("-", input: stream(messages)) }

test "a corner comes with its source messages, however the lines end" with scenarios {
  ending = each("\n", "\r\n", "\r")
  with_tool(() => {
    text = stream([
      "41NNNN+UNITS 42....+M 43....+GON",
      station(100, 200),
      reference(100),
      pole(3),
      shot("007"),
    ])
    write_file("day.gsi", text.replace("\n", ending))
    message = "110005+007 21...2+00000000 22...2+10000000 31...0+00010000"
    expect run_command("day.gsi") == CommandResult {
      stdout: "{header}007,110.000,200.000,49.000,placed,,,,,5,1,2,3,4,,{message}\n",
    }
  })
}

test "an unplaced shot has a row with no coordinates, and a warning" with scenarios {
  with_tool(() => {
    run = decode([station(0, 0), reference(0), pole(2), station(5, 5), shot("1")])
    expect streams.columns(run.stdout, "point east north height status") == ["1||||unplaced"]
    expect run.stderr
      == "line 5: point 1 is unplaced: no reference direction was recorded at its station\n"
    expect run.exit_code == 1
  })
}

test "point numbers keep their exact text" with scenarios {
  with_tool(() => {
    points: List<Text> = ["7", "07", "00000007", "7a", "7A", "7.0", "1E5", "0", "a,\"b", "=1+1"]
    run = decode([station(0, 0), reference(0)] + points.map(point => shot(point)))
    expect streams.columns(run.stdout, "point") == points
    expect run.exit_code == 0
  })
}

test "damaged messages are all listed, and no table is written" with scenarios {
  with_tool(() => {
    damaged_move = station(5, 5).replace("84...0+0", "84...0+")
    expect decode([station(0, 0), reference(0), damaged_move, shot("1"), "41NNNN+RFE"])
      == CommandResult {
        exit_code: 2,
        stderr: """
          line 3: word 84 should have 8 digits
          line 5: there's no code RFE
          survey: nothing was written. Mend each line above, or put # before one that no shot needs

          """,
      }
  })
}

test "a line that's refused says why" with scenarios {
  (line, why) = each(
    ("11NNNN+é", "the line has a character that isn't printable ASCII"),
    ("41NNNN+POLE 87", "the word in position 2 is damaged"),
    ("41....+CLOSE", "the first word has no four-digit message number"),
    ("41NNNN+CLOSE 41....+CLOSE", "word 41 comes twice"),
    ("41NNNN+POLE", "word 87 is missing"),
    ("87NNNN+00001500", "a message begins with word 11 or word 41"),
    ("41NNNN+UNITS 42....+M 43....+FT", "FT isn't a unit that can go there"),
    ("41NNNN+CLOSE 42....+A", "word 42 doesn't belong in this message"),
    ("41NNNN+BEGIN 42....-A", "word 42 can't be negative"),
    ("41NNNN+VOID 42....-00000001", "word 42 should be a message number, from 0 to 9999"),
    ("41NNNN+POLE 87....+00001500", "word 87 has no unit, and no UNITS message came before it"),
    ("41NNNN+POLE 87...2+00001500", "word 87 doesn't have a unit of length"),
    ("41NNNN+REF 21...2+00000000 44...0+00000000", "word 44 doesn't have a unit of angle"),
    ("41NNNN+REF 21...2+00000000 44...2+40000001", "word 44 is out of range"),
  )
  with_tool(() => {
    expect decode([station(0, 0), reference(0), shot("1"), line])
      == CommandResult { exit_code: 2, stderr: "line 4: {why}\n{advice}" }
  })
}

test "a byte that isn't text is refused in a message, and passed over in a comment" with scenarios {
  with_tool(() => {
    day = stream([station(0, 0), reference(0), shot("1")])
    write_file("day.gsi", concat([day, "# ", [0xff], "\n410004+VOID", [0xff], "\n"]))
    expect run_command("day.gsi") == CommandResult {
      exit_code: 2,
      stderr: "line 5: the line has a character that isn't printable ASCII\n{advice}",
    }
  })
}

test "a stream that stops partway through a line is refused" with scenarios {
  with_tool(() => {
    whole = stream([station(0, 0), reference(0), shot("1")])
    expect run_command("-", input: "\u{feff}{whole}# the end").exit_code == 0

    cut = run_command("-", input: whole.trim())
    expect cut.exit_code == 2 and cut.stdout == ""
    expect cut.stderr.starts_with("line 3: the line has no ending, so it may have been cut short\n")
  })
}

test "a correction that was cut short after its first end is refused" with scenarios {
  with_tool(() => {
    whole = stream([station(0, 0), reference(0), shot("1"), shot("2")])
    expect run_command("-", input: "{whole}410005+VOID 42....+00000003") == CommandResult {
      exit_code: 2,
      stderr: "line 5: the line has no ending, so it may have been cut short\n{advice}",
    }
  })
}

test "a missing or empty stream is refused" with scenarios {
  with_tool(() => {
    expect decode([]) == CommandResult { exit_code: 2, stderr: "survey: the stream has no shots\n" }
    expect run_command("absent.gsi").exit_code == 2
    expect run_command("").exit_code == 2
  })
}

test "a corrected or void shot names its corrections" with scenarios {
  with_tool(() => {
    run = decode([
      station(0, 0),
      reference(0),
      pole(2),
      shot("1"),
      shot("2"),
      shot("3"),
      correction("FIXPOLE", 5, 6, metres(87, 3)),
      correction("VOID", 6),
    ])
    expect streams.columns(run.stdout, "point height status correction_lines")
      == ["1|50.000|placed|", "2|49.000|placed|7", "3||void|7 8"]
    expect run.exit_code == 0
  })
}

test "both shots with a repeated number are shown, with a warning" with scenarios {
  with_tool(() => {
    run = decode([station(0, 0), reference(0), shot("7", 100), shot("7", 300)])
    expect streams.columns(run.stdout, "point east repeats_line") == ["7|10.000|", "7|-10.000|3"]
    expect run.stderr == "line 4: point 7 repeats the number from line 3, which keeps it\n"
    expect run.exit_code == 1
  })
}

test "a lost move is warned of, though the corner is still placed" with scenarios {
  input = opening + """
    110004+A 21....+00000000 22....+10000000 31....+00010000
    #110005+S2 84....+01060000 85....+02030000
    410006+REF 21....+00000000 44....+00000000
    110007+B 21....+10000000 22....+10000000 31....+00020000

    """
  with_tool(() => {
    run = run_command("-", input: input)
    expect streams.columns(run.stdout, "point east north status station_line reference_line")
      == ["A|1000.000|2010.000|placed|2|3", "B|1020.000|2000.000|placed|2|6"]
    expect run.stderr == "line 6: message 6 follows message 4: {break_advice}"
    expect run.exit_code == 1
  })
}

test "shots that are sent again are warned of, since a VOID reaches only the copies"
    with scenarios {
  input = opening + """
    110004+A 21....+00000000 22....+10000000 31....+00010000
    110005+B 21....+10000000 22....+10000000 31....+00020000
    110004+A 21....+00000000 22....+10000000 31....+00010000
    110005+B 21....+10000000 22....+10000000 31....+00020000
    410006+VOID 42....+00000004 43....+00000005

    """
  with_tool(() => {
    run = run_command("- --upload up.gsi", input: input)
    expect streams.columns(run.stdout, "point status correction_lines")
      == ["A|placed|", "B|placed|", "A|void|8", "B|void|8"]
    expect read_file("up.gsi")
      == "110001+A 81..10+01000000 82..10+02010000\r\n110002+B 81..10+01020000 82..10+02000000\r\n"
    expect run.stderr == "line 6: message 4 follows message 5: {break_advice}"
    expect run.exit_code == 1
  })
}

test "numbers run on by one, or from 9999 to 0 or 1, and any other step is a break" with scenarios {
  before = each(0, 1, 2, 9998, 9999)
  after = each(0, 1, 2, 9998, 9999)
  is_unbroken = (before, after) is (0, 1) | (1, 2) | (9998, 9999) | (9999, 0) | (9999, 1)
  with_tool(() => {
    run = decode(["#", numbered(before, pole(2)), "", "# lunch", numbered(after, shot("A"))])
    warning = "line 5: message {after} follows message {before}: {break_advice}"
    unplaced = "line 5: point A is unplaced: no station came before it\n"
    expect run.stderr == if is_unbroken { unplaced } else { warning + unplaced }
  })
}

test "a refused stream lists no breaks" with scenarios {
  with_tool(() => {
    expect decode([station(0, 0), "# lost", shot("A"), "41NNNN+RFE"])
      == CommandResult { exit_code: 2, stderr: "line 4: there's no code RFE\n{advice}" }
  })
}

const two_jobs = """
  410037+UNITS 42....+M 43....+GON
  110038+S1 84....+01000000 85....+02000000
  410039+REF 21....+00000000 44....+00000000
  110040+A 21....+00000000 22....+10000000 31....+00010000
  110041+B 21....+10000000 22....+10000000 31....+00020000
  410001+UNITS 42....+M 43....+GON
  110002+S2 84....+01060000 85....+02030000
  410003+REF 21....+00000000 44....+00000000
  110004+C 21....+00000000 22....+10000000 31....+00010000
  110005+D 21....+10000000 22....+10000000 31....+00020000

  """

test "a slip in a VOID doesn't strike out yesterday's shots" with scenarios {
  with_tool(() => {
    expect run_command("-", input: "{two_jobs}410006+VOID 42....+00000040 43....+00000005\n")
      == CommandResult {
        exit_code: 2,
        stderr: "line 11: counting back from this message's number, 40 is in an earlier job\n"
          + advice,
      }
  })
}

test "a new job is warned of, and its own shots can be corrected" with scenarios {
  with_tool(() => {
    run = run_command("-", input: "{two_jobs}410006+VOID 42....+00000004 43....+00000005\n")
    expect streams.columns(run.stdout, "point status correction_lines")
      == ["A|placed|", "B|placed|", "C|void|11", "D|void|11"]
    expect run.stderr == "line 6: message 1 follows message 41: {break_advice}"
    expect run.exit_code == 1
  })
}

const up_to_9999 = """
  419995+UNITS 42....+M 43....+GON
  119996+S1 84....+01000000 85....+02000000
  419997+REF 21....+00000000 44....+00000000
  119998+A 21....+00000000 22....+10000000 31....+00010000
  119999+B 21....+10000000 22....+10000000 31....+00020000

  """

test "a step from 9999 to 1 is neither a break nor a new job" with scenarios {
  rest = """

    # lunch
    110001+C 21....+20000000 22....+10000000 31....+00030000
    410002+VOID 42....+00009999 43....+00000001

    """
  with_tool(() => {
    run = run_command("-", input: up_to_9999 + rest)
    expect streams.columns(run.stdout, "point status correction_lines")
      == ["A|placed|", "B|void|9", "C|void|9"]
    expect run.stderr == "" and run.exit_code == 0
  })
}

test "a step from 9999 to 3 is a break in the same job" with scenarios {
  rest = """
    110003+C 21....+20000000 22....+10000000 31....+00030000
    410004+VOID 42....+00009999 43....+00000003

    """
  with_tool(() => {
    run = run_command("-", input: up_to_9999 + rest)
    expect streams.columns(run.stdout, "point status correction_lines")
      == ["A|placed|", "B|void|7", "C|void|7"]
    expect run.stderr == "line 6: message 3 follows message 9999: {break_advice}"
    expect run.exit_code == 1
  })
}

test "settings, waiting shots, an open outline and point numbers outlast a job" with scenarios {
  yesterday: List<Text> = [station(0, 0), pole(2), begin("P"), shot("A"), shot("B", 100)]
  today: List<Text> = [reference(0), shot("C", 200), shot("A"), close()]
  with_tool(() => {
    run = run_command("-", input: stream(yesterday) + stream(today))
    expect streams.columns(run.stdout, "station_line pole_line reference_line outline")
      == List.filled(4, Text("1|2|6|closed"))
    expect streams.columns(run.stdout, "point repeats_line") == ["A|", "B|", "C|", "A|4"]
  })
}

test "an option that's given twice is refused, and nothing is written" with scenarios {
  (name, options) = each(
    ("--only", "--plots --only 12/3 --only 12/4"),
    ("--only", "--only 12/4 --upload up.gsi --only=12/4"),
    ("--upload", "--upload up.gsi --upload other.gsi"),
    ("--upload", "--upload=up.gsi --plots --upload up.gsi"),
  )
  with_tool(() => {
    write_file("up.gsi", earlier_upload)
    expect run_command("- {options}", input: neighbours)
      == CommandResult { exit_code: 2, stderr: "survey: {name} was given more than once\n" }
    expect read_file("up.gsi") == earlier_upload and read_file("other.gsi") is none
  })
}

test "--plots has no value to lose, so it may be given twice" with scenarios {
  with_tool(() => {
    expect run_command("- --plots --plots", input: neighbours)
      == run_command("- --plots", input: neighbours)
  })
}
