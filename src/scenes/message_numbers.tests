// Breaks in the message numbers, and the jobs that they begin.

import server/scenarios { CommandResult, read_file, run_command }
import ../main { decode, with_tool }
import ../streams { begin, close, numbered, pole, reference, shot, station, stream }
import ./samples { advice, break_advice, opening, opening_with_heights, rows_without_messages }

test "numbers run on by one, or from 9999 to 0 or 1, and any other step is a break" with scenarios {
  before = each(0, 1, 2, 9998, 9999)
  after = each(0, 1, 2, 9998, 9999)
  is_unbroken = (before, after) is (0, 1) | (1, 2) | (9998, 9999) | (9999, 0) | (9999, 1)
  with_tool(() => {
    run = decode(["#", numbered(before, pole(2)), "", "# lunch", numbered(after, shot("A"))])
    warning = "line 5: message {after} follows message {before}: {break_advice}"
    unplaced = "line 5: point A is unplaced: no station came before it\n"
    expect run.stderr == if is_unbroken { unplaced } else { warning + unplaced }
  })
}

test "a lost move is warned of, though the corner is still placed" with scenarios {
  input = opening + """
    110004+A 21....+00000000 22....+10000000 31....+00010000
    #110005+S2 84....+01060000 85....+02030000
    410006+REF 21....+00000000 44....+00000000
    110007+B 21....+10000000 22....+10000000 31....+00020000

    """
  with_tool(() => {
    run = run_command("-", input: input)
    expect streams.columns(run.stdout, "point east north status station_line reference_line")
      == ["A|1000.000|2010.000|placed|2|3", "B|1020.000|2000.000|placed|2|6"]
    expect run.stderr == "line 6: message 6 follows message 4: {break_advice}"
    expect run.exit_code == 1
  })
}

test "shots that are sent again are warned of, since a VOID reaches only the copies"
    with scenarios {
  input = opening + """
    110004+A 21....+00000000 22....+10000000 31....+00010000
    110005+B 21....+10000000 22....+10000000 31....+00020000
    110004+A 21....+00000000 22....+10000000 31....+00010000
    110005+B 21....+10000000 22....+10000000 31....+00020000
    410006+VOID 42....+00000004 43....+00000005

    """
  with_tool(() => {
    run = run_command("- --upload up.gsi", input: input)
    expect streams.columns(run.stdout, "point status correction_lines")
      == ["A|placed|", "B|placed|", "A|void|8", "B|void|8"]
    expect read_file("up.gsi")
      == "110001+A 81..10+01000000 82..10+02010000\r\n110002+B 81..10+01020000 82..10+02000000\r\n"
    expect run.stderr == "line 6: message 4 follows message 5: {break_advice}"
    expect run.exit_code == 1
  })
}

test "a refused stream lists no breaks" with scenarios {
  with_tool(() => {
    expect decode([station(0, 0), "# lost", shot("A"), "41NNNN+RFE"])
      == CommandResult { exit_code: 2, stderr: "line 4: there's no code RFE\n{advice}" }
  })
}

const two_jobs = """
  410037+UNITS 42....+M 43....+GON
  110038+S1 84....+01000000 85....+02000000
  410039+REF 21....+00000000 44....+00000000
  110040+A 21....+00000000 22....+10000000 31....+00010000
  110041+B 21....+10000000 22....+10000000 31....+00020000
  410001+UNITS 42....+M 43....+GON
  110002+S2 84....+01060000 85....+02030000
  410003+REF 21....+00000000 44....+00000000
  110004+C 21....+00000000 22....+10000000 31....+00010000
  110005+D 21....+10000000 22....+10000000 31....+00020000

  """

test "a slip in a VOID doesn't strike out yesterday's shots" with scenarios {
  with_tool(() => {
    expect run_command("-", input: "{two_jobs}410006+VOID 42....+00000040 43....+00000005\n")
      == CommandResult {
        exit_code: 2,
        stderr: "line 11: counting back from this message's number, 40 is in an earlier job\n"
          + advice,
      }
  })
}

test "a new job is warned of, and its own shots can be corrected" with scenarios {
  with_tool(() => {
    run = run_command("-", input: "{two_jobs}410006+VOID 42....+00000004 43....+00000005\n")
    expect streams.columns(run.stdout, "point status correction_lines")
      == ["A|placed|", "B|placed|", "C|void|11", "D|void|11"]
    expect run.stderr == "line 6: message 1 follows message 41: {break_advice}"
    expect run.exit_code == 1
  })
}

test "settings, waiting shots, an open outline and point numbers outlast a job" with scenarios {
  yesterday: List<Text> = [station(0, 0), pole(2), begin("P"), shot("A"), shot("B", 100)]
  today: List<Text> = [reference(0), shot("C", 200), shot("A"), close()]
  with_tool(() => {
    run = run_command("-", input: stream(yesterday) + stream(today))
    expect streams.columns(run.stdout, "station_line pole_line reference_line outline")
      == List.filled(4, Text("1|2|6|closed"))
    expect streams.columns(run.stdout, "point repeats_line") == ["A|", "B|", "C|", "A|4"]
  })
}

const up_to_9999 = """
  419995+UNITS 42....+M 43....+GON
  119996+S1 84....+01000000 85....+02000000
  419997+REF 21....+00000000 44....+00000000
  119998+A 21....+00000000 22....+10000000 31....+00010000
  119999+B 21....+10000000 22....+10000000 31....+00020000

  """

test "a step from 9999 to 1 is neither a break nor a new job" with scenarios {
  rest = """

    # lunch
    110001+C 21....+20000000 22....+10000000 31....+00030000
    410002+VOID 42....+00009999 43....+00000001

    """
  with_tool(() => {
    run = run_command("-", input: up_to_9999 + rest)
    expect streams.columns(run.stdout, "point status correction_lines")
      == ["A|placed|", "B|void|9", "C|void|9"]
    expect run.stderr == "" and run.exit_code == 0
  })
}

test "a step from 9999 to 3 is a break in the same job" with scenarios {
  rest = """
    110003+C 21....+20000000 22....+10000000 31....+00030000
    410004+VOID 42....+00009999 43....+00000003

    """
  with_tool(() => {
    run = run_command("-", input: up_to_9999 + rest)
    expect streams.columns(run.stdout, "point status correction_lines")
      == ["A|placed|", "B|void|7", "C|void|7"]
    expect run.stderr == "line 6: message 3 follows message 9999: {break_advice}"
    expect run.exit_code == 1
  })
}

test "a break is the first warning on its line" with scenarios {
  input = opening_with_heights + """
    110005+A 21....+00000000 22....+10000000 31....+00030000
    110007+A 21....+00000000 22....+10000000 31....+00000000

    """
  with_tool(() => {
    run = run_command("-", input: input)
    expect rows_without_messages(run)
      == ["A,1000.000,2030.000,49.700,placed,,,,,5,1,2,3,4,", "A,,,,unplaced,,,,5,6,1,2,3,4,"]
    expect run.stderr
      == "line 6: message 7 follows message 5: {break_advice}"
        + "line 6: point A is unplaced: its distance wasn't measured\n"
        + "line 6: point A repeats the number from line 5, which keeps it\n"
    expect run.exit_code == 1
  })
}
