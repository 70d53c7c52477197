// What --only shows: first the rows, then the warnings, and last the refusals.

import server/scenarios { CommandResult, read_file, run_command, write_file }
import ../main { with_tool }
import ../streams { begin, close, correction, reference, shot, station, stream, use }
import ./samples {
  advice, break_advice, header, neighbours, opening_with_heights, register_header, table_of,
}

const beside_an_incomplete_plot = opening_with_heights + """
  410005+BEGIN 42....+12/3
  110006+A 21....+00000000 22....+10000000 31....+00030000
  110007+B 21....+10000000 22....+10000000 31....+00040000
  110008+C 21....+20000000 22....+10000000 31....+00000000
  410009+CLOSE
  410010+BEGIN 42....+12/4
  410011+USE 11....+B
  410012+USE 11....+A
  110013+E 21....+00000000 22....+10000000 31....+00060000
  410014+CLOSE

  """

test "the register shows one plot" with scenarios {
  with_tool(() => {
    expect run_command("- --plots --only 12/4", input: beside_an_incomplete_plot) == CommandResult {
      stdout: "{register_header}12/4,closed,600.00,152.111,B A E,50.000 30.000 72.111,10\n",
    }
  })
}

test "the chosen plot keeps its void rows, and corrections from outside it" with scenarios {
  input = opening_with_heights + """
    110005+A 21....+00000000 22....+10000000 31....+00030000
    410006+BEGIN 42....+7
    410007+USE 11....+A
    110008+X 21....+00000000 22....+10000000 31....+00009000
    110009+B 21....+10000000 22....+10000000 31....+00040000
    110010+C 21....+20000000 22....+10000000 31....+00030000
    410011+CLOSE
    410012+BEGIN 42....+07
    110013+D 21....+30000000 22....+10000000 31....+00040000
    410014+CLOSE
    410015+VOID 42....+00000008
    410016+FIXPOLE 42....+00000005 87....+00002500

    """
  with_tool(() => {
    expect run_command("- --only 7", input: input) == CommandResult {
      stdout: table_of([
        "A,1000.000,2030.000,49.000,shared,7,1,closed,5,7,,,,,,410007+USE 11....+A",
        "X,,,,void,,,,,8,1,2,3,4,15,110008+X 21....+00000000 22....+10000000 31....+00009000",
        "B,1040.000,2000.000,49.700,placed,7,2,closed,,9,1,2,3,4,,"
          + "110009+B 21....+10000000 22....+10000000 31....+00040000",
        "C,1000.000,1970.000,49.700,placed,7,3,closed,,10,1,2,3,4,,"
          + "110010+C 21....+20000000 22....+10000000 31....+00030000",
      ]),
    }
  })
}

test "every outline with the chosen name is shown, even an open one" with scenarios {
  input = opening_with_heights + """
    410005+BEGIN 42....+P
    110006+A 21....+00000000 22....+10000000 31....+00030000
    110007+B 21....+10000000 22....+10000000 31....+00040000
    410008+BEGIN 42....+Q
    110009+D 21....+30000000 22....+10000000 31....+00040000
    410010+CLOSE
    410011+BEGIN 42....+P
    410012+USE 11....+A
    410013+USE 11....+B
    110014+C 21....+20000000 22....+10000000 31....+00030000

    """
  with_tool(() => {
    expect run_command("- --only P", input: input) == CommandResult {
      exit_code: 1,
      stdout: table_of([
        "A,1000.000,2030.000,49.700,placed,P,1,open,,6,1,2,3,4,,"
          + "110006+A 21....+00000000 22....+10000000 31....+00030000",
        "B,1040.000,2000.000,49.700,placed,P,2,open,,7,1,2,3,4,,"
          + "110007+B 21....+10000000 22....+10000000 31....+00040000",
        "A,1000.000,2030.000,49.700,shared,P,1,open,6,12,,,,,,410012+USE 11....+A",
        "B,1040.000,2000.000,49.700,shared,P,2,open,7,13,,,,,,410013+USE 11....+B",
        "C,1000.000,1970.000,49.700,placed,P,3,open,,14,1,2,3,4,,"
          + "110014+C 21....+20000000 22....+10000000 31....+00030000",
      ]),
      stderr: """
        line 5: plot P is never closed
        line 11: plot P repeats the name from line 5
        line 11: plot P is never closed

        """,
    }
  })
}

test "a chosen plot with no corners isn't refused" with scenarios {
  input = "{beside_an_incomplete_plot}410015+BEGIN 42....+12/5\n410016+CLOSE\n"
  with_tool(() => {
    expect run_command("- --only 12/5", input: input) == CommandResult {
      exit_code: 1,
      stdout: header,
      stderr: "line 15: plot 12/5 has fewer than 3 corners\n",
    }
  })
}

test "the chosen plot keeps its own warnings" with scenarios {
  with_tool(() => {
    expect run_command("- --only 12/3", input: beside_an_incomplete_plot) == CommandResult {
      exit_code: 1,
      stdout: table_of([
        "A,1000.000,2030.000,49.700,placed,12/3,1,incomplete,,6,1,2,3,4,,"
          + "110006+A 21....+00000000 22....+10000000 31....+00030000",
        "B,1040.000,2000.000,49.700,placed,12/3,2,incomplete,,7,1,2,3,4,,"
          + "110007+B 21....+10000000 22....+10000000 31....+00040000",
        "C,,,,unplaced,12/3,3,incomplete,,8,1,2,3,4,,"
          + "110008+C 21....+20000000 22....+10000000 31....+00000000",
      ]),
      stderr: "line 5: plot 12/3 has an unplaced corner\n"
        + "line 8: point C is unplaced: its distance wasn't measured\n",
    }
  })
}

test "one plot is shown with only the trouble that bears on it" with scenarios {
  input = beside_an_incomplete_plot
    + "110015+A 21....+30000000 22....+10000000 31....+00005000\n410016+CLOSE\n"
  with_tool(() => {
    expect run_command("- --only 12/4", input: input) == CommandResult {
      exit_code: 1,
      stderr: "line 15: point A repeats the number from line 6, which keeps it\n"
        + "line 16: there's no open plot to close\n",
      stdout: table_of([
        "B,1040.000,2000.000,49.700,shared,12/4,1,closed,7,11,,,,,,410011+USE 11....+B",
        "A,1000.000,2030.000,49.700,shared,12/4,2,closed,6,12,,,,,,410012+USE 11....+A",
        "E,1000.000,2060.000,49.700,placed,12/4,3,closed,,13,1,2,3,4,,"
          + "110013+E 21....+00000000 22....+10000000 31....+00060000",
      ]),
    }
  })
}

test "a lost line outside the chosen plot is still warned of" with scenarios {
  options = each("", "--plots")
  lost_pole = beside_an_incomplete_plot.replace("410004+POLE", "#410004+POLE")
  input = "{lost_pole}#410015+VOID 42....+00000013\n410016+CLOSE\n"
  with_tool(() => {
    run = run_command("- --only 12/4 {options}", input: input)
    expect run.stderr
      == "line 5: message 5 follows message 3: {break_advice}"
        + "line 16: message 16 follows message 14: {break_advice}"
        + "line 16: there's no open plot to close\n"
    expect run.exit_code == 1
  })
}

test "a stray shot that took one of the chosen plot's numbers is warned of" with scenarios {
  input = opening_with_heights + """
    110005+A 21....+35000000 22....+10000000 31....+00090000
    410006+BEGIN 42....+12/3
    110007+A 21....+00000000 22....+10000000 31....+00030000
    110008+B 21....+10000000 22....+10000000 31....+00040000
    110009+C 21....+20000000 22....+10000000 31....+00030000
    110010+D 21....+30000000 22....+10000000 31....+00040000
    410011+CLOSE
    410012+BEGIN 42....+12/4
    410013+USE 11....+B
    410014+USE 11....+A
    110015+S2 84....+01040000 85....+02000000 86....+00050000 88....+00001500
    110016+E 21....+00000000 22....+10000000 31....+00030000
    410017+REF 21....+00000000 44....+00000000
    410018+CLOSE

    """
  with_tool(() => {
    expect run_command("- --plots --only 12/4", input: input) == CommandResult {
      exit_code: 1,
      stdout: "{register_header}12/4,closed,1554.60,260.582,B A E,121.619 108.963 30.000,12\n",
      stderr: "line 7: point A repeats the number from line 5, which keeps it\n",
    }
  })
}

test "--only shows just the repeat of a shot from elsewhere, and none for a void row"
    with scenarios {
  with_tool(() => {
    input = stream([
      station(0, 0),
      reference(0),
      begin("P"),
      shot("A"),
      shot("B", 100),
      shot("C", 200),
      use("X"),
      close(),
      correction("VOID", 7),
      shot("A", distance: 0),
      shot("X"),
      shot("X"),
    ])
    expect run_command("- --only P", input: input).stderr
      == "line 10: point A repeats the number from line 4, which keeps it\n"
  })
}

test "a stray CLOSE is warned of with the plot that may have been closed too soon" with scenarios {
  input = "{neighbours}110018+F 21....+10000000 22....+10000000 31....+00030000\n410019+CLOSE\n"
  with_tool(() => {
    expect run_command("- --plots --only 12/4", input: input) == CommandResult {
      exit_code: 1,
      stdout: "{register_header}12/4,closed,600.00,120.000,B A E,50.000 40.000 30.000,11\n",
      stderr: "line 19: there's no open plot to close\n",
    }

    expect run_command("- --only 12/3", input: input).exit_code == 0
  })
}

test "if no plot has the name, nothing is written" with scenarios {
  options = each("", "--plots", "--upload up.gsi", "--upload day.gsi")
  with_tool(() => {
    write_file("day.gsi", neighbours)
    expect run_command("- --only 12 {options}", input: beside_an_incomplete_plot)
      == CommandResult { exit_code: 2, stderr: "survey: the stream has no plot named 12\n" }
    expect read_file("up.gsi") is none and read_file("day.gsi") == neighbours
  })
}

test "a stream is refused in the same words, whatever plot is asked for" with scenarios {
  input = "{beside_an_incomplete_plot}410015+VOID 42....+00000004\n"
  options = each("", "--only 12/4", "--only 12")
  with_tool(() => {
    expect run_command("- {options}", input: input) == CommandResult {
      exit_code: 2,
      stderr: "line 15: counting back from this message's number, 4 isn't a shot\n{advice}",
    }
  })
}
