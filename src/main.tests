import server/scenarios { CommandResult, read_file, run_command, write_file }
import ./streams {
  begin, close, correction, metres, numbered, pole, reference, shot, station, stream, use,
}
import ./scenes/samples {
  advice, break_advice, earlier_upload, first_plot, header, neighbours, opening,
  opening_with_heights, register_header, rows_without_messages,
}

pub fn with_tool(scene: fn()) { scenarios.run(main, autostart: false, scene) }
pub fn decode(messages: [Text]) -> CommandResult { run_command("-", input: stream(messages)) }

test "a corner comes with its source messages, however the lines end" with scenarios {
  ending = each("\n", "\r\n", "\r")
  with_tool(() => {
    text = stream([
      "41NNNN+UNITS 42....+M 43....+GON",
      station(100, 200),
      reference(100),
      pole(3),
      shot("007"),
    ])
    write_file("day.gsi", text.replace("\n", ending))
    message = "110005+007 21...2+00000000 22...2+10000000 31...0+00010000"
    expect run_command("day.gsi") == CommandResult {
      stdout: "{header}007,110.000,200.000,49.000,placed,,,,,5,1,2,3,4,,{message}\n",
    }
  })
}

test "an unplaced shot has a row with no coordinates, and a warning" with scenarios {
  with_tool(() => {
    run = decode([station(0, 0), reference(0), pole(2), station(5, 5), shot("1")])
    expect streams.columns(run.stdout, "point east north height status") == ["1||||unplaced"]
    expect run.stderr
      == "line 5: point 1 is unplaced: no reference direction was recorded at its station\n"
    expect run.exit_code == 1
  })
}

test "point numbers keep their exact text" with scenarios {
  with_tool(() => {
    points: List<Text> = ["7", "07", "00000007", "7a", "7A", "7.0", "1E5", "0", "a,\"b", "=1+1"]
    run = decode([station(0, 0), reference(0)] + points.map(point => shot(point)))
    expect streams.columns(run.stdout, "point") == points
    expect run.exit_code == 0
  })
}

test "damaged messages are all listed, and no table is written" with scenarios {
  with_tool(() => {
    damaged_move = station(5, 5).replace("84...0+0", "84...0+")
    expect decode([station(0, 0), reference(0), damaged_move, shot("1"), "41NNNN+RFE"])
      == CommandResult {
        exit_code: 2,
        stderr: """
          line 3: word 84 should have 8 digits
          line 5: there's no code RFE
          survey: nothing was written. Mend each line above, or put # before one that no shot needs

          """,
      }
  })
}

test "a line that's refused says why" with scenarios {
  (line, why) = each(
    ("11NNNN+é", "the line has a character that isn't printable ASCII"),
    ("41NNNN+POLE 87", "the word in position 2 is damaged"),
    ("41....+CLOSE", "the first word has no four-digit message number"),
    ("41NNNN+CLOSE 41....+CLOSE", "word 41 comes twice"),
    ("41NNNN+POLE", "word 87 is missing"),
    ("87NNNN+00001500", "a message begins with word 11 or word 41"),
    ("41NNNN+UNITS 42....+M 43....+FT", "FT isn't a unit that can go there"),
    ("41NNNN+CLOSE 42....+A", "word 42 doesn't belong in this message"),
    ("41NNNN+BEGIN 42....-A", "word 42 can't be negative"),
    ("41NNNN+VOID 42....-00000001", "word 42 should be a message number, from 0 to 9999"),
    ("41NNNN+POLE 87....+00001500", "word 87 has no unit, and no UNITS message came before it"),
    ("41NNNN+POLE 87...2+00001500", "word 87 doesn't have a unit of length"),
    ("41NNNN+REF 21...2+00000000 44...0+00000000", "word 44 doesn't have a unit of angle"),
    ("41NNNN+REF 21...2+00000000 44...2+40000001", "word 44 is out of range"),
  )
  with_tool(() => {
    expect decode([station(0, 0), reference(0), shot("1"), line])
      == CommandResult { exit_code: 2, stderr: "line 4: {why}\n{advice}" }
  })
}

test "a byte that isn't text is refused in a message, and passed over in a comment" with scenarios {
  with_tool(() => {
    day = stream([station(0, 0), reference(0), shot("1")])
    write_file("day.gsi", concat([day, "# ", [0xff], "\n410004+VOID", [0xff], "\n"]))
    expect run_command("day.gsi") == CommandResult {
      exit_code: 2,
      stderr: "line 5: the line has a character that isn't printable ASCII\n{advice}",
    }
  })
}

test "a stream that stops partway through a line is refused" with scenarios {
  with_tool(() => {
    whole = stream([station(0, 0), reference(0), shot("1")])
    expect run_command("-", input: "\u{feff}{whole}# the end").exit_code == 0

    cut = run_command("-", input: whole.trim())
    expect cut.exit_code == 2 and cut.stdout == ""
    expect cut.stderr.starts_with("line 3: the line has no ending, so it may have been cut short\n")
  })
}

test "a correction that was cut short after its first end is refused" with scenarios {
  with_tool(() => {
    whole = stream([station(0, 0), reference(0), shot("1"), shot("2")])
    expect run_command("-", input: "{whole}410005+VOID 42....+00000003") == CommandResult {
      exit_code: 2,
      stderr: "line 5: the line has no ending, so it may have been cut short\n{advice}",
    }
  })
}

test "a missing or empty stream is refused" with scenarios {
  with_tool(() => {
    expect decode([]) == CommandResult { exit_code: 2, stderr: "survey: the stream has no shots\n" }
    expect run_command("absent.gsi").exit_code == 2
    expect run_command("").exit_code == 2
  })
}

test "a corrected or void shot names its corrections" with scenarios {
  with_tool(() => {
    run = decode([
      station(0, 0),
      reference(0),
      pole(2),
      shot("1"),
      shot("2"),
      shot("3"),
      correction("FIXPOLE", 5, 6, metres(87, 3)),
      correction("VOID", 6),
    ])
    expect streams.columns(run.stdout, "point height status correction_lines")
      == ["1|50.000|placed|", "2|49.000|placed|7", "3||void|7 8"]
    expect run.exit_code == 0
  })
}

test "both shots with a repeated number are shown, with a warning" with scenarios {
  with_tool(() => {
    run = decode([station(0, 0), reference(0), shot("7", 100), shot("7", 300)])
    expect streams.columns(run.stdout, "point east repeats_line") == ["7|10.000|", "7|-10.000|3"]
    expect run.stderr == "line 4: point 7 repeats the number from line 3, which keeps it\n"
    expect run.exit_code == 1
  })
}

test "the table shows each corner's plot, and warnings come in the stream's order" with scenarios {
  with_tool(() => {
    run = decode([
      station(0, 0),
      reference(0),
      begin("012/3"),
      shot("1"),
      shot("2", 100),
      shot("3", 200),
      close(),
      begin("13"),
      shot("4", distance: 0),
    ])
    expect streams.columns(run.stdout, "plot corner outline")
      == ["012/3|1|closed", "012/3|2|closed", "012/3|3|closed", "13|1|open"]
    expect run.stderr.lines() == [
      "line 8: plot 13 is never closed",
      "line 9: point 4 is unplaced: its distance wasn't measured",
    ]
    expect run.exit_code == 1
  })
}

test "a lost move is warned of, though the corner is still placed" with scenarios {
  input = opening + """
    110004+A 21....+00000000 22....+10000000 31....+00010000
    #110005+S2 84....+01060000 85....+02030000
    410006+REF 21....+00000000 44....+00000000
    110007+B 21....+10000000 22....+10000000 31....+00020000

    """
  with_tool(() => {
    run = run_command("-", input: input)
    expect streams.columns(run.stdout, "point east north status station_line reference_line")
      == ["A|1000.000|2010.000|placed|2|3", "B|1020.000|2000.000|placed|2|6"]
    expect run.stderr == "line 6: message 6 follows message 4: {break_advice}"
    expect run.exit_code == 1
  })
}

test "shots that are sent again are warned of, since a VOID reaches only the copies"
    with scenarios {
  input = opening + """
    110004+A 21....+00000000 22....+10000000 31....+00010000
    110005+B 21....+10000000 22....+10000000 31....+00020000
    110004+A 21....+00000000 22....+10000000 31....+00010000
    110005+B 21....+10000000 22....+10000000 31....+00020000
    410006+VOID 42....+00000004 43....+00000005

    """
  with_tool(() => {
    run = run_command("- --upload up.gsi", input: input)
    expect streams.columns(run.stdout, "point status correction_lines")
      == ["A|placed|", "B|placed|", "A|void|8", "B|void|8"]
    expect read_file("up.gsi")
      == "110001+A 81..10+01000000 82..10+02010000\r\n110002+B 81..10+01020000 82..10+02000000\r\n"
    expect run.stderr == "line 6: message 4 follows message 5: {break_advice}"
    expect run.exit_code == 1
  })
}

test "numbers run on by one, or from 9999 to 0 or 1, and any other step is a break" with scenarios {
  before = each(0, 1, 2, 9998, 9999)
  after = each(0, 1, 2, 9998, 9999)
  is_unbroken = (before, after) is (0, 1) | (1, 2) | (9998, 9999) | (9999, 0) | (9999, 1)
  with_tool(() => {
    run = decode(["#", numbered(before, pole(2)), "", "# lunch", numbered(after, shot("A"))])
    warning = "line 5: message {after} follows message {before}: {break_advice}"
    unplaced = "line 5: point A is unplaced: no station came before it\n"
    expect run.stderr == if is_unbroken { unplaced } else { warning + unplaced }
  })
}

test "a refused stream lists no breaks" with scenarios {
  with_tool(() => {
    expect decode([station(0, 0), "# lost", shot("A"), "41NNNN+RFE"])
      == CommandResult { exit_code: 2, stderr: "line 4: there's no code RFE\n{advice}" }
  })
}

const two_jobs = """
  410037+UNITS 42....+M 43....+GON
  110038+S1 84....+01000000 85....+02000000
  410039+REF 21....+00000000 44....+00000000
  110040+A 21....+00000000 22....+10000000 31....+00010000
  110041+B 21....+10000000 22....+10000000 31....+00020000
  410001+UNITS 42....+M 43....+GON
  110002+S2 84....+01060000 85....+02030000
  410003+REF 21....+00000000 44....+00000000
  110004+C 21....+00000000 22....+10000000 31....+00010000
  110005+D 21....+10000000 22....+10000000 31....+00020000

  """

test "a slip in a VOID doesn't strike out yesterday's shots" with scenarios {
  with_tool(() => {
    expect run_command("-", input: "{two_jobs}410006+VOID 42....+00000040 43....+00000005\n")
      == CommandResult {
        exit_code: 2,
        stderr: "line 11: counting back from this message's number, 40 is in an earlier job\n"
          + advice,
      }
  })
}

test "a new job is warned of, and its own shots can be corrected" with scenarios {
  with_tool(() => {
    run = run_command("-", input: "{two_jobs}410006+VOID 42....+00000004 43....+00000005\n")
    expect streams.columns(run.stdout, "point status correction_lines")
      == ["A|placed|", "B|placed|", "C|void|11", "D|void|11"]
    expect run.stderr == "line 6: message 1 follows message 41: {break_advice}"
    expect run.exit_code == 1
  })
}

const up_to_9999 = """
  419995+UNITS 42....+M 43....+GON
  119996+S1 84....+01000000 85....+02000000
  419997+REF 21....+00000000 44....+00000000
  119998+A 21....+00000000 22....+10000000 31....+00010000
  119999+B 21....+10000000 22....+10000000 31....+00020000

  """

test "a step from 9999 to 1 is neither a break nor a new job" with scenarios {
  rest = """

    # lunch
    110001+C 21....+20000000 22....+10000000 31....+00030000
    410002+VOID 42....+00009999 43....+00000001

    """
  with_tool(() => {
    run = run_command("-", input: up_to_9999 + rest)
    expect streams.columns(run.stdout, "point status correction_lines")
      == ["A|placed|", "B|void|9", "C|void|9"]
    expect run.stderr == "" and run.exit_code == 0
  })
}

test "a step from 9999 to 3 is a break in the same job" with scenarios {
  rest = """
    110003+C 21....+20000000 22....+10000000 31....+00030000
    410004+VOID 42....+00009999 43....+00000003

    """
  with_tool(() => {
    run = run_command("-", input: up_to_9999 + rest)
    expect streams.columns(run.stdout, "point status correction_lines")
      == ["A|placed|", "B|void|7", "C|void|7"]
    expect run.stderr == "line 6: message 3 follows message 9999: {break_advice}"
    expect run.exit_code == 1
  })
}

test "settings, waiting shots, an open outline and point numbers outlast a job" with scenarios {
  yesterday: List<Text> = [station(0, 0), pole(2), begin("P"), shot("A"), shot("B", 100)]
  today: List<Text> = [reference(0), shot("C", 200), shot("A"), close()]
  with_tool(() => {
    run = run_command("-", input: stream(yesterday) + stream(today))
    expect streams.columns(run.stdout, "station_line pole_line reference_line outline")
      == List.filled(4, Text("1|2|6|closed"))
    expect streams.columns(run.stdout, "point repeats_line") == ["A|", "B|", "C|", "A|4"]
  })
}

test "A, B, A is an incomplete plot, whose rows keep their places" with scenarios {
  input = opening + """
    410004+BEGIN 42....+12/3
    110005+A 21....+00000000 22....+10000000 31....+00010000
    110006+B 21....+10000000 22....+10000000 31....+00020000
    110007+A 21....+00000000 22....+10000000 31....+00010000
    410008+CLOSE

    """
  with_tool(() => {
    run = run_command("-", input: input)
    expect streams.columns(run.stdout, "point plot corner outline repeats_line")
      == ["A|12/3|1|incomplete|", "B|12/3|2|incomplete|", "A|12/3|3|incomplete|5"]
    expect run.stderr.lines() == [
      "line 4: plot 12/3 has fewer than 3 corners",
      "line 7: point A repeats the number from line 5, which keeps it",
    ]
    expect run.exit_code == 1
  })
}

test "a RENAME after the CLOSE can give a plot its third number" with scenarios {
  input = opening + """
    410004+BEGIN 42....+12/3
    110005+A 21....+00000000 22....+10000000 31....+00010000
    110006+B 21....+10000000 22....+10000000 31....+00020000
    110007+A 21....+20000000 22....+10000000 31....+00030000
    410008+CLOSE
    410009+RENAME 42....+00000007 11....+C

    """
  with_tool(() => {
    run = run_command("-", input: input)
    expect streams.columns(run.stdout, "point corner outline correction_lines")
      == ["A|1|closed|", "B|2|closed|", "C|3|closed|9"]
    expect run.stderr == "" and run.exit_code == 0
  })
}

test "a plot shares its neighbour's corners, as they are after a correction" with scenarios {
  input = "{neighbours}410018+FIXPOLE 42....+00000007 43....+00000015 87....+00002000\n"
  with_tool(() => {
    run = run_command("- --upload up.gsi", input: input)
    expect rows_without_messages(run) == [
      "A,1000.000,2030.000,49.700,placed,12/3,1,closed,,6,1,2,3,4,",
      "B,1040.000,2000.000,49.500,placed,12/3,2,closed,,7,1,2,3,18,18",
      "C,1000.000,1970.000,49.500,placed,12/3,3,closed,,8,1,2,3,18,18",
      "D,960.000,2000.000,49.500,placed,12/3,4,closed,,9,1,2,3,18,18",
      "B,1040.000,2000.000,49.500,shared,12/4,1,closed,7,12,,,,,",
      "A,1000.000,2030.000,49.700,shared,12/4,2,closed,6,13,,,,,",
      "E,1040.000,2030.000,49.500,placed,12/4,3,closed,,15,1,14,16,18,18",
    ]
    expect streams.columns(run.stdout, "message")[4] == "410012+USE 11....+B"
    expect run.stderr == "" and run.exit_code == 0
    expect read_file("up.gsi")?.lines().size == 5
  })
}

test "a USE takes the corner that holds its number in the end" with scenarios {
  input = """
    410001+UNITS 42....+M 43....+GON
    410002+BEGIN 42....+P
    410003+USE 11....+7
    410004+USE 11....+80
    410005+USE 11....+X
    110006+S1 84....+01000000 85....+02000000
    410007+REF 21....+00000000 44....+00000000
    110008+9 21....+20000000 22....+10000000 31....+00010000
    410009+CLOSE
    110010+7 21....+00000000 22....+10000000 31....+00099000
    110011+7 21....+00000000 22....+10000000 31....+00010000
    110012+Q 21....+10000000 22....+10000000 31....+00020000
    410013+VOID 42....+00000010
    410014+RENAME 42....+00000012 11....+8
    410015+RENAME 42....+00000004 11....+8
    410016+VOID 42....+00000005

    """
  with_tool(() => {
    run = run_command("-", input: input)
    expect rows_without_messages(run) == [
      "7,1000.000,2010.000,,shared,P,1,closed,11,3,,,,,",
      "8,1020.000,2000.000,,shared,P,2,closed,14,4,,,,,15",
      "X,,,,void,,,,,5,,,,,16",
      "9,1000.000,1990.000,,placed,P,3,closed,,8,1,6,7,,",
      "7,,,,void,,,,,10,1,6,7,,13",
      "7,1000.000,2010.000,,placed,,,,,11,1,6,7,,",
      "8,1020.000,2000.000,,placed,,,,,12,1,6,7,,14",
    ]
    expect run.stderr == "" and run.exit_code == 0
  })
}

test "a FIXPOLE that begins at a USE is refused" with scenarios {
  input = opening + """
    110004+A 21....+00000000 22....+10000000 31....+00010000
    410005+BEGIN 42....+P
    410006+USE 11....+A
    110007+B 21....+10000000 22....+10000000 31....+00020000
    110008+C 21....+20000000 22....+10000000 31....+00010000
    410009+CLOSE
    410010+FIXPOLE 42....+00000006 43....+00000008 87....+00002000

    """
  with_tool(() => {
    expect run_command("-", input: input) == CommandResult {
      exit_code: 2,
      stderr: "line 10: message 6 is a USE, which has no pole height or direction\n{advice}",
    }
  })
}

test "a stream with a USE still needs a shot" with scenarios {
  with_tool(() => {
    expect decode([begin("P"), use("A"), close()])
      == CommandResult { exit_code: 2, stderr: "survey: the stream has no shots\n" }
  })
}

test "a USE is warned of if it's unplaced, or outside any outline" with scenarios {
  input = opening + """
    110004+7 21....+00000000 22....+10000000 31....+00010000
    110005+8 21....+10000000 22....+10000000 31....+00000000
    110006+8 21....+10000000 22....+10000000 31....+00020000
    410007+BEGIN 42....+P
    410008+USE 11....+7
    410009+USE 11....+07
    410010+USE 11....+8
    410011+CLOSE
    410012+USE 11....+7

    """
  with_tool(() => {
    run = run_command("-", input: input)
    expect rows_without_messages(run) == [
      "7,1000.000,2010.000,,placed,,,,,4,1,2,3,,",
      "8,,,,unplaced,,,,,5,1,2,3,,",
      "8,1020.000,2000.000,,placed,,,,5,6,1,2,3,,",
      "7,1000.000,2010.000,,shared,P,1,incomplete,4,8,,,,,",
      "07,,,,unplaced,P,2,incomplete,,9,,,,,",
      "8,,,,unplaced,P,3,incomplete,,10,,,,,",
      "7,1000.000,2010.000,,shared,,,,4,12,,,,,",
    ]
    expect run.stderr.lines() == [
      "line 5: point 8 is unplaced: its distance wasn't measured",
      "line 6: point 8 repeats the number from line 5, which keeps it",
      "line 7: plot P has an unplaced corner",
      "line 9: point 07 is unplaced: no corner has that number",
      "line 10: point 8 is unplaced: the corner that has that number is unplaced",
      "line 12: point 7 is used outside any outline",
    ]
    expect run.exit_code == 1
  })
}

test "a corner that's struck out and shot again after the CLOSE is warned of" with scenarios {
  options = each("", "--only 12/3")
  input = "{first_plot}410011+VOID 42....+00000008\n"
    + "110012+C 21....+20000000 22....+10000000 31....+00030000\n"
  with_tool(() => {
    expect run_command("- --plots {options}", input: input) == CommandResult {
      exit_code: 1,
      stdout: "{register_header}12/3,closed,1200.00,180.000,A B D,50.000 80.000 50.000,5\n",
      stderr: "line 8: point C is left out of plot 12/3: this shot is void, "
        + "but another has its number\n",
    }
  })
}

test "README.md's two ways to mend a corner that's left out both clear the warning" with scenarios {
  again = "110012+C 21....+20000000 22....+10000000 31....+00030000\n"
  with_use = first_plot.replace(first_plot.lines()[7], "410008+USE 11....+C")
  (input, points) = each(
    ("{with_use}410011+RENAME 42....+00000008 11....+C\n{again}", "A B C D"),
    (
      "{first_plot}410011+VOID 42....+00000008\n{again}410013+RENAME 42....+00000008 11....+X\n",
      "A B D",
    ),
  )
  with_tool(() => {
    run = run_command("- --plots", input: input)
    expect streams.columns(run.stdout, "points") == [points]
    expect run.stderr == "" and run.exit_code == 0
  })
}

test "settling a repeat by a VOID is warned of, and settling it by a USE isn't" with scenarios {
  again = "110019+E 21....+00000000 22....+10000000 31....+00030000"
  input = neighbours + """
    410018+BEGIN 42....+12/5
    {again}
    110020+F 21....+10000000 22....+10000000 31....+00040000
    110021+G 21....+20000000 22....+10000000 31....+00030000
    410022+USE 11....+B
    410023+CLOSE

    """
  with_tool(() => {
    voided = run_command("- --plots", input: "{input}410024+VOID 42....+00000019\n")
    expect streams.columns(voided.stdout, "area")[2] == "600.00" and voided.exit_code == 1
    expect voided.stderr
      == "line 19: point E is left out of plot 12/5: this shot is void, but another has its number\n"

    used = run_command("- --plots", input: input.replace(again, "410019+USE 11....+E"))
    expect streams.columns(used.stdout, "area")[2] == "1200.00"
    expect used.stderr == "" and used.exit_code == 0
  })
}

// B is shot again in its outline, X is only a USE, and no corner holds CHK or BAD.
test "a VOID that takes no held number's shot from a plot isn't warned of" with scenarios {
  input = opening_with_heights + """
    110005+X 21....+05000000 22....+10000000 31....+00010000
    410006+BEGIN 42....+12/3
    110007+A 21....+00000000 22....+10000000 31....+00030000
    110008+B 21....+10000000 22....+10000000 31....+00044000
    110009+B 21....+10000000 22....+10000000 31....+00040000
    410010+USE 11....+X
    110011+C 21....+20000000 22....+10000000 31....+00030000
    110012+X 21....+25000000 22....+10000000 31....+00070000
    110013+D 21....+30000000 22....+10000000 31....+00040000
    110014+CHK 21....+35000000 22....+10000000 31....+00200000
    410015+CLOSE
    410016+VOID 42....+00000008
    410017+VOID 42....+00000010
    410018+VOID 42....+00000014
    410019+VOID 42....+00000012
    410020+RENAME 42....+00000012 11....+BAD

    """
  with_tool(() => {
    write_file("upload.gsi", earlier_upload)
    expect run_command("- --plots --upload upload.gsi", input: input) == CommandResult {
      stdout: "{register_header}12/3,closed,2400.00,200.000,A B C D,50.000 50.000 50.000 50.000,6\n",
    }

    expect read_file("upload.gsi")?.lines().map(line => line.cut(' ').0)
      == ["110001+X", "110002+A", "110003+B", "110004+C", "110005+D"]
  })
}

test "an option that's given twice is refused, and nothing is written" with scenarios {
  (name, options) = each(
    ("--only", "--plots --only 12/3 --only 12/4"),
    ("--only", "--only 12/4 --upload up.gsi --only=12/4"),
    ("--upload", "--upload up.gsi --upload other.gsi"),
    ("--upload", "--upload=up.gsi --plots --upload up.gsi"),
  )
  with_tool(() => {
    write_file("up.gsi", earlier_upload)
    expect run_command("- {options}", input: neighbours)
      == CommandResult { exit_code: 2, stderr: "survey: {name} was given more than once\n" }
    expect read_file("up.gsi") == earlier_upload and read_file("other.gsi") is none
  })
}

test "--plots has no value to lose, so it may be given twice" with scenarios {
  with_tool(() => {
    expect run_command("- --plots --plots", input: neighbours)
      == run_command("- --plots", input: neighbours)
  })
}
