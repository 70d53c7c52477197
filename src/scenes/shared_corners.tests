// Sharing a corner between plots, by a USE.

import server/scenarios { CommandResult, read_file, run_command }
import ../main { decode, with_tool }
import ../streams { begin, close, use }
import ./samples { advice, neighbours, opening, rows_without_messages }

test "a plot shares its neighbour's corners, as they are after a correction" with scenarios {
  input = "{neighbours}410018+FIXPOLE 42....+00000007 43....+00000015 87....+00002000\n"
  with_tool(() => {
    run = run_command("- --upload up.gsi", input: input)
    expect rows_without_messages(run) == [
      "A,1000.000,2030.000,49.700,placed,12/3,1,closed,,6,1,2,3,4,",
      "B,1040.000,2000.000,49.500,placed,12/3,2,closed,,7,1,2,3,18,18",
      "C,1000.000,1970.000,49.500,placed,12/3,3,closed,,8,1,2,3,18,18",
      "D,960.000,2000.000,49.500,placed,12/3,4,closed,,9,1,2,3,18,18",
      "B,1040.000,2000.000,49.500,shared,12/4,1,closed,7,12,,,,,",
      "A,1000.000,2030.000,49.700,shared,12/4,2,closed,6,13,,,,,",
      "E,1040.000,2030.000,49.500,placed,12/4,3,closed,,15,1,14,16,18,18",
    ]
    expect streams.columns(run.stdout, "message")[4] == "410012+USE 11....+B"
    expect run.stderr == "" and run.exit_code == 0
    expect read_file("up.gsi")?.lines().size == 5
  })
}

test "a USE takes the corner that holds its number in the end" with scenarios {
  input = """
    410001+UNITS 42....+M 43....+GON
    410002+BEGIN 42....+P
    410003+USE 11....+7
    410004+USE 11....+80
    410005+USE 11....+X
    110006+S1 84....+01000000 85....+02000000
    410007+REF 21....+00000000 44....+00000000
    110008+9 21....+20000000 22....+10000000 31....+00010000
    410009+CLOSE
    110010+7 21....+00000000 22....+10000000 31....+00099000
    110011+7 21....+00000000 22....+10000000 31....+00010000
    110012+Q 21....+10000000 22....+10000000 31....+00020000
    410013+VOID 42....+00000010
    410014+RENAME 42....+00000012 11....+8
    410015+RENAME 42....+00000004 11....+8
    410016+VOID 42....+00000005

    """
  with_tool(() => {
    run = run_command("-", input: input)
    expect rows_without_messages(run) == [
      "7,1000.000,2010.000,,shared,P,1,closed,11,3,,,,,",
      "8,1020.000,2000.000,,shared,P,2,closed,14,4,,,,,15",
      "X,,,,void,,,,,5,,,,,16",
      "9,1000.000,1990.000,,placed,P,3,closed,,8,1,6,7,,",
      "7,,,,void,,,,,10,1,6,7,,13",
      "7,1000.000,2010.000,,placed,,,,,11,1,6,7,,",
      "8,1020.000,2000.000,,placed,,,,,12,1,6,7,,14",
    ]
    expect run.stderr == "" and run.exit_code == 0
  })
}

test "a USE is warned of if it's unplaced, or outside any outline" with scenarios {
  input = opening + """
    110004+7 21....+00000000 22....+10000000 31....+00010000
    110005+8 21....+10000000 22....+10000000 31....+00000000
    110006+8 21....+10000000 22....+10000000 31....+00020000
    410007+BEGIN 42....+P
    410008+USE 11....+7
    410009+USE 11....+07
    410010+USE 11....+8
    410011+CLOSE
    410012+USE 11....+7

    """
  with_tool(() => {
    run = run_command("-", input: input)
    expect rows_without_messages(run) == [
      "7,1000.000,2010.000,,placed,,,,,4,1,2,3,,",
      "8,,,,unplaced,,,,,5,1,2,3,,",
      "8,1020.000,2000.000,,placed,,,,5,6,1,2,3,,",
      "7,1000.000,2010.000,,shared,P,1,incomplete,4,8,,,,,",
      "07,,,,unplaced,P,2,incomplete,,9,,,,,",
      "8,,,,unplaced,P,3,incomplete,,10,,,,,",
      "7,1000.000,2010.000,,shared,,,,4,12,,,,,",
    ]
    expect run.stderr.lines() == [
      "line 5: point 8 is unplaced: its distance wasn't measured",
      "line 6: point 8 repeats the number from line 5, which keeps it",
      "line 7: plot P has an unplaced corner",
      "line 9: point 07 is unplaced: no corner has that number",
      "line 10: point 8 is unplaced: the corner that has that number is unplaced",
      "line 12: point 7 is used outside any outline",
    ]
    expect run.exit_code == 1
  })
}

test "a FIXPOLE that begins at a USE is refused" with scenarios {
  input = opening + """
    110004+A 21....+00000000 22....+10000000 31....+00010000
    410005+BEGIN 42....+P
    410006+USE 11....+A
    110007+B 21....+10000000 22....+10000000 31....+00020000
    110008+C 21....+20000000 22....+10000000 31....+00010000
    410009+CLOSE
    410010+FIXPOLE 42....+00000006 43....+00000008 87....+00002000

    """
  with_tool(() => {
    expect run_command("-", input: input) == CommandResult {
      exit_code: 2,
      stderr: "line 10: message 6 is a USE, which has no pole height or direction\n{advice}",
    }
  })
}

test "a stream with a USE still needs a shot" with scenarios {
  with_tool(() => {
    expect decode([begin("P"), use("A"), close()])
      == CommandResult { exit_code: 2, stderr: "survey: the stream has no shots\n" }
  })
}
