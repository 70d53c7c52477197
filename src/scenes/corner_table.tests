// A shot's row in the table: its units, direction and corrections, and its warnings.

import server/scenarios { CommandResult, run_command }
import ../main { decode, with_tool }
import ../streams { correction, metres, pole, reference, shot, station }
import ./samples { advice, opening_with_heights, rows_without_messages }

test "an unplaced shot has a row with no coordinates, and a warning" with scenarios {
  with_tool(() => {
    run = decode([station(0, 0), reference(0), pole(2), station(5, 5), shot("1")])
    expect streams.columns(run.stdout, "point east north height status") == ["1||||unplaced"]
    expect run.stderr
      == "line 5: point 1 is unplaced: no reference direction was recorded at its station\n"
    expect run.exit_code == 1
  })
}

test "point numbers keep their exact text" with scenarios {
  with_tool(() => {
    points: List<Text> = ["7", "07", "00000007", "7a", "7A", "7.0", "1E5", "0", "a,\"b", "=1+1"]
    run = decode([station(0, 0), reference(0)] + points.map(point => shot(point)))
    expect streams.columns(run.stdout, "point") == points
    expect run.exit_code == 0
  })
}

test "a corrected or void shot names its corrections" with scenarios {
  with_tool(() => {
    run = decode([
      station(0, 0),
      reference(0),
      pole(2),
      shot("1"),
      shot("2"),
      shot("3"),
      correction("FIXPOLE", 5, 6, metres(87, 3)),
      correction("VOID", 6),
    ])
    expect streams.columns(run.stdout, "point height status correction_lines")
      == ["1|50.000|placed|", "2|49.000|placed|7", "3||void|7 8"]
    expect run.exit_code == 0
  })
}

test "both shots with a repeated number are shown, with a warning" with scenarios {
  with_tool(() => {
    run = decode([station(0, 0), reference(0), shot("7", 100), shot("7", 300)])
    expect streams.columns(run.stdout, "point east repeats_line") == ["7|10.000|", "7|-10.000|3"]
    expect run.stderr == "line 4: point 7 repeats the number from line 3, which keeps it\n"
    expect run.exit_code == 1
  })
}

test "a word is read in its own unit, or else in that of the latest UNITS" with scenarios {
  input = opening_with_heights + """
    410005+000UNITS 42....+000000FT 43....+DMS
    110006+7 21....+09000000 22....+09000000 31....+00100000
    110007+07 21...5+32000000 22...3+09000000 31...6+00250000
    110008+7A 21....+03652116 22....+09000000 31...0+00050000

    """
  with_tool(() => {
    run = run_command("-", input: input)
    expect rows_without_messages(run) == [
      "7,1030.480,2000.000,49.700,placed,,,,,6,5,2,3,4,",
      "07,1000.000,1975.000,49.700,placed,,,,,7,5,2,3,4,",
      "7A,1030.000,2040.000,49.700,placed,,,,,8,5,2,3,4,",
    ]
    expect run.stderr == "" and run.exit_code == 0
  })
}

test "both faces give one corner, whatever other words the shots carry" with scenarios {
  to_a_mark = "REF 21....+12300000 81....+01030000 82....+02040000"
  input = opening_with_heights.replace("REF 21....+00000000 44....+00000000", to_a_mark) + """
    110005+F1 21....+12300000 22...3+06000000 31....+00100000 71....+STONE 81....+00000001
    110006+F2 21....+32300000 22...3+30000000 31....+00100000 51....+0012+000

    """
  with_tool(() => {
    run = run_command("-", input: input)
    expect rows_without_messages(run) == [
      "F1,1051.962,2069.282,99.700,placed,,,,,5,1,2,3,4,",
      "F2,1051.962,2069.282,99.700,placed,,,,,6,1,2,3,4,",
    ]
    expect streams.columns(run.stdout, "message") == input.lines()[4..].map(line => Text(line))
    expect run.stderr == "" and run.exit_code == 0
  })
}

// No direction is recorded at S2, where B and C are shot.
const three_stations = opening_with_heights + """
  110005+A 21....+00000000 22....+10000000 31....+00030000
  110006+S2 84....+01040000 85....+02000000
  110007+B 21....+00000000 22....+10000000 31....+00010000
  110008+C 21....+10000000 22....+10000000 31....+00010000
  110009+S3 84....+01080000 85....+02000000
  410010+REF 21....+00000000 44....+00000000

  """

test "a FIXREF places just the shots that it covers" with scenarios {
  input = "{three_stations}410011+FIXREF 42....+00000007 21....+00000000 44....+20000000\n"
  with_tool(() => {
    run = run_command("-", input: input)
    expect rows_without_messages(run) == [
      "A,1000.000,2030.000,49.700,placed,,,,,5,1,2,3,4,",
      "B,1040.000,1990.000,,placed,,,,,7,1,6,11,4,11",
      "C,,,,unplaced,,,,,8,1,6,,4,",
    ]
    expect run.stderr
      == "line 8: point C is unplaced: no reference direction was recorded at its station\n"
    expect run.exit_code == 1
  })
}

test "a FIXREF across a move is refused, and there's no table" with scenarios {
  input = three_stations
    + "410011+FIXREF 42....+00000005 43....+00000008 21....+00000000 44....+20000000\n"
  with_tool(() => {
    expect run_command("-", input: input) == CommandResult {
      exit_code: 2,
      stderr: "line 11: one direction can't cover shots from before and after a move\n{advice}",
    }
  })
}
