// A shot's row in the table, and its warnings.

import server/scenarios
import ../main { decode, with_tool }
import ../streams { correction, metres, pole, reference, shot, station }

test "an unplaced shot has a row with no coordinates, and a warning" with scenarios {
  with_tool(() => {
    run = decode([station(0, 0), reference(0), pole(2), station(5, 5), shot("1")])
    expect streams.columns(run.stdout, "point east north height status") == ["1||||unplaced"]
    expect run.stderr
      == "line 5: point 1 is unplaced: no reference direction was recorded at its station\n"
    expect run.exit_code == 1
  })
}

test "point numbers keep their exact text" with scenarios {
  with_tool(() => {
    points: List<Text> = ["7", "07", "00000007", "7a", "7A", "7.0", "1E5", "0", "a,\"b", "=1+1"]
    run = decode([station(0, 0), reference(0)] + points.map(point => shot(point)))
    expect streams.columns(run.stdout, "point") == points
    expect run.exit_code == 0
  })
}

test "a corrected or void shot names its corrections" with scenarios {
  with_tool(() => {
    run = decode([
      station(0, 0),
      reference(0),
      pole(2),
      shot("1"),
      shot("2"),
      shot("3"),
      correction("FIXPOLE", 5, 6, metres(87, 3)),
      correction("VOID", 6),
    ])
    expect streams.columns(run.stdout, "point height status correction_lines")
      == ["1|50.000|placed|", "2|49.000|placed|7", "3||void|7 8"]
    expect run.exit_code == 0
  })
}

test "both shots with a repeated number are shown, with a warning" with scenarios {
  with_tool(() => {
    run = decode([station(0, 0), reference(0), shot("7", 100), shot("7", 300)])
    expect streams.columns(run.stdout, "point east repeats_line") == ["7|10.000|", "7|-10.000|3"]
    expect run.stderr == "line 4: point 7 repeats the number from line 3, which keeps it\n"
    expect run.exit_code == 1
  })
}
