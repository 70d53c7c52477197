// Which corners an outline has in the table, and whether it's closed.

import server/scenarios { run_command }
import ../main { decode, with_tool }
import ../streams { begin, close, reference, shot, station }
import ./samples { opening }

test "the table shows each corner's plot, and warnings come in the stream's order" with scenarios {
  with_tool(() => {
    run = decode([
      station(0, 0),
      reference(0),
      begin("012/3"),
      shot("1"),
      shot("2", 100),
      shot("3", 200),
      close(),
      begin("13"),
      shot("4", distance: 0),
    ])
    expect streams.columns(run.stdout, "plot corner outline")
      == ["012/3|1|closed", "012/3|2|closed", "012/3|3|closed", "13|1|open"]
    expect run.stderr.lines() == [
      "line 8: plot 13 is never closed",
      "line 9: point 4 is unplaced: its distance wasn't measured",
    ]
    expect run.exit_code == 1
  })
}

test "A, B, A is an incomplete plot, whose rows keep their places" with scenarios {
  input = opening + """
    410004+BEGIN 42....+12/3
    110005+A 21....+00000000 22....+10000000 31....+00010000
    110006+B 21....+10000000 22....+10000000 31....+00020000
    110007+A 21....+00000000 22....+10000000 31....+00010000
    410008+CLOSE

    """
  with_tool(() => {
    run = run_command("-", input: input)
    expect streams.columns(run.stdout, "point plot corner outline repeats_line")
      == ["A|12/3|1|incomplete|", "B|12/3|2|incomplete|", "A|12/3|3|incomplete|5"]
    expect run.stderr.lines() == [
      "line 4: plot 12/3 has fewer than 3 corners",
      "line 7: point A repeats the number from line 5, which keeps it",
    ]
    expect run.exit_code == 1
  })
}

test "a RENAME after the CLOSE can give a plot its third number" with scenarios {
  input = opening + """
    410004+BEGIN 42....+12/3
    110005+A 21....+00000000 22....+10000000 31....+00010000
    110006+B 21....+10000000 22....+10000000 31....+00020000
    110007+A 21....+20000000 22....+10000000 31....+00030000
    410008+CLOSE
    410009+RENAME 42....+00000007 11....+C

    """
  with_tool(() => {
    run = run_command("-", input: input)
    expect streams.columns(run.stdout, "point corner outline correction_lines")
      == ["A|1|closed|", "B|2|closed|", "C|3|closed|9"]
    expect run.stderr == "" and run.exit_code == 0
  })
}
