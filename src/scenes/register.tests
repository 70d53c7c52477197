// The register of plots: their boundaries, areas and sides.

import server/scenarios { run_command }
import ../main { with_tool }
import ../streams { begin, close, reference, shot, stream, use }
import ./samples { neighbours, opening }

test "the register gives each plot's area and sides" with scenarios {
  with_tool(() => {
    run = run_command("- --plots", input: neighbours)
    expect run.stdout.lines()[1..] == [
      "12/3,closed,2400.00,200.000,A B C D,50.000 50.000 50.000 50.000,5",
      "12/4,closed,600.00,120.000,B A E,50.000 40.000 30.000,11",
    ]
    expect run.stderr == "" and run.exit_code == 0
  })
}

test "every BEGIN is in the register, and only a closed outline is measured" with scenarios {
  input = opening + """
    110004+N 21....+00000000 22....+10000000 31....+00030000
    110005+E 21....+10000000 22....+10000000 31....+00040000
    110006+S 21....+20000000 22....+10000000 31....+00030000
    110007+W 21....+30000000 22....+10000000 31....+00040000
    110008+M 21....+00000000 22....+10000000 31....+00010000
    110009+K 21....+10000000 22....+10000000 31....+00010000
    410010+BEGIN 42....+BOWTIE
    410011+USE 11....+N
    410012+USE 11....+S
    410013+USE 11....+E
    410014+USE 11....+W
    410015+CLOSE
    410016+BEGIN 42....+FLAT
    410017+USE 11....+N
    410018+USE 11....+M
    410019+USE 11....+S
    410020+CLOSE
    410021+BEGIN 42....+TOUCH
    410022+USE 11....+N
    410023+USE 11....+S
    410024+USE 11....+K
    410025+USE 11....+M
    410026+USE 11....+E
    410027+CLOSE
    410028+BEGIN 42....+STRAIGHT
    410029+USE 11....+N
    410030+USE 11....+M
    410031+USE 11....+S
    410032+USE 11....+E
    410033+CLOSE
    410034+BEGIN 42....+DENT
    410035+USE 11....+N
    410036+USE 11....+E
    410037+USE 11....+S
    410038+USE 11....+K
    410039+CLOSE
    410040+BEGIN 42....+TWO
    410041+USE 11....+N
    410042+USE 11....+E
    410043+USE 11....+N
    410044+CLOSE
    410045+BEGIN 42....+EMPTY
    410046+CLOSE
    410047+BEGIN 42....+OPEN
    410048+USE 11....+N
    410049+USE 11....+E
    410050+USE 11....+S

    """
  with_tool(() => {
    run = run_command("- --plots", input: input)
    expect run.stdout.lines()[1..] == [
      "BOWTIE,crossed,,,N S E W,,10",
      "FLAT,crossed,,,N M S,,16",
      "TOUCH,crossed,,,N S K M E,,21",
      "STRAIGHT,closed,1200.00,160.000,N M S E,20.000 40.000 50.000 50.000,28",
      "DENT,closed,900.00,163.246,N E S K,50.000 50.000 31.623 31.623,34",
      "TWO,incomplete,,,N E,,40",
      "EMPTY,incomplete,,,,,45",
      "OPEN,open,,,N E S,,47",
    ]
    expect run.stderr.lines() == [
      "line 10: plot BOWTIE crosses or touches itself",
      "line 16: plot FLAT crosses or touches itself",
      "line 21: plot TOUCH crosses or touches itself",
      "line 40: plot TWO has fewer than 3 corners",
      "line 45: plot EMPTY has fewer than 3 corners",
      "line 47: plot OPEN is never closed",
    ]
    expect run.exit_code == 1
  })
}

test "a boundary leaves out check shots, and keeps any other repeat" with scenarios {
  input = opening + """
    410004+BEGIN 42....+NEAR
    110005+A 21....+00000000 22....+10000000 31....+00030000
    110006+B 21....+10000000 22....+10000000 31....+00040000
    110007+B 21....+10000000 22....+10000000 31....+00040020
    110008+C 21....+20000000 22....+10000000 31....+00030000
    110009+A 21....+00000000 22....+10000000 31....+00030100
    410010+CLOSE
    410011+BEGIN 42....+FAR
    110012+D 21....+00000000 22....+10000000 31....+00030000
    110013+E 21....+10000000 22....+10000000 31....+00040000
    110014+F 21....+20000000 22....+10000000 31....+00030000
    110015+D 21....+00000000 22....+10000000 31....+00029899
    410016+CLOSE
    410017+BEGIN 42....+PAST
    110018+G 21....+00000000 22....+10000000 31....+00030000
    110019+H 21....+10000000 22....+10000000 31....+00040000
    110020+I 21....+20000000 22....+10000000 31....+00030000
    110021+G 21....+00000000 22....+10000000 31....+00030101
    410022+CLOSE

    """
  with_tool(() => {
    run = run_command("- --plots", input: input)
    expect run.stdout.lines()[1..] == [
      "NEAR,closed,1200.00,160.000,A B C,50.000 50.000 60.000,4",
      "FAR,closed,1200.00,160.000,D E F D,50.000 50.000 59.899 0.101,11",
      "PAST,crossed,,,G H I G,,17",
    ]
    expect run.stderr.lines() == [
      "line 7: point B repeats the number from line 6, which keeps it",
      "line 9: point A repeats the number from line 5, which keeps it",
      "line 15: point D repeats the number from line 12, which keeps it",
      "line 17: plot PAST crosses or touches itself",
      "line 21: point G repeats the number from line 18, which keeps it",
    ]
    expect run.exit_code == 1
  })
}

test "far out on the grid, an area is still rounded exactly" with scenarios {
  input = """
    410001+UNITS 42....+M 43....+GON
    *110002+S1 84....+0000999000000000 85....+0000999000000000
    410003+REF 21....+00000000 44....+00000000
    110004+N 21....+00000000 22....+10000000 31....+00005000
    110005+S 21....+20000000 22....+10000000 31....+00005000
    110006+E 21....+10000000 22....+10000000 31....+00010001
    110007+W 21....+30000000 22....+10000000 31....+00010003
    410008+BEGIN 42....+EAST
    410009+USE 11....+N
    410010+USE 11....+E
    410011+USE 11....+S
    410012+CLOSE
    410013+BEGIN 42....+BACK
    410014+USE 11....+S
    410015+USE 11....+E
    410016+USE 11....+N
    410017+CLOSE
    410018+BEGIN 42....+WEST
    410019+USE 11....+N
    410020+USE 11....+S
    410021+USE 11....+W
    410022+CLOSE
    410023+BEGIN 42....+BOTH
    410024+USE 11....+N
    410025+USE 11....+E
    410026+USE 11....+S
    410027+USE 11....+W
    410028+CLOSE

    """
  with_tool(() => {
    run = run_command("- --plots", input: input)
    expect run.stdout.lines()[1..] == [
      "EAST,closed,50.00,32.362,N E S,11.181 11.181 10.000,8",
      "BACK,closed,50.00,32.362,S E N,11.181 11.181 10.000,13",
      "WEST,closed,50.02,32.366,N S W,10.000 11.183 11.183,18",
      "BOTH,closed,100.02,44.728,N E S W,11.181 11.181 11.183 11.183,23",
    ]
    expect run.stderr == "" and run.exit_code == 0
  })
}

test "the largest plot that a stream can give is measured exactly" with scenarios {
  most = "0001000000000000"
  var messages: List<Text> = [begin("P")]
  for at, (east, north, bearing) in [
    ("+", "+", 0),
    ("+", "-", 200),
    ("-", "-", 200),
    ("-", "+", 0),
  ] {
    messages.push("*11NNNN+S 84...0{east}{most} 85...0{north}{most}")
    messages.push(reference(bearing))
    messages.push("*11NNNN+{at} 21...2+0000000000000000 22...2+0000000010000000 31...0+{most}")
  }

  with_tool(() => {
    run = run_command("- --plots", input: stream(messages + [close()]))
    expect streams.columns(run.stdout, "area perimeter")
      == ["8000000000000000000.00|12000000000.000"]
  })
}

test "names keep their exact text in the register, even an unplaced corner's" with scenarios {
  with_tool(() => {
    input = stream([begin("0,1"), shot("007"), use("a,\"b"), shot("7"), close()])
    expect streams.columns(run_command("- --plots", input: input).stdout, "plot outline points")
      == ["0,1|incomplete|007 a,\"b 7"]
  })
}
