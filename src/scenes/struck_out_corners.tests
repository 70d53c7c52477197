// The warning for a corner that a VOID takes from its plot, and how to mend the plot.

import server/scenarios { CommandResult, read_file, run_command, write_file }
import ../main { with_tool }
import ../streams
import ./samples {
  earlier_upload, first_plot, neighbours, opening_with_heights, register_header,
  rows_without_messages,
}

test "a corner that's struck out and shot again after the CLOSE is warned of" with scenarios {
  options = each("", "--only 12/3")
  input = "{first_plot}410011+VOID 42....+00000008\n"
    + "110012+C 21....+20000000 22....+10000000 31....+00030000\n"
  with_tool(() => {
    expect run_command("- --plots {options}", input: input) == CommandResult {
      exit_code: 1,
      stdout: "{register_header}12/3,closed,1200.00,180.000,A B D,50.000 80.000 50.000,5\n",
      stderr: "line 8: point C is left out of plot 12/3: this shot is void, "
        + "but another has its number\n",
    }
  })
}

// B is shot again in its outline, X is only a USE, and no corner holds CHK or BAD.
test "a VOID that takes no held number's shot from a plot isn't warned of" with scenarios {
  input = opening_with_heights + """
    110005+X 21....+05000000 22....+10000000 31....+00010000
    410006+BEGIN 42....+12/3
    110007+A 21....+00000000 22....+10000000 31....+00030000
    110008+B 21....+10000000 22....+10000000 31....+00044000
    110009+B 21....+10000000 22....+10000000 31....+00040000
    410010+USE 11....+X
    110011+C 21....+20000000 22....+10000000 31....+00030000
    110012+X 21....+25000000 22....+10000000 31....+00070000
    110013+D 21....+30000000 22....+10000000 31....+00040000
    110014+CHK 21....+35000000 22....+10000000 31....+00200000
    410015+CLOSE
    410016+VOID 42....+00000008
    410017+VOID 42....+00000010
    410018+VOID 42....+00000014
    410019+VOID 42....+00000012
    410020+RENAME 42....+00000012 11....+BAD

    """
  with_tool(() => {
    write_file("upload.gsi", earlier_upload)
    expect run_command("- --plots --upload upload.gsi", input: input) == CommandResult {
      stdout: "{register_header}12/3,closed,2400.00,200.000,A B C D,50.000 50.000 50.000 50.000,6\n",
    }

    expect read_file("upload.gsi")?.lines().map(line => line.cut(' ').0)
      == ["110001+X", "110002+A", "110003+B", "110004+C", "110005+D"]
  })
}

test "README.md's two ways to mend a corner that's left out both clear the warning" with scenarios {
  again = "110012+C 21....+20000000 22....+10000000 31....+00030000\n"
  with_use = first_plot.replace(first_plot.lines()[7], "410008+USE 11....+C")
  (input, points) = each(
    ("{with_use}410011+RENAME 42....+00000008 11....+C\n{again}", "A B C D"),
    (
      "{first_plot}410011+VOID 42....+00000008\n{again}410013+RENAME 42....+00000008 11....+X\n",
      "A B D",
    ),
  )
  with_tool(() => {
    run = run_command("- --plots", input: input)
    expect streams.columns(run.stdout, "points") == [points]
    expect run.stderr == "" and run.exit_code == 0
  })
}

test "settling a repeat by a VOID is warned of, and settling it by a USE isn't" with scenarios {
  again = "110019+E 21....+00000000 22....+10000000 31....+00030000"
  input = neighbours + """
    410018+BEGIN 42....+12/5
    {again}
    110020+F 21....+10000000 22....+10000000 31....+00040000
    110021+G 21....+20000000 22....+10000000 31....+00030000
    410022+USE 11....+B
    410023+CLOSE

    """
  with_tool(() => {
    voided = run_command("- --plots", input: "{input}410024+VOID 42....+00000019\n")
    expect streams.columns(voided.stdout, "area")[2] == "600.00" and voided.exit_code == 1
    expect voided.stderr
      == "line 19: point E is left out of plot 12/5: this shot is void, but another has its number\n"

    used = run_command("- --plots", input: input.replace(again, "410019+USE 11....+E"))
    expect streams.columns(used.stdout, "area")[2] == "1200.00"
    expect used.stderr == "" and used.exit_code == 0
  })
}

// The pole goes up to 2.5 m at C, which is struck out and shot again after the CLOSE.
const with_a_new_pole = opening_with_heights + """
  410005+BEGIN 42....+12/3
  110006+A 21....+00000000 22....+10000000 31....+00030000
  110007+B 21....+10000000 22....+10000000 31....+00040000
  110008+C 21....+20000000 22....+10000000 31....+00033000 87....+00002500
  110009+D 21....+30000000 22....+10000000 31....+00040000
  410010+CLOSE
  410011+VOID 42....+00000008
  110012+C 21....+20000000 22....+10000000 31....+00030000

  """

test "a void shot's pole height still holds for the later shots" with scenarios {
  with_tool(() => {
    run = run_command("-", input: with_a_new_pole)
    expect rows_without_messages(run) == [
      "A,1000.000,2030.000,49.700,placed,12/3,1,closed,,6,1,2,3,4,",
      "B,1040.000,2000.000,49.700,placed,12/3,2,closed,,7,1,2,3,4,",
      "C,,,,void,,,,,8,1,2,3,8,11",
      "D,960.000,2000.000,49.000,placed,12/3,3,closed,,9,1,2,3,8,",
      "C,1000.000,1970.000,49.000,placed,,,,,12,1,2,3,8,",
    ]
    expect run.stderr
      == "line 8: point C is left out of plot 12/3: this shot is void, but another has its number\n"
    expect run.exit_code == 1
  })
}

test "a USE in a shot's place loses its pole height, unless word 87 moves to the next shot"
    with scenarios {
  (moved_word, height) = each(("", "49.700"), (" 87....+00002500", "49.000"))
  lines = with_a_new_pole.lines()
  input = with_a_new_pole
    .replace(lines[7], "410008+USE 11....+C")
    .replace(lines[8], "{lines[8]}{moved_word}")
    .replace(lines[10], "410011+RENAME 42....+00000008 11....+C")
  with_tool(() => {
    run = run_command("-", input: input)
    expect streams.columns(run.stdout, "point height")
      == ["A|49.700", "B|49.700", "C|{height}", "D|{height}", "C|{height}"]
    expect run.stderr == "" and run.exit_code == 0
  })
}
