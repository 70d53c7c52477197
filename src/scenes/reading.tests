// Reading the stream, and refusing one that's damaged.

import server/scenarios { CommandResult, run_command, write_file }
import ../main { decode, with_tool }
import ../streams { pole, reference, shot, station, stream }
import ./samples { advice, header, opening_with_heights }

test "a corner comes with its source messages, however the lines end" with scenarios {
  ending = each("\n", "\r\n", "\r")
  with_tool(() => {
    text = stream([
      "41NNNN+UNITS 42....+M 43....+GON",
      station(100, 200),
      reference(100),
      pole(3),
      shot("007"),
    ])
    write_file("day.gsi", text.replace("\n", ending))
    message = "110005+007 21...2+00000000 22...2+10000000 31...0+00010000"
    expect run_command("day.gsi") == CommandResult {
      stdout: "{header}007,110.000,200.000,49.000,placed,,,,,5,1,2,3,4,,{message}\n",
    }
  })
}

test "damaged messages are all listed, and no table is written" with scenarios {
  with_tool(() => {
    damaged_move = station(5, 5).replace("84...0+0", "84...0+")
    expect decode([station(0, 0), reference(0), damaged_move, shot("1"), "41NNNN+RFE"])
      == CommandResult {
        exit_code: 2,
        stderr: """
          line 3: word 84 should have 8 digits
          line 5: there's no code RFE
          survey: nothing was written. Mend each line above, or put # before one that no shot needs

          """,
      }
  })
}

test "a line that's refused says why" with scenarios {
  (line, why) = each(
    ("11NNNN+é", "the line has a character that isn't printable ASCII"),
    ("41NNNN+POLE 87", "the word in position 2 is damaged"),
    ("41....+CLOSE", "the first word has no four-digit message number"),
    ("41NNNN+CLOSE 41....+CLOSE", "word 41 comes twice"),
    ("41NNNN+POLE", "word 87 is missing"),
    ("87NNNN+00001500", "a message begins with word 11 or word 41"),
    ("41NNNN+UNITS 42....+M 43....+FT", "FT isn't a unit that can go there"),
    ("41NNNN+CLOSE 42....+A", "word 42 doesn't belong in this message"),
    ("41NNNN+BEGIN 42....-A", "word 42 can't be negative"),
    ("41NNNN+VOID 42....-00000001", "word 42 should be a message number, from 0 to 9999"),
    ("41NNNN+POLE 87....+00001500", "word 87 has no unit, and no UNITS message came before it"),
    ("41NNNN+POLE 87...2+00001500", "word 87 doesn't have a unit of length"),
    ("41NNNN+REF 21...2+00000000 44...0+00000000", "word 44 doesn't have a unit of angle"),
    ("41NNNN+REF 21...2+00000000 44...2+40000001", "word 44 is out of range"),
  )
  with_tool(() => {
    expect decode([station(0, 0), reference(0), shot("1"), line])
      == CommandResult { exit_code: 2, stderr: "line 4: {why}\n{advice}" }
  })
}

test "a byte that isn't text is refused in a message, and passed over in a comment" with scenarios {
  with_tool(() => {
    day = stream([station(0, 0), reference(0), shot("1")])
    write_file("day.gsi", concat([day, "# ", [0xff], "\n410004+VOID", [0xff], "\n"]))
    expect run_command("day.gsi") == CommandResult {
      exit_code: 2,
      stderr: "line 5: the line has a character that isn't printable ASCII\n{advice}",
    }
  })
}

test "a stream that stops partway through a line is refused" with scenarios {
  with_tool(() => {
    whole = stream([station(0, 0), reference(0), shot("1")])
    expect run_command("-", input: "\u{feff}{whole}# the end").exit_code == 0

    cut = run_command("-", input: whole.trim())
    expect cut.exit_code == 2 and cut.stdout == ""
    expect cut.stderr.starts_with("line 3: the line has no ending, so it may have been cut short\n")
  })
}

test "a correction that was cut short after its first end is refused" with scenarios {
  with_tool(() => {
    whole = stream([station(0, 0), reference(0), shot("1"), shot("2")])
    expect run_command("-", input: "{whole}410005+VOID 42....+00000003") == CommandResult {
      exit_code: 2,
      stderr: "line 5: the line has no ending, so it may have been cut short\n{advice}",
    }
  })
}

test "a damaged line and a last line with no ending are both listed" with scenarios {
  input = opening_with_heights.replace("87....+00001800", "87....+0001800")
    + "110005+A 21....+00000000 22....+10000000 31....+00030000"
  with_tool(() => {
    expect run_command("-", input: input) == CommandResult {
      exit_code: 2,
      stderr: "line 4: word 87 should have 8 digits\n"
        + "line 5: the line has no ending, so it may have been cut short\n{advice}",
    }
  })
}
