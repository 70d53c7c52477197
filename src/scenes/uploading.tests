// What the upload holds, and that it is saved whole or not at all.

import server/scenarios { CommandResult, check_all_or_nothing, read_file, run_command, write_file }
import ../main { with_tool }
import ../streams { correction, pole, reference, shot, station, stream }
import ./samples { earlier_upload, table_of }

test "the upload leaves out what's repeated, void or unplaced" with scenarios {
  with_tool(() => {
    input = stream([
      station(0, 0),
      reference(0),
      shot("7"),
      shot("7", 100),
      shot("8"),
      correction("VOID", 5),
      shot("9", distance: 0),
      shot("9"),
    ])
    expect run_command("- --upload up.gsi", input: input).exit_code == 1
    expect read_file("up.gsi") == "110001+7 81..10+00000000 82..10+00010000\r\n"
  })
}

test "on a national grid, the upload has the table's coordinates" with scenarios {
  with_tool(() => {
    input = stream([
      "*11NNNN+S 84...6+0000324567891234 85...6+0000054321098765 86...0-0000000000002500 "
        + "88...0+0000000000001600",
      reference(0),
      pole(2),
      "*11NNNN+NORTH-FIELD/0012 21...2+0000000005000000 22...2+0000000010000000 "
        + "31...0+0000000000010000",
    ])
    run = run_command("- --upload up.gsi", input: input)
    expect streams.columns(run.stdout, "point east north height")
      == ["NORTH-FIELD/0012|32456796.194|5432116.948|-2.900"]
    expect read_file("up.gsi")
      == "*110001+NORTH-FIELD/0012 81..10+0000032456796194 "
        + "82..10+0000005432116948 83..10-0000000000002900\r\n"
  })
}

test "point numbers keep their exact text in the upload, and through a RENAME" with scenarios {
  point = each("07", "00000007", "7a", "7.0", "0", "a,\"b", "+7", "#7", "*7")
  with_tool(() => {
    rename = correction("RENAME", 3, rest: "11....+{point}")
    naming = each([shot(point), "#"], [shot("7"), rename])
    input = stream([station(0, 0), reference(0), naming[0], naming[1]])
    run = run_command("- --upload up.gsi", input: input)
    expect streams.columns(run.stdout, "point") == [point]
    expect read_file("up.gsi") == "110001+{point} 81..10+00000000 82..10+00010000\r\n"
  })
}

test "whatever fails, the upload is the old one or the new one" with scenarios {
  day = stream([station(0, 0), reference(0), shot("7")])
  files: [(Str, [u8])] = [("day.gsi", day.bytes), ("up.gsi", earlier_upload)]
  scenarios.run(
    main.main,
    autostart: false,
    files: files,
    () => check_all_or_nothing("day.gsi --upload up.gsi"),
  )
}

test "a day from an editor, with wide lines and odd names, is decoded and uploaded" with scenarios {
  day = """
    \u{feff}# north field
    410001+UNITS 42....+M 43....+GON
    *110002+S1 84....+0000000512345678 85....+0000005412345678 86....-0000000000002500 88....+0000000000001500
    410003+REF 21....+00000000 44....+00000000
    410004+POLE 87....+00001800

    *110005+NORTH-FIELD/0012 21....+0000000010000000 22....+0000000010000000 31....+0000000000040000
    110006+a,"b 21....+20000000 22....+10000000 31....+00030000

    """
  with_tool(() => {
    write_file("day.gsi", day.replace("\n", "\r\n"))
    expect run_command("day.gsi --upload up.gsi") == CommandResult {
      stdout: table_of([
        "NORTH-FIELD/0012,512385.678,5412345.678,-2.800,placed,,,,,7,2,3,4,5,,{day.lines()[6]}",
        `"a,""b",512345.678,5412315.678,-2.800,placed,,,,,8,2,3,4,5,,`
          + `"110006+a,""b 21....+20000000 22....+10000000 31....+00030000"`,
      ]),
    }

    expect read_file("up.gsi")?.lines() == [
      "*110001+NORTH-FIELD/0012 81..10+0000000512385678 82..10+0000005412345678 83..10-0000000000002800",
      `*110002+a,"b 81..10+0000000512345678 82..10+0000005412315678 83..10-0000000000002800`,
    ]
  })
}
