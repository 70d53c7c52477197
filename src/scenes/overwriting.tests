// Which files the upload may replace.

import server/scenarios { CommandResult, read_file, read_file_bytes, run_command, write_file }
import ../days { Name, Small, Step }
import ../main { with_tool }
import ../placing { Coordinate, Position }
import ../streams { reference, shot, station, stream }
import ../upload
import ../words { Index }
import ./samples { earlier_upload, neighbours, not_an_upload }

fn in_utf16(ascii: [u8]) -> List<u8> { concat([[0xff, 0xfe], ascii.flat_map(byte => [byte, 0])]) }

test "the upload replaces an earlier upload" with scenarios {
  earlier = each(
    "110001+8 81..10+00000001 82..10-00000002 83..10+00000003\r\n",
    "*110001+NINE-LONG 81..10+0000000000001000 82..10+0000000000002000\r\n",
  )
  with_tool(() => {
    write_file("up.gsi", earlier)
    input = stream([station(0, 0), reference(0), shot("7")])
    expect run_command("- --upload up.gsi", input: input).exit_code == 0
    expect read_file("up.gsi") == "110001+7 81..10+00000000 82..10+00010000\r\n"
  })
}

test "a refused run leaves the stream and an earlier upload alone" with scenarios {
  with_tool(() => {
    day = stream([station(0, 0), reference(0), shot("7")])
    write_file("day.gsi", day)
    expect run_command("day.gsi --upload ./day.gsi") == not_an_upload
    expect read_file("day.gsi") == day

    write_file("up.gsi", earlier_upload)
    expect run_command("- --upload up.gsi", input: day + "noise").exit_code == 2
    expect read_file("up.gsi") == earlier_upload
    expect run_command("day.gsi --upload absent/up.gsi").exit_code == 3
  })
}

test "the upload doesn't replace a stream that came through a pipe" with scenarios {
  with_tool(() => {
    day = stream([station(0, 0), reference(0), shot("7")])
    write_file("day.gsi", day)
    run = run_command("- --upload day.gsi", input: day)
    expect read_file("day.gsi") == day
    expect run.exit_code == 2
  })
}

test "the upload doesn't replace a saved table or register" with scenarios {
  options = each("", "--plots")
  with_tool(() => {
    saved = run_command("- {options}", input: neighbours).stdout
    write_file("corners.csv", saved)
    run = run_command("- --plots --upload corners.csv", input: neighbours)
    expect read_file("corners.csv") == saved
    expect run == not_an_upload
  })
}

test "the upload doesn't replace a stream that was saved as UTF-16" with scenarios {
  with_tool(() => {
    write_file("day.gsi", in_utf16(neighbours))
    run = run_command("- --upload day.gsi", input: neighbours)
    expect read_file_bytes("day.gsi") == in_utf16(neighbours)
    expect run == not_an_upload
  })
}

test "the upload doesn't replace a file that it can't read" with scenarios {
  with_tool(() => {
    write_file("up.gsi", earlier_upload)
    scenarios.main_host().edit_disk(disk => { disk.denied = ["up.gsi"] })
    run = run_command("- --upload up.gsi", input: neighbours)
    expect run == CommandResult {
      exit_code: 2,
      stderr: "survey: can't tell what the upload would overwrite: \"up.gsi\": access is denied\n",
    }
  })
}

// The stream that's at risk needn't be the one that's decoded, or be in good order.
test "the upload replaces no file that has a message in it" (
  steps: List<Step>,
  has_damaged_line: Bool,
) with scenarios {
  (start, ending) = each(("", "\n"), ("\u{feff}", "\r\n"), ("\t", "\r"))
  damaged = if has_damaged_line { "noise\n" } else { "" }
  other_day = (start + damaged + days.stream(days.from_steps(steps))).replace("\n", ending)
  with_tool(() => {
    write_file("other.gsi", other_day)
    input = stream([station(0, 0), reference(0), shot("7")])
    run = run_command("- --upload other.gsi", input: input)
    if steps.is_empty() and not has_damaged_line {
      expect run.exit_code == 0
    } else {
      expect read_file("other.gsi") == other_day
      expect run == not_an_upload
    }
  })
}

type FileLine = stake(Name, east: Int, north: i32, height: i32?) | blank(Small)

// Each of these makes a line that no upload has.
type Foreign =
  | message(Step)
  | extra_word(Index)
  | row(Name)
  | remark(List<u8>)
  | lone_byte(u8)
  | utf16

fn file_line(line: FileLine) -> Text {
  match line {
    :stake(name, east, north, height) => {
      position = Position {
        east: Coordinate.units(east % 3_000_000_000_000),
        north: Coordinate.units(north),
        height: height.map(known => Coordinate.units(known)),
      }

      upload.encode([upload.Stake { point: name.spelling, position }]).trim()
    }
    :blank(size) => " \t ".first_bytes(size % 4)
  }
}

fn foreign_line(kind: Foreign) -> List<u8> {
  stake = "110001+7 81..10+00000001 82..10+00000002 83..10+00000003"
  match kind {
    :message(step) => copy days.message(days.from_steps([step]), 0).bytes
    :extra_word(index) => concat([stake, " {index.zero_pad(2)}....+00000000"])
    :row(name) => concat(["{name.spelling},1000.000,2030.000"])
    :remark(bytes) => concat([stake, " #", bytes])
    :lone_byte(byte) => [if byte.is_space() { 0 } else { byte }]
    :utf16 => in_utf16(stake)
  }
}

test "the upload replaces a file just when it's empty or an earlier upload" (
  lines: List<FileLine>,
  foreign: (Foreign, Small)?,
  has_last_ending: Bool,
) with scenarios {
  (start, ending) = each(("", "\r\n"), ("\u{feff}", "\n"), ("", "\r"))
  var parts = lines.map(line => file_line(line).into_bytes())
  if foreign is some((kind, at)) { parts.insert(at % (parts.size + 1), foreign_line(kind)) }
  contents = concat([start, parts.join(ending), if has_last_ending { ending } else { "" }])
  with_tool(() => {
    write_file("up.gsi", contents)
    run = run_command("- --upload up.gsi", input: stream([station(0, 0), reference(0), shot("7")]))
    if foreign is none {
      expect read_file("up.gsi") == "110001+7 81..10+00000000 82..10+00010000\r\n"
      expect run.exit_code == 0
    } else {
      expect read_file_bytes("up.gsi") == contents
      expect run == not_an_upload
    }
  })
}

test "a day with nothing placed replaces an earlier upload with an empty one" with scenarios {
  with_tool(() => {
    write_file("up.gsi", earlier_upload)
    expect run_command("- --upload up.gsi", input: stream([station(0, 0), shot("7")])).exit_code
      == 1
    expect read_file("up.gsi") == ""
  })
}
