// The warning for a REF that disagrees with an earlier one.

import server/scenarios { CommandResult, read_file, run_command }
import ../main { decode, with_tool }
import ../streams { metres, shot, station }
import ./samples { first_plot, neighbours, register_header }

test "a REF that disagrees with the last shot's is warned of, whatever plot is shown"
    with scenarios {
  options = each("", "--plots", "--only 12/4", "--only 12/3")
  input = "{neighbours}410018+REF 21....+00000000 44....+05000000\n"
  with_tool(() => {
    expect run_command("- {options} --upload up.gsi", input: input) == CommandResult {
      exit_code: 1,
      stdout: run_command("- {options} --upload before.gsi", input: neighbours).stdout,
      stderr: "line 18: this REF disagrees with the one on line 16, by more than 0.05 gon\n",
    }

    expect read_file("up.gsi") == read_file("before.gsi")
  })
}

// Line 11 is just 0.05 gon out, a FIXREF settles line 19, and no shot has line 22's direction.
test "a REF that's close enough, or has no shot to disagree with, isn't warned of" with scenarios {
  input = first_plot + """
    410011+REF 21....+10005000 44....+10000000
    410012+BEGIN 42....+12/4
    410013+USE 11....+B
    410014+USE 11....+A
    110015+S2 84....+01040000 85....+02000000 86....+00050000 88....+00001500
    110016+E 21....+00000000 22....+10000000 31....+00030000
    410017+REF 21....+00000000 44....+00000000
    410018+CLOSE
    410019+REF 21....+00000000 44....+05000000
    410020+FIXREF 42....+00000016 21....+00000000 44....+05000000
    110021+S3 84....+01040000 85....+02000000
    410022+REF 21....+00000000 44....+20000000
    410023+REF 21....+00000000 44....+10000000
    110024+F 21....+00000000 22....+10000000 31....+00010000

    """
  with_tool(() => {
    expect run_command("- --plots", input: input) == CommandResult {
      stdout: register_header
        + "12/3,closed,2400.00,200.000,A B C D,50.000 50.000 50.000 50.000,5\n"
        + "12/4,closed,742.46,141.840,B A E,50.000 61.840 30.000,12\n",
    }
  })
}

type Mark = Int where 0 <= it < 8

// One of eight marks round a station at 500, 500, given by its coordinates or by its bearing.
data Backsight { mark: Mark, is_mark: Bool }

// `zero` is the bearing that it gives the circle's zero, in units of 0.00001 gon.
fn Backsight.message(self, zero: Int) -> Text {
  ways = [0, 1, 1, 1, 0, -1, -1, -1]
  target = if @is_mark {
    "{metres(81, 500 + 70 * ways[@mark])} {metres(82, 500 + 70 * ways[(@mark + 2) % 8])}"
  } else {
    streams.gon(44, @mark * 50)
  }

  circle = (@mark * 5_000_000 - zero).floor_mod(40_000_000)
  "41NNNN+REF 21...2+{circle.zero_pad(8)} {target}"
}

test "two REFs disagree just when they're over 0.05 gon apart, the shorter way round" (
  first: Backsight,
  second: Backsight,
  zero: i32,
) with scenarios {
  apart = each(0, 5000, -5000, 5001, -5001, 20_000_000)
  with_tool(() => {
    run = decode([
      station(500, 500),
      first.message(zero),
      shot("A"),
      second.message(Int(zero) + apart),
    ])
    warning = "line 4: this REF disagrees with the one on line 2, by more than 0.05 gon\n"
    expect run.stderr == if apart.abs() > 5000 { warning } else { "" }
  })
}
