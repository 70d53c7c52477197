// The streams and the expected output that the scenes of more than one subject share. A scene runs
// the whole program, and each other file in this folder has those of one subject.

import server/scenarios { CommandResult }

// Lines 1 to 3 of a day: metres and gon, a station at 1000, 2000, and the circle's zero due north.
pub const opening = """
  410001+UNITS 42....+M 43....+GON
  110002+S1 84....+01000000 85....+02000000
  410003+REF 21....+00000000 44....+00000000

  """

// The same in lines 1 to 4, with the heights that put a level shot at 49.700.
pub const opening_with_heights = """
  410001+UNITS 42....+M 43....+GON
  110002+S1 84....+01000000 85....+02000000 86....+00050000 88....+00001500
  410003+REF 21....+00000000 44....+00000000
  410004+POLE 87....+00001800

  """

// Plot 12/4 shares the side from A to B with plot 12/3. It has 17 lines.
pub const neighbours = opening_with_heights + """
  410005+BEGIN 42....+12/3
  110006+A 21....+00000000 22....+10000000 31....+00030000
  110007+B 21....+10000000 22....+10000000 31....+00040000
  110008+C 21....+20000000 22....+10000000 31....+00030000
  110009+D 21....+30000000 22....+10000000 31....+00040000
  410010+CLOSE
  410011+BEGIN 42....+12/4
  410012+USE 11....+B
  410013+USE 11....+A
  110014+S2 84....+01040000 85....+02000000 86....+00050000 88....+00001500
  110015+E 21....+00000000 22....+10000000 31....+00030000
  410016+REF 21....+00000000 44....+00000000
  410017+CLOSE

  """

// Its first 10 lines, up to the CLOSE of plot 12/3.
pub const first_plot = neighbours.cut_text("410011+").0

pub const earlier_upload = "110001+007 81..10+01020000 82..10+02000000 83..10+00049700\r\n"

pub const header = "point,east,north,height,status,plot,corner,outline,repeats_line,line,"
  + "units_line,station_line,reference_line,pole_line,correction_lines,message\n"

pub const register_header = "plot,outline,area,perimeter,points,sides,line\n"

pub const advice =
  "survey: nothing was written. Mend each line above, or put # before one that no shot needs\n"

pub const break_advice = "check for lost or resent lines, or a new job\n"

pub const not_an_upload = CommandResult {
  exit_code: 2,
  stderr: "survey: the upload would overwrite a file that isn't an earlier upload\n",
}

pub fn table_of(rows: [Text]) -> Text { header + rows.map(row => "{row}\n").join("") }

pub fn rows_without_messages(run: CommandResult) -> List<Text> {
  run.stdout.lines()[1..].map(row => Text(row.cut_last(',').0))
}
