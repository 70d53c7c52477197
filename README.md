# Field Survey Stream Decoder

Turns a surveying instrument's output into a table of plot corners, using the units, station,
direction and pole height that were in force for each shot. It also writes a compact upload for
finding those corners again, and can print a register of the plots' areas, or show just one plot.

Build it with `stet build`, and run it:

    tmp/main examples/day.gsi --upload tmp/upload.gsi > tmp/corners.csv
    cut -d, -f1-8 tmp/corners.csv

```
point,east,north,height,status,plot,corner,outline
007,1020.000,2000.000,49.700,placed,12/3,1,closed
008,1000.000,2030.000,49.000,placed,12/3,2,closed
009,1025.000,2050.000,50.800,placed,12/3,3,closed
```

Give `-` in place of the file to read standard input. The table comes when the stream ends, since a
later message may correct a shot. `--only` and `--upload` are each refused if given more than once.

| Exit code | Meaning |
|-|-|
| 0 | There's nothing to look into. |
| 1 | The output was written, with warnings about message numbers, REFs, unplaced shots, repeated point numbers or outlines. |
| 2 | The stream or the command line was refused, and nothing was written. |
| 3 | The output couldn't be written. |

## The stream
Each line is a message of words with spaces between them, laid out as in Leica's GSI. In
`21...2+10000000`, `21` says what the word is, the character before the sign is its unit, and the
value follows. A line's first word has the message's number there instead, so `110006+007` is message
6, about point `007`. A number has 8 digits, and a name up to 8 ASCII characters. Both have 16 if the
line begins with `*`. Blank lines and those that begin with `#` are passed over.

The codes, such as UNITS and REF, are our own. No real instrument has been tried, with either the
stream or the upload.

| Unit | Meaning | Name in UNITS |
|-|-|-|
| `.` | whatever UNITS last set | |
| `0`, `6`, `8` | metres, with 3, 4 or 5 decimals | `M` (3 decimals) |
| `1`, `7` | feet, with 3 or 4 decimals | `FT` (3 decimals) |
| `2`, `3` | gon or degrees, with 5 decimals | `GON`, `DEG` |
| `4` | degrees, minutes and seconds, as DDDMMSSs | `DMS` |
| `5` | 6400 mil, with 4 decimals | `MIL` |

| First word | Other words, with optional ones in brackets | What it does |
|-|-|-|
| 41 `UNITS` | 42 length unit, 43 angle unit | Sets the units. |
| 11 station name | 84 east, 85 north, [86 height], [88 instrument height] | Moves the instrument. |
| 41 `REF` | 21 circle reading on face one, and either 44 bearing, or 81 east and 82 north of a known mark | Sets the reference direction. |
| 41 `POLE` | 87 height | Sets the pole height. |
| 11 point number | 21 circle reading, 22 zenith angle, 31 slope distance, [87 pole height from now on] | Takes a shot. |
| 41 `BEGIN` | 42 plot name | Begins an outline, whose corners are the shots and USEs that follow. |
| 41 `USE` | 11 point number | Makes that point the next corner, without a shot. |
| 41 `CLOSE` | | Closes it. The first corner needn't be shot again. |
| 41 `FIXPOLE` | 42 first, [43 last], 87 height | Corrects those shots' pole height. |
| 41 `FIXREF` | 42 first, [43 last], and REF's words | Corrects or supplies their direction, at one station. |
| 41 `RENAME` | 42 shot, 11 new point number | Renumbers a shot, or changes the number that a USE asks for. |
| 41 `VOID` | 42 first, [43 last] | Strikes shots and USEs out. |

A correction names shots by their *message* numbers, since point numbers can repeat. To add one in
the office, append it on a new line with the next message number. Codes may be padded, as in
`000UNITS`. Words 12–19, 51–59 and 71–79 are passed over, and so are a shot's 32, 33 and 81–83.

The first REF after a move also places the shots that were waiting at that station. A second is only
for later shots. A shot with a distance of 0 wasn't measured, and stays unplaced.

A message that can't be understood, or that has no line ending, may have been a move or a correction.
So it's listed, and nothing is written until it's mended or has a `#` before it. Don't leave out a move
or a setting that way: later shots would be worked out from the one before, and the only warning
would be for the gap in the message numbers.

The stream has no checksum, so a digit that turns into another goes unnoticed, and so does the loss of
a name's character or an optional word.

### Neighbouring plots
Shoot each stone once, and USE it in the other plots. In examples/neighbours.gsi, plot 12/4 shares the
side from A to B with plot 12/3:

    410001+UNITS 42....+M 43....+GON
    110002+S1 84....+01000000 85....+02000000 86....+00050000 88....+00001500
    410003+REF 21....+00000000 44....+00000000
    410004+POLE 87....+00001800
    410005+BEGIN 42....+12/3
    110006+A 21....+00000000 22....+10000000 31....+00030000
    110007+B 21....+10000000 22....+10000000 31....+00040000
    110008+C 21....+20000000 22....+10000000 31....+00030000
    110009+D 21....+30000000 22....+10000000 31....+00040000
    410010+CLOSE
    410011+BEGIN 42....+12/4
    410012+USE 11....+B
    410013+USE 11....+A
    110014+S2 84....+01040000 85....+02000000 86....+00050000 88....+00001500
    110015+E 21....+00000000 22....+10000000 31....+00030000
    410016+REF 21....+00000000 44....+00000000
    410017+CLOSE

A USE needs no station or direction. It takes the corner that holds that exact number after all
corrections, even one that's shot later or in another job. It never holds a number itself, isn't a
repeat, and adds nothing to the upload. It gets a warning if it's outside any outline. If no corner
holds its number, or that corner is unplaced, it's `unplaced`, with a warning.

VOID and RENAME name and cover a USE as they do a shot. FIXPOLE and FIXREF pass over one, and are
refused if either end is one.

### REFs that disagree
Each REF is checked against the last shot before it at that station, passing over void shots and USEs.
If that shot's direction still comes from an earlier REF after all corrections, the two REFs should give
the circle's zero the same bearing. If they're more than 0.05 gon apart, the shorter way round, the later
one gets a warning:

    line 18: this REF disagrees with the one on line 16, by more than 0.05 gon

It moves no corner. If the later REF is right, FIXREF the shots that were taken under the earlier one.
A FIXREF of just the last of them clears the warning, so see that it covers them all.

### Breaks in the message numbers
The first message may have any number. Each later one, of any kind, should have one more than the
message before, or 0 or 1 after 9999. A gap, the same number again or a drop gets a warning:

    line 6: message 6 follows message 4: check for lost or resent lines, or a new job

It changes nothing in the table or the upload, so look into it before you stake out:
- **If a line was lost,** restore it. It may have been a move, a setting or a correction.
- **If lines were sent again,** put `#` before the copies. Otherwise a correction may reach only them.
- **If a new job begins,** check that it sets up its own station.

A resent run can't be told from a new job. A lost message 0 can't be seen, and nor can lines that were
lost at either end of the stream.

### Jobs
A drop from 9999, to any number, stays in the same job, and any other drop begins a new one. Settings,
waiting shots, open outlines and point numbers carry over into it.

A correction is refused if either of its ends falls in an earlier job. Correct an earlier job at the
end of its own lines, with its own next message number.

## The output
The table is CSV, with a row for every shot and USE. In a spreadsheet, import `point` and `plot` as
text, or `007` becomes 7 and a name that starts with `=` is run as a formula.

| Columns | What they hold |
|-|-|
| `east`, `north`, `height` | Metres on a flat grid, with no correction for curvature or map scale. A height needs words 86, 87 and 88. |
| `status` | `placed`, `shared` (by a USE), `unplaced` or `void` |
| `plot`, `corner`, `outline` | The plot, the corner's place in it, and whether it's `closed`, `crossed`, `open` or `incomplete` (an unplaced corner, or fewer than three different point numbers) |
| `repeats_line` | The line where another corner got this number first, or where a shared corner got it |
| `line` to `correction_lines` | The lines of the shot, its units, station, direction and pole height, and its corrections. A USE's four settings are blank. |
| `message` | The shot as it was sent |

An outline is judged after all corrections, and without its void shots. A, B, A is `incomplete`, and
A, B, C, A is `closed`, unless its boundary makes it `crossed`.

The upload has a line for each placed shot that isn't a repeat, with its east, north and height in
millimetres. So the first corner keeps a repeated number. To settle a repeat, RENAME one of the two if
they're different stones. If they're the same, VOID one, or put a USE in its place if a plot needs it.

    110001+007 81..10+01020000 82..10+02000000 83..10+00049700

### What the upload may replace
`--upload` replaces an ordinary file only if it's empty or an earlier upload: every line that isn't
blank is readable, and has only words 11 and 81–83. It never replaces the file that this run's output or
warnings go straight into. Otherwise it says what it would overwrite, exits with 2 and writes nothing.
A device or a pipe is written without these checks.

**A pipeline's output file isn't recognised while it's still empty.** So
`--upload c.csv | cut -d, -f1-8 > c.csv` isn't refused, and can leave no table.

### Corners that are struck out
A VOID takes a corner out of its outline, even if the stone is shot again after the CLOSE or in another
plot. So a void shot in an outline gets a warning if, after all corrections, a corner holds its number
and that outline has no other shot or USE of it that isn't void. A void USE gets none.

    line 8: point C is left out of plot 12/3: this shot is void, but another has its number

- **If it's the same stone,** put a USE in the shot's place, with the same message number:
  `410008+USE 11....+C`. Take its VOID away too, or that strikes out the USE, with no warning. To leave
  no gap in the message numbers, make the VOID a RENAME that changes nothing:
  `410011+RENAME 42....+00000008 11....+C`.
- **If the number now means another stone,** RENAME the void shot to a number that no corner has.

There are two limits. **A stone that's shot again under a new number isn't noticed.** And **a distant
check mark that's shot inside an outline is a corner,** so shoot it before the BEGIN or after the CLOSE,
or VOID it.

### The boundary
An outline's boundary joins its corners in order and returns to the first, using the table's east and
north. Void rows are left out. So are check shots, which keep their rows, places and repeat warnings:
- a corner with the same number as the last one kept, and at most 0.100 m from it on the grid;
- then the last one kept, if it matches the first in that way and isn't the first itself.

Any other repeat counts, at its own coordinates.

An outline that would be `closed` is `crossed`, with a warning, if its boundary encloses no area, or if
two sides share any point but the corner where one follows the other. So touching and doubling back
count, but a stone along a straight side is fine.

**Overlaps between plots aren't checked,** and nor are gaps. Each outline is judged alone.

### The register
`--plots` prints a row for every BEGIN, in place of the table. Warnings, refusals, exit codes and the
upload are the same.

    tmp/main examples/neighbours.gsi --plots

```
plot,outline,area,perimeter,points,sides,line
12/3,closed,2400.00,200.000,A B C D,50.000 50.000 50.000 50.000,5
12/4,closed,600.00,120.000,B A E,50.000 40.000 30.000,11
```

| Columns | What they hold |
|-|-|
| `area` | Square metres, worked out exactly and then rounded to two decimals, halves to even |
| `perimeter` | The sum of the printed sides |
| `points` | The boundary's point numbers |
| `sides` | Level lengths in metres, to the nearest millimetre, from the first corner on |
| `line` | The BEGIN's line |

`area`, `perimeter` and `sides` are blank unless the outline is `closed`.

### Just one plot
`--only NAME` shows one plot's rows and warnings. For the second of the two neighbouring plots:

    tmp/main examples/neighbours.gsi --only 12/4 | cut -d, -f1-8

```
point,east,north,height,status,plot,corner,outline
B,1040.000,2000.000,49.700,shared,12/4,1,closed
A,1000.000,2030.000,49.700,shared,12/4,2,closed
E,1040.000,2030.000,49.700,placed,12/4,3,closed
```

It works on the register too:

    tmp/main examples/neighbours.gsi --plots --only 12/3

```
plot,outline,area,perimeter,points,sides,line
12/3,closed,2400.00,200.000,A B C D,50.000 50.000 50.000 50.000,5
```

It takes every outline whose BEGIN has that exact name, so `7` isn't `07`. A plot's lines run from its
BEGIN to its CLOSE. If it's never closed, they stop before the next BEGIN, or at the end of the stream.
- **Rows.** Each shot and USE on those lines has its usual row, even a void one. The whole stream is
  still read, so settings, shared corners and corrections from outside the plot apply.
- **Warnings.** Those on the plot's lines are printed, and so are these, wherever they are:
  - every break in the message numbers, since a lost line may have been the plot's station or a
    correction to it;
  - every REF that disagrees with an earlier one;
  - the repeat of any number that's on one of the plot's rows that isn't void;
  - a stray CLOSE after the plot's CLOSE and before the next BEGIN, since it may have been closed too
    soon.

  The rest are left out. The exit code is 1 if a warning is printed, and 0 if none is.
- **Refusals.** A stream is refused in the same words as without the option. Otherwise, if no BEGIN has
  the name, it says that there's "no plot", exits with 2 and writes nothing. A plot with no corners
  isn't refused.
- **The upload** is still the whole day's, so run without `--only` to see all the warnings about it.

## What's proved, and what's tested
The program works in stages: it reads the lines, follows the messages, places the corners, judges the
outlines and prints. Each rule below is proved for its own stage, provided that the run doesn't crash.
For all of them, these jobs are **only tested**:
- splitting the stream into lines, and handing the options and each stage's results to the next;
- recording each BEGIN and CLOSE in its place, and making one outline for every BEGIN;
- writing out the cells, the warnings and the upload, and so that the upload matches the table;
- the line that each warning is given, the warnings' order, and the exit code.

These are **proved**, except where they say otherwise:
- **Values.** Each length and angle comes from the word that's given for it above, without rounding,
  in the word's own unit or else that of the UNITS in force. Point numbers keep their exact text.
  Splitting a line into words, reading their digits, and telling which code or unit is named are only
  tested.
- **Settings.** A message replaces the setting that it gives and leaves the others, except that a move
  ends the direction. A shot is stored with the settings in force and the lines that gave them, and
  replaces no other shot. Once it has a direction, nothing but a correction changes it.
- **Moves.** A direction from before a move is never used after it. Of the shots already taken, a REF
  reaches just those that are waiting at its own station. A FIXREF never covers two stations. Finding
  the REFs that disagree is only tested.
- **Message numbers.** Every break is found once, with its line and its two numbers, and an unbroken
  stream has none.
- **Corrections.** A correction makes its change to every shot from its first to its last, adds its
  line to them, and changes no other shot and no setting in force. It reaches at most 9,999 message
  numbers back, and never changes a shot of another job. No message alters a shot's readings or
  station, or brings a void shot back. VOID and RENAME cover a USE as they do a shot, and FIXPOLE and
  FIXREF never change one.
- **Refusals.** A readable line is refused exactly when it's a REF or a correction that NOTES.md rules
  out, or a FIXREF across a move. After any line is refused, no table, register or upload is written.
  Telling which lines are readable, are comments or have no ending is only tested.
- **Files.** No file but the upload is written, and only after a check on the file that it would
  replace. What that check refuses is only tested, on generated files and on real ones.
- **Placing.** A shot gets coordinates exactly when it has a station, a direction and a distance, and
  isn't void. It gets a height exactly when it also has the heights of the station, the instrument and
  the pole. That the east, north and height are the right figures is only tested.
- **Repeats.** Of two shots that have one number and aren't void, the one that got it later is marked
  as a repeat and given a warning. The upload is given every placed shot that isn't a repeat, and no
  number twice. Each number has the position of the corner that had it first.
- **Shared corners.** A USE that isn't void has the position of the corner that holds its number, and
  is unplaced only if there's no such corner, or that corner is unplaced. The upload is given the very
  same position for that number. A USE is never a repeat, and adds nothing to the upload.
- **Outlines in the table.** A row says `closed` only if it lies between its plot's BEGIN and a CLOSE.
  Leaving out void ones, the corners there are all placed or shared, and have at least three different
  point numbers. These are only tested: that every such outline is `closed` or `crossed`, the numbers
  in the `corner` column, the outlines' own warnings, and that the table and the register agree.
- **Struck-out corners.** If a shot in an outline has a number that a corner still holds, then either
  that outline has a shot or USE of the number that isn't void, or there's a warning for the shot's
  line. What the warning says, and that no other VOID draws one, are only tested.
- **Boundaries in the register.** If an outline is `closed`, no two sides of its boundary share any
  point but the corner where one follows the other. No other outline has an area. These are only
  tested: which corners make up the boundary, that a `crossed` one really crosses or touches itself,
  and that a `closed` one encloses some area.
- **Areas.** An area is the exact one from the corners' coordinates, to the nearest hundredth with
  halves to even. It's the same from any starting corner, in either direction, and anywhere on the
  grid. A side's length is right to the nearest millimetre. Listing the sides and adding them up are
  only tested.
- **One plot.** `--only` picks just the plot's lines, as "Just one plot" describes them. A name is
  refused exactly when no BEGIN has it, and then nothing is written. Each corner or outline on those
  lines has its row, in order, and no other does. Picking a row doesn't change its text. Every warning
  on those lines is kept for printing, as is that of every break, every disagreement that's found between
  REFs, and every repeat of a number on the plot's rows that aren't void. These are only tested: which
  other warnings bear on the plot, and that the option changes no corner, no outline and nothing in the
  upload.

The tests compare every column, warning, exit code and upload with a slow model, on generated days,
both whole and a plot at a time. The days have every kind of message, every unit, corrections that have
to be refused, and message numbers that wrap, start again, repeat and skip. Lines that begin with `*`
and damaged lines have tests of their own, and another test cuts the power while the upload is saved.
Arithmetic, indexes and the order of the lines are checked as the program runs. The check for crossings
is compared with a slow model too, on every boundary of up to five corners on a 3 by 3 grid, and on
longer, generated ones.

The whole stream is held in memory. A million shots take about 2 seconds and 0.6 GB, or nearly twice as
long and 0.8 GB with a break at every message. A boundary of 10,000 corners takes about half a second
at worst. That grows with the square of the number of sides that one north-south line meets, so a
circle of a million corners takes 2 seconds, but an upright square of 200,000 takes 8.
