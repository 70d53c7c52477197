# Field Survey Stream Decoder

This command is for a village team that resurveys farmland. Their instrument sends a stream of terse
messages, which give angles and distances, but not the coordinates that the team needs. The decoder
turns a day's stream into a table of plot corners, using the units, station, direction and pole height
that were in force for each shot. It also writes an upload, which is a small file that the instrument
uses to find those corners again. It can print a register of the plots' areas, or show just one plot.

- [Decoding a day](#decoding-a-day) shows how to run it.
- [The stream](#the-stream) and [The output](#the-output) describe what goes in and what comes out.
- [Mending a day](#mending-a-day) says what to do about a warning or a refusal.
- [Limits](#limits) lists what the program can't notice or protect you from.
- [What's proved, and what's tested](#whats-proved-and-whats-tested) says how far it has been checked.

## Decoding a day
Run `stet build` in this folder, which writes the program to tmp/main. In the examples, `$` marks a
command to run there.

This day sets the units, a station, its reference direction and the pole height. It shoots the three
corners of plot 12/3, moving to a second station for the last one. Its last line corrects the pole
height of message 7, which is the shot of point 008.

```
$ cat examples/day.gsi
410001+UNITS 42....+M 43....+GON
110002+S1 84....+01000000 85....+02000000 86....+00050000 88....+00001500
410003+REF 21....+00000000 44....+10000000
410004+POLE 87....+00001800
410005+BEGIN 42....+12/3
110006+007 21....+00000000 22....+10000000 31....+00020000
110007+008 21....+30000000 22....+10000000 31....+00030000
110008+S2 84....+01050000 85....+02050000 86....+00051000 88....+00001600
110009+009 21....+05000000 22....+10000000 31....+00025000
410010+REF 21....+00000000 81....+01000000 82....+02000000
410011+CLOSE
410012+FIXPOLE 42....+00000007 87....+00002500
```

Decode it, and then look at the table's first eight columns and at the upload:

```
$ tmp/main examples/day.gsi --upload tmp/upload.gsi > tmp/corners.csv
$ cut -d, -f1-8 tmp/corners.csv
point,east,north,height,status,plot,corner,outline
007,1020.000,2000.000,49.700,placed,12/3,1,closed
008,1000.000,2030.000,49.000,placed,12/3,2,closed
009,1025.000,2050.000,50.800,placed,12/3,3,closed
$ cat tmp/upload.gsi
110001+007 81..10+01020000 82..10+02000000 83..10+00049700
110002+008 81..10+01000000 82..10+02030000 83..10+00049000
110003+009 81..10+01025000 82..10+02050000 83..10+00050800
```

Give `-` in place of the file to read standard input. `--plots` prints [the register](#the-register) in
place of the table, and `--only NAME` shows [just one plot](#just-one-plot). `--only` and `--upload` are
each refused if given more than once, but `--plots` isn't. Warnings go to standard error.

| Exit code | Meaning |
|-|-|
| 0 | There's nothing to look into. |
| 1 | The output was written, with warnings about message numbers, REFs, unplaced shots, repeated point numbers or outlines. |
| 2 | The stream or the command line was refused, and nothing was written. |
| 3 | The output couldn't be written. |

## The stream
Each line is a message of words with spaces between them, laid out as in Leica's GSI. In
`21...2+10000000`, `21` says what the word is, the character before the sign is its unit, and the
value follows. A line's first word has the message's number there instead, so `110006+007` is message
6, about point `007`. A number has 8 digits, and a name up to 8 ASCII characters. Both have 16 if the
line begins with `*`. Blank lines and those that begin with `#` are passed over.

| Unit | Meaning | Name in UNITS |
|-|-|-|
| `.` | whatever UNITS last set | |
| `0`, `6`, `8` | metres, with 3, 4 or 5 decimals | `M` (3 decimals) |
| `1`, `7` | feet, with 3 or 4 decimals | `FT` (3 decimals) |
| `2`, `3` | gon or degrees, with 5 decimals | `GON`, `DEG` |
| `4` | degrees, minutes and seconds, as DDDMMSSs | `DMS` |
| `5` | 6400 mil, with 4 decimals | `MIL` |

| First word | Other words, with optional ones in brackets | What it does |
|-|-|-|
| 41 `UNITS` | 42 length unit, 43 angle unit | Sets the units. |
| 11 station name | 84 east, 85 north, [86 height], [88 instrument height] | Moves the instrument. |
| 41 `REF` | 21 circle reading on face one, and either 44 bearing, or 81 east and 82 north of a known mark | Sets the reference direction. |
| 41 `POLE` | 87 height | Sets the pole height. |
| 11 point number | 21 circle reading, 22 zenith angle, 31 slope distance, [87 pole height from now on] | Takes a shot. |
| 41 `BEGIN` | 42 plot name | Begins an outline, whose corners are the shots and USEs that follow. |
| 41 `USE` | 11 point number | Makes that point the next corner, without a shot. |
| 41 `CLOSE` | | Closes the outline. The first corner needn't be shot again. |
| 41 `FIXPOLE` | 42 first, [43 last], 87 height | Corrects those shots' pole height. |
| 41 `FIXREF` | 42 first, [43 last], and REF's words | Corrects or supplies their direction, at one station. |
| 41 `RENAME` | 42 shot, 11 new point number | Renumbers a shot, or changes the number that a USE asks for. |
| 41 `VOID` | 42 first, [43 last] | Strikes shots and USEs out. |

The last four are corrections. They name shots by their *message* numbers, since point numbers can
repeat. A FIXREF is refused if there's a move between its ends. Codes may be padded, as in `000UNITS`.
Words 12–19, 51–59 and 71–79 are passed over, and so are a shot's 32, 33 and 81–83.

The first REF after a move also places the shots that were waiting at that station. A second is only
for later shots. A shot with a distance of 0 wasn't measured, and stays unplaced.

### Message numbers and jobs
The first message may have any number. Each later one, of any kind, should have one more than the
message before, or 0 or 1 after 9999. A gap, the same number again or a drop is a *break*, and gets a
warning.

A stream can hold several *jobs*. A drop from 9999, to any number, stays in the same job, and any other
drop begins a new one. Settings, waiting shots, open outlines and point numbers carry over into it. A
correction is refused if either of its ends falls in an earlier job.

### Neighbouring plots
Shoot each stone once, and USE it in the other plots. Here plot 12/4 shares the side from A to B with
plot 12/3:

```
$ cat examples/neighbours.gsi
410001+UNITS 42....+M 43....+GON
110002+S1 84....+01000000 85....+02000000 86....+00050000 88....+00001500
410003+REF 21....+00000000 44....+00000000
410004+POLE 87....+00001800
410005+BEGIN 42....+12/3
110006+A 21....+00000000 22....+10000000 31....+00030000
110007+B 21....+10000000 22....+10000000 31....+00040000
110008+C 21....+20000000 22....+10000000 31....+00030000
110009+D 21....+30000000 22....+10000000 31....+00040000
410010+CLOSE
410011+BEGIN 42....+12/4
410012+USE 11....+B
410013+USE 11....+A
110014+S2 84....+01040000 85....+02000000 86....+00050000 88....+00001500
110015+E 21....+00000000 22....+10000000 31....+00030000
410016+REF 21....+00000000 44....+00000000
410017+CLOSE
```

A USE needs no station or direction. It takes the corner that holds that exact number after all
corrections, even one that's shot later or in another job. It never holds a number itself, isn't a
repeat, and adds nothing to the upload. It gets a warning if it's outside any outline. If no corner
holds its number, or that corner is unplaced, it's `unplaced`, with a warning.

VOID and RENAME name and cover a USE as they do a shot. FIXPOLE and FIXREF pass over one, and are
refused if either end is one.

## The output
### The table
The table is CSV, with a row for every shot and USE.

| Columns | What they hold |
|-|-|
| `point` | The point number, after any RENAME |
| `east`, `north`, `height` | Metres. A height needs words 86, 87 and 88. |
| `status` | `placed`, `shared` (by a USE), `unplaced` or `void` |
| `plot`, `corner`, `outline` | The plot, the corner's place in it, and whether it's `closed`, `crossed`, `open` or `incomplete` (an unplaced corner, or fewer than three different point numbers) |
| `repeats_line` | The line where another corner got this number first, or where a shared corner got it |
| `line` to `correction_lines` | The lines of the shot, its units, station, direction and pole height, and its corrections. A USE's four settings are blank. |
| `message` | The shot as it was sent |

An outline is judged after all corrections, and without its void shots. A, B, A is `incomplete`, and
A, B, C, A is `closed`, unless its boundary makes it `crossed`.

### The upload
The upload has a line for each placed shot that isn't a repeat, with its east, north and height in
millimetres. So the first corner keeps a repeated number.

`--upload` replaces an ordinary file only if it's empty or an earlier upload: every line that isn't
blank is readable, and has only words 11 and 81–83. It never replaces the file that this run's output or
warnings go straight into. Otherwise it says what it would overwrite, exits with 2 and writes nothing.
A device or a pipe is written without these checks.

### The boundary
An outline's boundary joins its corners in order and returns to the first, using the table's east and
north. Void rows are left out. So are check shots, which keep their rows, places and repeat warnings. A
check shot is:
- a corner with the same number as the last one kept, and at most 0.100 m from it on the grid;
- then the last one kept, if it matches the first in that way and isn't the first itself.

Any other repeat counts, at its own coordinates.

An outline that would be `closed` is `crossed`, with a warning, if its boundary encloses no area, or if
two sides share any point but the corner where one follows the other. So touching and doubling back
count, but a stone along a straight side is fine.

### The register
`--plots` prints a row for every BEGIN, in place of the table. Warnings, refusals, exit codes and the
upload are the same.

```
$ tmp/main examples/neighbours.gsi --plots
plot,outline,area,perimeter,points,sides,line
12/3,closed,2400.00,200.000,A B C D,50.000 50.000 50.000 50.000,5
12/4,closed,600.00,120.000,B A E,50.000 40.000 30.000,11
```

| Columns | What they hold |
|-|-|
| `area` | Square metres, worked out exactly and then rounded to two decimals, halves to even |
| `perimeter` | The sum of the printed sides |
| `points` | The boundary's point numbers |
| `sides` | Level lengths in metres, to the nearest millimetre, from the first corner on |
| `line` | The BEGIN's line |

`area`, `perimeter` and `sides` are blank unless the outline is `closed`.

### Just one plot
`--only NAME` shows one plot's rows and warnings, in the table or in the register:

```
$ tmp/main examples/neighbours.gsi --only 12/4 | cut -d, -f1-8
point,east,north,height,status,plot,corner,outline
B,1040.000,2000.000,49.700,shared,12/4,1,closed
A,1000.000,2030.000,49.700,shared,12/4,2,closed
E,1040.000,2030.000,49.700,placed,12/4,3,closed
$ tmp/main examples/neighbours.gsi --plots --only 12/3
plot,outline,area,perimeter,points,sides,line
12/3,closed,2400.00,200.000,A B C D,50.000 50.000 50.000 50.000,5
```

It takes every outline whose BEGIN has that exact name, so `7` isn't `07`. A plot's lines run from its
BEGIN to its CLOSE. If it's never closed, they stop before the next BEGIN, or at the end of the stream.
- **Rows.** Each shot and USE on those lines has its usual row, even a void one. The whole stream is
  still read, so settings, shared corners and corrections from outside the plot apply.
- **Warnings.** Those on the plot's lines are printed, and so are these, wherever they are:
  - every break in the message numbers, since a lost line may have been the plot's station or a
    correction to it;
  - every REF that disagrees with an earlier one;
  - the repeat of any number that's on one of the plot's rows that isn't void;
  - a stray CLOSE after the plot's CLOSE and before the next BEGIN, since it may have been closed too
    soon.

  The rest are left out. The exit code is 1 if a warning is printed, and 0 if none is.
- **Refusals.** A stream is refused in the same words as without the option. Otherwise, if no BEGIN has
  the name, it says that there's "no plot", exits with 2 and writes nothing. A plot with no corners
  isn't refused.
- **The upload** is still the whole day's, so run without `--only` to see all the warnings about it.

## Mending a day
Look into every warning before you stake out. To mend a day, edit its stream and decode it again. To
add a correction, append it on a new line with the next message number. For an earlier job, put it at
the end of that job's own lines, with that job's next number.

### A line is refused
A message that can't be understood, or that has no line ending, may have been a move or a correction.
So it's listed, and nothing is written until it's mended or has a `#` before it. Don't leave out a move
or a setting that way: later shots would be worked out from the one before, and the only warning
would be for the gap in the message numbers.

### The message numbers break
The warning says which message follows which. It changes nothing in the table or the upload.
- **If a line was lost,** restore it. It may have been a move, a setting or a correction.
- **If lines were sent again,** put `#` before the copies. Otherwise a correction may reach only them.
- **If a new job begins,** check that it sets up its own station.

### A REF disagrees with an earlier one
Each REF is checked against the last shot before it at that station, passing over void shots and USEs.
If that shot's direction still comes from an earlier REF after all corrections, the two REFs should give
the circle's zero the same bearing. If they're more than 0.05 gon apart, the shorter way round, the later
one gets a warning, which moves no corner.

If the later REF is right, FIXREF the shots that were taken under the earlier one. A FIXREF of just the
last of them clears the warning, so see that it covers them all.

### A point number is repeated
- **If they're different stones,** RENAME one of the two.
- **If they're the same stone,** VOID one of them. If a plot needs that one,
  [put a USE in its place](#putting-a-use-in-a-shots-place) instead.

### A corner is left out of its plot
A VOID takes a corner out of its outline, even if the stone is shot again after the CLOSE or in another
plot. So a void shot in an outline gets a warning if, after all corrections, a corner holds its number
and that outline has no other shot or USE of it that isn't void. A void USE gets none. In this day, C is
struck out and shot again after the CLOSE:

```
$ tmp/main examples/struck_out.gsi --plots
line 8: point C is left out of plot 12/3: this shot is void, but another has its number
plot,outline,area,perimeter,points,sides,line
12/3,closed,1200.00,180.000,A B D,50.000 80.000 50.000,5
```

- **If it's the same stone,** put a USE in the shot's place, as below.
- **If the number now means another stone,** RENAME the void shot to a number that no corner has.

### Putting a USE in a shot's place
Take all three steps, since nothing warns you if you leave out the second or the third.
1. Replace the shot with a USE that has the same message number.
2. If a VOID struck the shot out, take that away too, or it strikes out the USE. To leave no gap in the
   message numbers, make it a RENAME that changes nothing.
3. **If the shot had word 87, the later shots lose that pole height.** To keep their heights, move the
   word to the next shot's line. Don't if that shot has its own word 87, or a POLE comes before it. If
   a UNITS comes between the two, give the word its own unit.

Here are those steps for the day above. Without the third, D would be 49.700 high in place of 49.000,
with exit code 0.

```
$ diff examples/struck_out.gsi examples/mended.gsi
8,9c8,9
< 110008+C 21....+20000000 22....+10000000 31....+00033000 87....+00002500
< 110009+D 21....+30000000 22....+10000000 31....+00040000
---
> 410008+USE 11....+C
> 110009+D 21....+30000000 22....+10000000 31....+00040000 87....+00002500
11c11
< 410011+VOID 42....+00000008
---
> 410011+RENAME 42....+00000008 11....+C
$ tmp/main examples/mended.gsi | cut -d, -f1-8
point,east,north,height,status,plot,corner,outline
A,1000.000,2030.000,49.700,placed,12/3,1,closed
B,1040.000,2000.000,49.700,placed,12/3,2,closed
C,1000.000,1970.000,49.000,shared,12/3,3,closed
D,960.000,2000.000,49.000,placed,12/3,4,closed
C,1000.000,1970.000,49.000,placed,,,
```

## Limits
**No real instrument has been tried,** with either the stream or the upload. The codes, such as UNITS
and REF, are our own. Coordinates are on a flat grid, with no correction for curvature or map scale.

These mistakes aren't noticed:
- The stream has no checksum, so a digit can turn into another, and a name's character or an optional
  word can be lost.
- A lost message 0 can't be seen, and nor can lines that were lost at either end of the stream. A resent
  run can't be told from a new job.
- A corner that's struck out, and shot again under a new number, is left out of its plot with no warning.
- A distant check mark that's shot inside an outline is a corner. Shoot it before the BEGIN or after the
  CLOSE, or VOID it.
- Overlaps and gaps between plots aren't checked, since each outline is judged alone.

These can lose work:
- The table comes only when the stream ends, since a later message may correct a shot. A live stream
  that's interrupted writes nothing, so save it to a file first.
- A day with nothing placed replaces an earlier upload with an empty one.
- A pipeline's output file isn't recognised while it's still empty. So a command that ends in
  `--upload c.csv | cut -d, -f1-8 > c.csv` isn't refused, and can leave no table.
- A spreadsheet turns `007` into 7, and runs a name that starts with `=` as a formula. Import `point`
  and `plot` as text.

The whole stream is held in memory. A million shots take about 2 seconds and 0.6 GB, or nearly twice as
long and 0.8 GB with a break at every message. A boundary of 10,000 corners takes about half a second
at worst. That grows with the square of the number of sides that one north-south line meets, so a
circle of a million corners takes 2 seconds, but an upright square of 200,000 takes 8.

## What's proved, and what's tested
The program works in stages: it reads the lines, follows the messages, places the corners, judges the
outlines and prints. A proof covers every input to its own stage, provided that the run doesn't crash.
`stet prove` checks the proofs, and `stet test --scripts` runs the tests.

### Proved
- **Values.** Each length and angle comes from the right word, in the right unit, without rounding.
  Point numbers keep their exact text.
- **Settings.** A shot is stored with the settings in force, and a direction from before a move is never
  used after it. Once a shot has a direction, only a correction changes it.
- **Message numbers.** Every break is found once, and an unbroken stream has none.
- **Corrections.** A correction changes just the shots that it covers, and never one of another job. No
  message alters a shot's readings or station, or brings a void shot back.
- **Refusals.** A readable line is refused exactly when it's a REF or a correction that this page or
  NOTES.md rules out. After a line is refused, no table, register or upload is written.
- **Placing.** A shot gets coordinates exactly when it has a station, a direction and a distance, and
  isn't void. A height that wasn't given is never taken for zero.
- **Repeats.** Of two shots that have one number and aren't void, the one that got it later is marked as
  a repeat and given a warning. The upload is given every placed shot that isn't a repeat, and no number
  twice.
- **Shared corners.** A shared corner has the position of the corner that holds its number, and the
  upload is given that same position. A USE is unplaced only if that corner is missing or unplaced.
- **Outlines.** The table says `closed` only between a BEGIN and its CLOSE, where the corners are all
  placed or shared and have at least three different numbers. In the register, only a `closed` outline
  has an area, and its boundary never crosses or touches itself.
- **Struck-out corners.** If a VOID leaves an outline without a number that was shot for it, and a corner
  still holds that number, there's a warning for the shot's line.
- **Areas.** An area is the exact one, rounded, and is the same from any starting corner, in either
  direction and anywhere on the grid. A side's length is right to the nearest millimetre.
- **One plot.** `--only` picks just the plot's rows, and doesn't change their text. It keeps the warnings
  on the plot's lines, every break, every disagreement that's found between REFs, and every repeat of a
  number on its rows that aren't void.
- **Files.** No file but the upload is written, and only after a check on the file that it would replace.

### Only tested
The proofs rely on these jobs, or stop short of them.

| Stage | What's only tested |
|-|-|
| Reading | Splitting the stream into lines and words, and reading their digits, codes and unit names. Telling which lines are readable, are comments or have no ending. |
| Placing | **That the east, north and height are the right figures.** Finding the REFs that disagree. |
| Outlines | Recording each BEGIN and CLOSE, and making one outline for every BEGIN. Numbering its corners, and picking those of its boundary. That a good outline is `closed`, a `crossed` one really crosses or touches itself, and a `closed` one encloses some area. |
| Warnings | Their words, lines and order, and the exit code. The outlines' own warnings, and that no other VOID draws one. Which other warnings bear on one plot. |
| Writing | The text of the cells and the upload, and so that the upload and the register agree with the table. Listing the sides and adding them up. Which files the upload refuses to replace. |
| Between the stages | Handing on the options and each stage's results, and so that `--only` changes no corner, no outline and nothing in the upload. |

The tests compare every column, warning, exit code and upload with a slow model, on generated days,
both whole and a plot at a time. The days have every kind of message, every unit, corrections that have
to be refused, and message numbers that wrap, start again, repeat and skip. The check for crossings has
a slow model too. Other tests try wide and damaged lines, real files and pipes, and a power cut while
the upload is saved. Arithmetic, indexes and the order of the lines are checked as the program runs.

## Working on the program
src/main.stet runs the stages in order, and is the place to start reading. A module's own tests are in
the .tests file beside it. Those that run the whole program are in src/scenes/, with a file for each
subject, and the scripts in test/ try the built program on real files and large days. NOTES.md has the
rules that must always hold, and the finer ones that this page leaves out.
