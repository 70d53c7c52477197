# Field Survey Stream Decoder

Turns a surveying instrument's output into a table of plot corners, using the units, station,
direction and pole height that were in force for each shot. It also writes a compact upload for
finding those corners again.

Build it with `stet build`, and run it:

    tmp/main examples/day.gsi --upload tmp/upload.gsi > tmp/corners.csv
    cut -d, -f1-8 tmp/corners.csv

```
point,east,north,height,status,plot,corner,outline
007,1020.000,2000.000,49.700,placed,12/3,1,closed
008,1000.000,2030.000,49.000,placed,12/3,2,closed
009,1025.000,2050.000,50.800,placed,12/3,3,closed
```

Give `-` in place of the file to read standard input. The table comes when the stream ends, since a
later message may correct a shot.

| Exit code | Meaning |
|-|-|
| 0 | There's nothing to look into. |
| 1 | The output was written, with warnings about message numbers, unplaced shots, repeated point numbers or outlines. |
| 2 | The stream or the command line was refused, and nothing was written. |
| 3 | The output couldn't be written. |

## The stream
Each line is a message of words with spaces between them, laid out as in Leica's GSI. In
`21...2+10000000`, `21` says what the word is, the character before the sign is its unit, and the
value follows. A line's first word has the message's number there instead, so `110006+007` is message
6, about point `007`. A number has 8 digits, and a name up to 8 ASCII characters. Both have 16 if the
line begins with `*`. Blank lines and those that begin with `#` are passed over.

The codes, such as UNITS and REF, are our own. No real instrument has been tried, with either the
stream or the upload.

| Unit | Meaning | Name in UNITS |
|-|-|-|
| `.` | whatever UNITS last set | |
| `0`, `6`, `8` | metres, with 3, 4 or 5 decimals | `M` (3 decimals) |
| `1`, `7` | feet, with 3 or 4 decimals | `FT` (3 decimals) |
| `2`, `3` | gon or degrees, with 5 decimals | `GON`, `DEG` |
| `4` | degrees, minutes and seconds, as DDDMMSSs | `DMS` |
| `5` | 6400 mil, with 4 decimals | `MIL` |

| First word | Other words, with optional ones in brackets | What it does |
|-|-|-|
| 41 `UNITS` | 42 length unit, 43 angle unit | Sets the units. |
| 11 station name | 84 east, 85 north, [86 height], [88 instrument height] | Moves the instrument. |
| 41 `REF` | 21 circle reading on face one, and either 44 bearing, or 81 east and 82 north of a known mark | Sets the reference direction. |
| 41 `POLE` | 87 height | Sets the pole height. |
| 11 point number | 21 circle reading, 22 zenith angle, 31 slope distance, [87 pole height from now on] | Takes a shot. |
| 41 `BEGIN` | 42 plot name | Begins an outline, whose corners are the shots that follow. |
| 41 `CLOSE` | | Closes it. The first corner needn't be shot again. |
| 41 `FIXPOLE` | 42 first, [43 last], 87 height | Corrects those shots' pole height. |
| 41 `FIXREF` | 42 first, [43 last], and REF's words | Corrects or supplies their direction, at one station. |
| 41 `RENAME` | 42 shot, 11 new point number | Renumbers a shot. |
| 41 `VOID` | 42 first, [43 last] | Strikes shots out. |

A correction names shots by their *message* numbers, since point numbers can repeat. To add one in
the office, append it on a new line with the next message number. Codes may be padded, as in
`000UNITS`. Words 12–19, 51–59 and 71–79 are passed over, and so are a shot's 32, 33 and 81–83.

The first REF after a move also places the shots that were waiting at that station. A second is only
for later shots. A shot with a distance of 0 wasn't measured, and stays unplaced.

A message that can't be understood, or that has no line ending, may have been a move or a correction.
So it's listed, and nothing is written until it's mended or has a `#` before it. Don't leave out a move
or a setting that way: later shots would be worked out from the one before, and the only warning
would be for the gap in the message numbers.

The stream has no checksum, so a digit that turns into another goes unnoticed, and so does the loss of
a name's character or an optional word.

### Breaks in the message numbers
The first message may have any number. Each later one, of any kind, should have one more than the
message before, or 0 or 1 after 9999. A gap, the same number again or a drop gets a warning:

    line 6: message 6 follows message 4: check for lost or resent lines, or a new job

It changes nothing in the table or the upload, so look into it before you stake out:
- **If a line was lost,** restore it. It may have been a move, a setting or a correction.
- **If lines were sent again,** put `#` before the copies. Otherwise a correction may reach only them.
- **If a new job begins,** check that it sets up its own station.

A resent run can't be told from a new job. A lost message 0 can't be seen, and nor can lines that were
lost at either end of the stream.

### Jobs
A drop from 9999, to any number, stays in the same job, and any other drop begins a new one. Settings,
waiting shots, open outlines and point numbers carry over into it.

A correction is refused if either of its ends falls in an earlier job. Correct an earlier job at the
end of its own lines, with its own next message number.

## The output
The table is CSV, with a row for every shot. In a spreadsheet, import `point` and `plot` as text, or
`007` becomes 7 and a name that starts with `=` is run as a formula.

| Columns | What they hold |
|-|-|
| `east`, `north`, `height` | Metres on a flat grid, with no correction for curvature or map scale. A height needs words 86, 87 and 88. |
| `status` | `placed`, `unplaced` or `void` |
| `plot`, `corner`, `outline` | The plot, the corner's place in it, and whether it's `closed`, `open` or `incomplete` (an unplaced corner, or fewer than three different point numbers) |
| `repeats_line` | The line where another corner got this number first |
| `line` to `correction_lines` | The lines of the shot, its units, station, direction and pole height, and its corrections |
| `message` | The shot as it was sent |

An outline is judged after all corrections, and without its void shots. A, B, A is `incomplete`, and
A, B, C, A is `closed`.

The upload has a line for each placed shot that isn't a repeat, with its east, north and height in
millimetres. So the first corner keeps a repeated number. To settle a repeat, RENAME or VOID one of
the two.

    110001+007 81..10+01020000 82..10+02000000 83..10+00049700

## What's proved, and what's tested
These are proved, for the calls that don't panic:
- **Values.** Each length and angle comes from the word that's given for it above, without rounding,
  in the word's own unit or else that of the UNITS in force. Point numbers keep their exact text.
  Splitting a line into words, reading their digits, and telling which code or unit is named are only
  tested.
- **Settings.** A message replaces the setting that it gives, along with its line, and leaves the
  others, except that a move ends the direction. A shot is stored with the settings in force, and
  replaces no other. Once it has a direction, nothing but a correction changes it.
- **Moves.** A direction from before a move is never used after it. Of the shots already taken, a REF
  reaches just those that are waiting at its own station. A FIXREF never covers two stations.
- **Message numbers.** Every break is noted once, with its line and its two numbers, and an unbroken
  stream has none. Printing a warning for each is only tested.
- **Corrections.** One makes its change to every shot between its ends, adds its line to them, and
  changes no other shot and no setting in force. Its ends are shots at most 9,999 message numbers back,
  counting messages of every kind, and it never changes a shot of another job. No message alters a
  shot's readings or station, or brings a void shot back.
- **Refusals.** A line that's been read is refused exactly when it's a REF or a correction that
  NOTES.md rules out. After any line is refused, neither the table nor the upload is written. Which
  lines can be read, which are comments, and noticing an unended one are only tested.
- **Files.** No file but the upload is written, and not before it's been checked for a stream or the
  table. Recognizing those is only tested.
- **Placing.** A shot gets coordinates exactly when it has a station, a direction and a distance, and
  isn't void. It gets a height exactly when it also has all three heights. The trigonometry and the
  rounding are only tested.
- **Repeats.** Of any two corners with one number, the one that got it later is marked as a repeat and
  given a warning. No number is chosen for the upload twice, the position that's chosen is that of the
  corner that had it first, and every placed corner that isn't a repeat is chosen.
- **Outlines.** A corner's outline is `closed` only if it lies between its plot's BEGIN and a CLOSE,
  and the shots there that aren't void are all placed and have three different point numbers. That
  every such outline is `closed` is only tested, as are the corners' places and the warnings.

The proofs stop there. Noting which shots a BEGIN or a CLOSE comes between, passing each stage's
results to the next, and writing the table, the warnings and the upload are only tested, and so is the
rule that the upload matches the table.

The tests compare every column, warning, exit code and upload with a slow model, on generated days.
Those have every kind of message, every unit, corrections that have to be refused, and message numbers
that wrap, start again, repeat and skip. Lines that begin with `*` and damaged lines have tests of their
own, and another test cuts the power while the upload is saved. Arithmetic, indexes and the order of
the lines are checked as the program runs.

The whole stream is held in memory. A million shots take about 2 seconds and 0.6 GB, or nearly twice as
long and 0.8 GB with a break at every message.
