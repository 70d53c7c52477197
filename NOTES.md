# Notes

## Rules that must always hold
1. A shot is worked out with the units, station, direction and pole height that were in force for
   it. A later setting never moves a corner that's already placed.
2. A shot taken after a move has no coordinates until a direction is recorded for that station. It
   never borrows the direction of another.
3. A correction changes only the shots it covers, and never a shot of another job.
4. A point number comes out exactly as it went in: 7, 07 and 7A are three corners.
5. A repeated number never silently replaces an earlier corner.
6. The upload leads back to exactly the coordinates that the table shows, for a shared corner too.
7. A message that can't be understood is never skipped or guessed at.
8. Whenever a table is written, every break in the message numbers has its warning, and an unbroken
   stream has none.
9. Only a closed outline has an area. It has at least three different point numbers, all its corners
   are placed or shared, and its boundary never crosses or touches itself.
10. A boundary's area is the same from any starting corner, in either direction, anywhere on the grid.
11. `--only` prints each of the chosen plot's rows exactly as it is without the option. It never hides
    a warning of that plot, or a repeat of a number that the plot uses.
12. A VOID never silently takes from a plot a shot corner whose number is still held.
13. An upload never replaces a file's contents unless they're an earlier upload.

## Other rules
These are the ones that neither SPEC.md nor README.md gives.

### Values and settings
- A foot is the international one, 0.3048 m. Half a millimetre is rounded to the even one.
- An angle runs from 0 to a full turn, and a length is within a million kilometres of 0. A shot's
  distance can't be negative, and nor can the sign before a name, a code or a unit.
- `units_line` is the UNITS in force, whether or not it was used.
- Every station message is a move, even to the same coordinates. The pole height outlasts a move.
- A station isn't a corner: it has no row, isn't uploaded, and its name doesn't count as a repeat.
- A REF or a FIXREF is refused if there's no station for it, or if its mark is at the station: under
  a millimetre from it in both east and north.
- In comparing two REFs, a shot with no distance counts, and a shot is void if any VOID strikes it out,
  even a later one.

### Corrections
- Message numbers may start again: a message of any kind begins a new round if its number is lower
  than the one before. A correction counts back from its own number, so an end that's higher lies in
  the round before, and any other in its own. It reaches back at most 9,999 numbers. If an end is
  missing from its round, an earlier round's shot is never taken for it.
- A correction is refused if an end isn't an earlier shot of its own job, if two shots in a row have
  an end's message number, even in two jobs, or if its ends are reversed. If either end counts back
  into an earlier job, that's the reason given, whether or not it's a shot there.
- In finding any correction's ends, a USE counts as a shot, so it can be one of the two in a row. Even
  a void USE can't be the end of a FIXPOLE or a FIXREF.
- Where corrections overlap, the later holds.
- A line that can't be read isn't counted, so a correction that depends on it may be refused too,
  until the line is mended.

### Corners and outlines
- A point number belongs to the corner that got it first, by a shot or by a RENAME, even while that
  corner is unplaced. Only a VOID or a RENAME of that corner passes the number on.
- A BEGIN inside an outline leaves that outline open. A stray CLOSE or a plot name that's used again
  is a warning, and the two outlines stay apart.
- A USE in an open outline isn't outside. One that's both unplaced and outside gets both warnings.
- A void shot is "left out of plot" in an open outline too, and even if its number's holder is unplaced.
  Another outline of the same name doesn't make up for it.
- Check shots are left out of every boundary, even an open or incomplete one, and a USE can be one. An
  unplaced corner has no distance from another, so it matches none, and is listed in `points`.
- Two corners of a boundary with the same east and north make it touch itself, even if they come in a
  row under different numbers.
- Enclosing no area goes by the exact area, so a closed sliver's may be printed as 0.00.

### Warnings and refusals
- Warnings come in line order, and a break's is first on its line. A refused stream lists only its
  refusals.
- A stream with no shots is refused, even if it has a USE.
- A line of an earlier upload is readable if it splits into words, with a message number in the first.
  Its values aren't looked at, and it needs no ending. A `#` comment isn't readable, so its file is
  spared, and so is a file that can't be read at all.
- If no plot has the name and the upload would be refused too, "no plot" is the reason given.
