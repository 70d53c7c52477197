# Reviews

## 2027-01-08, at 717eb1e
**No bug found.** The gaps below are for the owner to decide.

### What was tried
- 5,000 generated days, against a separate model of README.md and NOTES.md, as table and register,
  whole and a plot at a time. They had every unit, message and correction, half-millimetre ties, check
  shots at 0.100 and 0.101 m, touching boundaries, odd names, all three line endings, and numbers that
  wrap, skip and drop. Every cell, uploaded position, exit code, and warning's line and kind agreed.
- One stream cut at every byte, with each byte lost, and damaged at random 10,000 times. None panicked.
- A day sent twice, a plot inside another, names that look like options or comments, corrections 9,999
  and 10,000 messages back, the largest coordinates, and the program's output as its input.
- Links, named pipes, a terminal, a stream replaced during a run, two uploads at once, and input, table
  and warnings each stalled for two minutes.
- A million shots took 2 s and 0.7 GB, and a zigzag of 10,000 corners 0.2 s. An upright square of
  500,000 corners took 24 s, which is the growth that README.md describes.

### Gaps for the owner to decide
Each was seen, and the ones that could hurt most come first. `N` is examples/neighbours.gsi.

1. **Should `--only` show warnings from elsewhere that are about the plot?** In both of these, the whole
   day exits with 1, but `--plots --only 12/4` gives `closed`, 600.00, no warning and exit code 0. That
   follows the ticket and NOTES.md, but the holder could be told a wrong area.
   - Add `110018+A 21....+10000000 22....+10000000 31....+00030000` to N. Plot 12/4 USEs A, and there
     are now two, 76 m apart.
   - Add that shot as F, and then `410019+CLOSE`, as if the plot had been closed a corner too soon.
2. **Should the upload replace a file that isn't an earlier upload?** Each of these exits with 0.
   - After `tmp/main N > c.csv`, `tmp/main N --plots --upload c.csv` replaces the saved table. A saved
     register goes the same way. `tmp/main N --upload c.csv | cut -d, -f1-8 > c.csv` can leave no table
     at all. NOTES.md's "would overwrite the table, the register" reads as if these were refused, but
     only the file that this run prints straight into is.
   - A day's stream that an editor saved as UTF-16 is replaced too, since no line of it is readable.
3. **Is a warning enough for a lost move?** Without N's line 14, E is uploaded 40 m from its stone.
   The exit code is 1, but the upload itself bears no sign.
4. **Some damage gives a wrong answer with exit code 0,** as README.md says. One changed digit in B's
   distance makes 12/3 3900.00 m² for 2400.00. A FIXPOLE that loses word 43 corrects one shot of four.
   Without the last line of examples/day.gsi, 008 is 0.7 m too high.
5. **Overlaps aren't checked.** With `21....+30000000` for E, 12/4 lies inside 12/3. Both are `closed`,
   with exit code 0, and 450 m² is counted twice.
6. **Should a live stream survive being stopped?** When a terminal line is read directly, Ctrl-C or a
   hang-up ends the run with nothing written. README.md could advise saving the stream to a file first.
7. **A missed distance keeps a good second shot out of the upload.** Shoot A with a distance of 0, and
   again with a real one. Both are warned of, but A isn't uploaded until the first is struck out.
8. **`--only` prints a break that's outside the plot, and exits with 1,** though its ticket says to leave
   out the rest of the day's warnings. Try `--only 12/3` without N's line 14. This is the open question
   in NOTES.md. Given gap 3, keeping the warning is the safer choice.
9. **An option that's given twice drops its first value,** with no word. `--only 12/3 --only 12/4` shows
   just 12/4.
10. **A name such as `=1+1` goes into the table as it is,** for a spreadsheet to run. README.md warns of it.
