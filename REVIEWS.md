# Reviews
The owner has since decided gaps 1, 2, 8, 9, 11, 12, 13 and 19, and README.md has today's rules for them.

## 2027-01-08, at 717eb1e
**No bug found.** The gaps below are for the owner to decide.

### What was tried
- 5,000 generated days, against a separate model of README.md and NOTES.md, as table and register,
  whole and a plot at a time. They had every unit, message and correction, half-millimetre ties, check
  shots at 0.100 and 0.101 m, touching boundaries, odd names, all three line endings, and numbers that
  wrap, skip and drop. Every cell, uploaded position, exit code, and warning's line and kind agreed.
- One stream cut at every byte, with each byte lost, and damaged at random 10,000 times. None panicked.
- A day sent twice, a plot inside another, names that look like options or comments, corrections 9,999
  and 10,000 messages back, the largest coordinates, and the program's output as its input.
- Links, named pipes, a terminal, a stream replaced during a run, two uploads at once, and input, table
  and warnings each stalled for two minutes.
- A million shots took 2 s and 0.7 GB, and a zigzag of 10,000 corners 0.2 s. An upright square of
  500,000 corners took 24 s, which is the growth that README.md describes.

### Gaps for the owner to decide
Each was seen, and the ones that could hurt most come first. `N` is examples/neighbours.gsi.

1. **Should `--only` show warnings from elsewhere that are about the plot?** In both of these, the whole
   day exits with 1, but `--plots --only 12/4` gives `closed`, 600.00, no warning and exit code 0. That
   follows the ticket and NOTES.md, but the holder could be told a wrong area.
   - Add `110018+A 21....+10000000 22....+10000000 31....+00030000` to N. Plot 12/4 USEs A, and there
     are now two, 76 m apart.
   - Add that shot as F, and then `410019+CLOSE`, as if the plot had been closed a corner too soon.
2. **Should the upload replace a file that isn't an earlier upload?** Each of these exits with 0.
   - After `tmp/main N > c.csv`, `tmp/main N --plots --upload c.csv` replaces the saved table. A saved
     register goes the same way. `tmp/main N --upload c.csv | cut -d, -f1-8 > c.csv` can leave no table
     at all. NOTES.md's "would overwrite the table, the register" reads as if these were refused, but
     only the file that this run prints straight into is.
   - A day's stream that an editor saved as UTF-16 is replaced too, since no line of it is readable.
3. **Is a warning enough for a lost move?** Without N's line 14, E is uploaded 40 m from its stone.
   The exit code is 1, but the upload itself bears no sign.
4. **Some damage gives a wrong answer with exit code 0,** as README.md says. One changed digit in B's
   distance makes 12/3 3900.00 m² for 2400.00. A FIXPOLE that loses word 43 corrects one shot of four.
   Without the last line of examples/day.gsi, 008 is 0.7 m too high.
5. **Overlaps aren't checked.** With `21....+30000000` for E, 12/4 lies inside 12/3. Both are `closed`,
   with exit code 0, and 450 m² is counted twice.
6. **Should a live stream survive being stopped?** When a terminal line is read directly, Ctrl-C or a
   hang-up ends the run with nothing written. README.md could advise saving the stream to a file first.
7. **A missed distance keeps a good second shot out of the upload.** Shoot A with a distance of 0, and
   again with a real one. Both are warned of, but A isn't uploaded until the first is struck out.
8. **`--only` prints a break that's outside the plot, and exits with 1,** though its ticket says to leave
   out the rest of the day's warnings. Try `--only 12/3` without N's line 14. This is the open question
   in NOTES.md. Given gap 3, keeping the warning is the safer choice.
9. **An option that's given twice drops its first value,** with no word. `--only 12/3 --only 12/4` shows
   just 12/4.
10. **A name such as `=1+1` goes into the table as it is,** for a spreadsheet to run. README.md warns of it.

## 2027-01-08, at f292926
**No bug found.** This review looked where the one above didn't, and its gaps are numbered on from there.

### What was tried
- 40,000 known stones, turned into readings on both faces, in mixed units and on four grids, with an
  early or late REF or a FIXREF. The table and the upload gave every one back to the millimetre.
- 300 rings of 17 to 600 USEs around the grid's origin, up to 400,000 km out and walked both ways, most
  with a corner on a side or a millimetre off it. Every verdict and area agreed with exact arithmetic.
- Odd command lines and file names, closed standard streams, sockets, non-blocking pipes, and a limit
  on file size. An upload that failed left the old one whole.
- Names with quotes and backslashes, tabs, Ctrl-Z, and days joined by `cat`.
- 4,900 corrections that each cover the same 5,000 shots, which took 2 s.
- Mending mistakes as a team would, and following README.md's advice. Most of the gaps came from that.

### Gaps for the owner to decide
Each was seen, and the ones that could hurt most come first. `N` is examples/neighbours.gsi.

11. **Should a plot that loses a corner to a VOID be warned of?** It stays `closed` with another area,
    and the exit code is 0. That follows the rules, but the register bears no sign.
    - Shoot a stone again after its plot's CLOSE. Add `410018+VOID 42....+00000008` to N, set up at S1
      again, and shoot C. The new C is uploaded, but 12/3 is A B D, with 1200.00 m² for 2400.00.
    - Follow README.md's "To settle a repeat, RENAME or VOID one of the two", where two plots each shot
      one stone. Add these lines to N. 12/5 has 1200.00 m² and a repeat warning until the last of them,
      and then 600.00 and no warning. README.md could advise changing the second shot's line to a USE.

          410018+BEGIN 42....+12/5
          110019+E 21....+00000000 22....+10000000 31....+00030000
          110020+F 21....+10000000 22....+10000000 31....+00040000
          110021+G 21....+20000000 22....+10000000 31....+00030000
          410022+USE 11....+B
          410023+CLOSE
          410024+VOID 42....+00000019

12. **Any shot inside an outline is a corner, even one that only checks a distant mark.** Before 12/3's
    CLOSE, add `CHK 21....+35000000 22....+10000000 31....+00200000` as a shot, and renumber. The plot is
    `closed`, with 6749.74 m² for 2400.00, and exit code 0. Only `points` shows it.
13. **A second REF doesn't mend the first, and nothing says that they disagree.** Add
    `410018+REF 21....+00000000 44....+05000000` to N. No shot uses it, E stays where it was, and the exit
    code is 0, though the two are 50 gon apart. README.md gives the rule, and FIXREF is the way to mend it.
14. **A new job's warning can hide a lost first line.** End N with `# end of day` and no line ending, and
    `cat` a copy in feet, with new names, after it. Its UNITS joins the comment, so its plot of 222.97 m² is
    given as 2400.00. The one warning is the break that any new job gets, with message 2 for message 1.
15. **Should an empty upload replace a good one?** With both of N's REFs changed to POLEs, nothing is
    placed, and an earlier upload is replaced by 0 bytes. The shots are warned of, but that isn't.
16. **A missing height isn't warned of.** Without N's word 88, every height is blank in the table and left
    out of the upload, with exit code 0. README.md says which words a height needs.
17. **A refusal can say that a shot "isn't a shot".** Send N's lines 1–9, then 8–10 again, and then
    `410011+FIXPOLE 42....+00000006 87....+00002000`. It's rightly refused, since the resent lines began a
    job. But it says "6 isn't a shot", with no word of a job, and a refused stream doesn't list the break.
18. **Line numbers may not be an editor's.** If N's lines end in CR CR LF, A is given as line 11, where
    `grep -n` says 6. The coordinates are right.
19. **The upload can replace the warnings,** as in `--upload w.txt 2> w.txt`. The exit code is still 1.
