# Notes

## Open questions
- **Which instrument is it?** SPEC.md names none. The words follow Leica's GSI layout, and the codes
  (UNITS, REF, BEGIN and so on) are our own. No real instrument's stream has been tried, and no
  instrument has been given the upload.
- **Does a late reference direction place the shots that were waiting for it?** We read "remain
  unplaced until" as yes, provided that the instrument hasn't moved again. That assumes that nobody
  reset the horizontal circle in between.
- **Which corner should a repeated number find in the field?** We keep both in the table, upload
  only the earlier one, and warn. That goes for a corner that's shot again for a neighbouring plot too.

## Rules that must always hold
1. A shot is worked out with the units, station, direction and pole height that were in force for
   it. A later setting never moves a corner that's already placed.
2. A shot taken after a move has no coordinates until a direction is recorded for that station. It
   never borrows the direction of another.
3. A correction changes only the shots it covers.
4. A point number comes out exactly as it went in: 7, 07 and 7A are three corners.
5. A repeated number never silently replaces an earlier corner.
6. The upload leads back to the same coordinates that the table shows.
7. A message that can't be understood is never skipped or guessed at.
