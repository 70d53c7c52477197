#!/bin/sh
# Decodes 50,000 square plots, each with its own station, a late direction and a correction. The
# message numbers go round 45 times.
set -eu

awk 'function send(word, rest) { printf "%d%04d+%s\n", word, ++n % 10000, rest }
BEGIN {
  send(41, "UNITS 42....+M 43....+GON")
  send(41, "POLE 87....+00002000")
  for (plot = 0; plot < 50000; plot++) {
    send(11, sprintf("S 84....+%08d 85....+00000000 86....+00050000 88....+00002000", plot * 1000))
    send(41, "BEGIN 42....+" plot)
    for (side = 0; side < 4; side++)
      send(11, sprintf("%d-%d 21....+%d0000000 22....+10000000 31....+00010000", plot, side, side))
    send(41, sprintf("FIXPOLE 42....+%08d 43....+%08d 87....+00003000", (n - 2) % 10000, (n - 1) % 10000))
    send(41, "REF 21....+00000000 44....+00000000")
    send(41, "CLOSE")
  }
}' > big.gsi

"$PROGRAM" big.gsi --upload up.gsi > corners.csv
[ "$(wc -l < up.gsi)" -eq 200000 ]
awk -F, 'BEGIN { split("0 10 0 -10", east, " "); split("10 0 -10 0", north, " "); split("50 49 49 50", height, " ") }
NR > 1 && $2 == $6 + east[$7] && $3 == north[$7] && $4 == height[$7] && $8 == "closed" { right++ }
END { exit right != 200000 }' corners.csv

# One plot's rows are as they are in the whole table, and the upload is still the whole day's.
"$PROGRAM" --only 4999 big.gsi --upload only.gsi > one.csv
awk -F, 'NR == 1 || $6 == 4999' corners.csv | cmp - one.csv
cmp up.gsi only.gsi

# Every outline may have the chosen name, and each after the first is then warned of.
sed 's/BEGIN .*/BEGIN 42....+P/' big.gsi > same.gsi
code=0
timeout 20 "$PROGRAM" same.gsi --only P > all.csv 2> warnings.txt || code=$?
[ "$code" = 1 ]
[ "$(wc -l < warnings.txt)" -eq 49999 ]
awk -F, -v OFS=, 'NR > 1 { $6 = "P" } { print }' corners.csv | cmp - all.csv
