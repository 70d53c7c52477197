#!/bin/sh
# A message mustn't take longer for the shots before it that it doesn't change. A run takes under a
# second, and would take minutes if each message looked at every shot.
set -eu

awk 'function send(word, rest) { printf "%d%04d+%s\n", word, ++n % 10000, rest }
BEGIN {
  send(11, "S 84...0+00000000 85...0+00000000")
  for (i = 0; i < 200000; i++) send(11, i " 21...2+00000000 22...2+10000000 31...0+00010000")
  for (i = 0; i < 200000; i++) send(41, "REF 21...2+00000000 44...2+00000000")
}' > long.gsi

timeout 20 "$PROGRAM" long.gsi > corners.csv
[ "$(grep -c '^[0-9]*,0.000,10.000,,placed,' corners.csv)" -eq 200000 ]
