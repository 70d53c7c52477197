#!/bin/sh
# The hardest boundary of 10,000 corners is a saw with long, slanting teeth, since every side spans
# the same ground as every other. A run takes under a second, and the limit allows for a busy machine.
set -eu

# Each corner is a plumb shot from a station of its own. The argument bends the last tooth westward.
saw() {
  awk -v bend="$1" 'function send(word, rest) { printf "%d%04d+%s\n", word, ++n % 10000, rest }
  function corner(east, north) {
    send(11, sprintf("S 84...0+%08d 85...0+%08d", east, north))
    send(41, "REF 21...2+00000000 44...2+00000000")
    send(11, ++point " 21...2+00000000 22...2+00000000 31...0+00001000")
  }
  BEGIN {
    send(41, "BEGIN 42....+SAW")
    for (i = 0; i < 4999; i++) {
      corner(i * 1000, 1000)
      corner(i * 1000 + 10000000 - (i == 4998 ? bend : 0), 10001000)
    }
    corner(4999000, 1000)
    corner(0, 0)
    send(41, "CLOSE")
  }'
}

# 4,999 teeth of 5,000 square metres each stand on a triangle of 2,499.5.
saw 999 > saw.gsi
timeout 5 "$PROGRAM" saw.gsi --plots > plots.csv
grep -q '^SAW,closed,24997499.50,' plots.csv

# A millimetre further, the last two tips touch.
saw 1000 > saw.gsi
code=0
timeout 5 "$PROGRAM" saw.gsi --plots > plots.csv || code=$?
[ "$code" = 1 ]
grep -q '^SAW,crossed,,,' plots.csv
