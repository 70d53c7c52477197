#!/bin/sh
# A message mustn't take longer for the shots before it that it doesn't change. A run takes about a
# second, and would take minutes if each message looked at every shot.
set -eu

count=200000
direction='21...2+00000000 44...2+00000000'
reading='21...2+00000000 22...2+10000000 31...0+00010000'
place='84...0+00000000 85...0+00000000'

repeat() { awk -v n=$count -v format="$1\n" 'BEGIN { for (i = 0; i < n; i++) printf format, i }'; }

# The shots after the first share one message number, so a correction can reach past them all.
printf '%s\n' "110001+S $place" "410002+REF $direction" "110003+FIRST $reading" > shots.gsi
repeat "110004+%d $reading" >> shots.gsi

# Each repeated message number is a break, so every run exits with 1. The first argument is how many
# other warnings there should be.
failed=0
check() {
  { cat shots.gsi; repeat "$2"; } > long.gsi
  code=0
  timeout 20 "$PROGRAM" long.gsi > corners.csv 2> warnings.txt || code=$?
  placed=$(grep -c '^[0-9]*,0.000,10.000,,placed,' corners.csv || true)
  breaks=$(grep -c ' follows message ' warnings.txt || true)
  others=$(grep -vc ' follows message ' warnings.txt || true)
  if [ "$code $placed $breaks $others" != "1 $count $((2 * (count - 1))) $1" ]; then
    echo "$2: exit code $code, with $placed corners placed, $breaks breaks and $others other warnings" >&2
    failed=1
  fi
}

check 0 "410005+UNITS 42....+M 43....+GON"
check 0 "110005+S $place"
check 0 "410005+REF $direction"
check 0 "410005+POLE 87...0+00002000"
check $count "410005+BEGIN 42....+%d"
check $count "410005+CLOSE"
check 0 "410005+FIXPOLE 42....+00000003 87...0+00002000"
check 0 "410005+FIXREF 42....+00000003 $direction"
check 0 "410005+RENAME 42....+00000003 11....+A%d"
check 0 "410005+VOID 42....+00000003"
check $count "410005+REF 21...2+00000000 44...2+10000000"

# Nor must a warning. Here each void shot is left out of one long outline, each REF disagrees with
# one from before all those shots, and each stray CLOSE follows all the others.
{
  cat shots.gsi
  echo "410005+BEGIN 42....+P"
  awk -v n=$count -v reading="$reading" 'function number() { return (5 + ++sent) % 10000 }
  BEGIN {
    for (i = 0; i < n; i++) {
      printf "11%04d+%d %s\n", shot = number(), i, reading
      printf "41%04d+VOID 42....+%08d\n", number(), shot
      printf "41%04d+REF 21...2+00000000 44...2+10000000\n", number()
    }
    for (i = 0; i <= n; i++) printf "41%04d+CLOSE\n", number()
  }'
} > long.gsi
code=0
timeout 20 "$PROGRAM" long.gsi --only P > corners.csv 2> warnings.txt || code=$?
for warning in 'left out of plot P' 'disagrees with the one on line 2,' 'no open plot'; do
  seen=$(grep -c "$warning" warnings.txt || true)
  if [ "$code $seen" != "1 $count" ]; then
    echo "$warning: exit code $code, with $seen such warnings" >&2
    failed=1
  fi
done
exit $failed
