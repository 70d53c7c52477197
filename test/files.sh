#!/bin/sh
# Runs the built program on real files, links and pipes.
set -eu

expect_exit() {
  expected=$1
  shift
  code=0
  "$@" || code=$?
  [ "$code" = "$expected" ] || { echo "$*: exit code $code, not $expected" >&2; exit 1; }
}

cat > day.gsi <<END
110001+S1 84..10+01000000 85..10+02000000
410002+REF 21...2+00000000 44...2+10000000
110003+007 21.322+00000000 22.322+10000000 31..00+00020000
END
cp day.gsi original.gsi

"$PROGRAM" day.gsi --upload up.gsi > corners.csv
grep -q '^007,1020.000,2000.000,,placed,' corners.csv
printf '110001+007 81..10+01020000 82..10+02000000\r\n' | cmp - up.gsi
"$PROGRAM" - < day.gsi | cmp - corners.csv
cat day.gsi | "$PROGRAM" - | cmp - corners.csv
"$PROGRAM" --plots day.gsi | grep -qx plot,outline,area,perimeter,points,sides,line

# The upload never replaces the stream, however either is named.
ln -s day.gsi link.gsi
expect_exit 2 "$PROGRAM" day.gsi --upload link.gsi
expect_exit 2 "$PROGRAM" - --upload day.gsi < day.gsi
cat day.gsi | expect_exit 2 "$PROGRAM" - --upload day.gsi
cmp day.gsi original.gsi

# Nor does it replace the table.
ln -s corners.csv link.csv
for name in corners.csv "$PWD/corners.csv" link.csv /dev/stdout; do
  expect_exit 2 "$PROGRAM" day.gsi --upload "$name" > corners.csv
  echo earlier > corners.csv
  expect_exit 2 "$PROGRAM" day.gsi --upload "$name" >> corners.csv
  echo earlier | cmp - corners.csv
done
"$PROGRAM" day.gsi --upload up.gsi > corners.csv

# Nor the warnings, even if their file is still empty or holds an earlier upload.
ln -s warnings.txt link.txt
for name in warnings.txt "$PWD/warnings.txt" link.txt /dev/stderr /dev/fd/2; do
  expect_exit 2 sh -c '"$PROGRAM" day.gsi --upload "$1" 2> warnings.txt' - "$name" > corners.csv
  echo 'survey: the upload would overwrite the warnings' | cmp - warnings.txt
  [ ! -s corners.csv ]
  cp up.gsi warnings.txt
  expect_exit 2 sh -c '"$PROGRAM" day.gsi --upload "$1" 2>> warnings.txt' - "$name"
  head -n 1 warnings.txt | cmp - up.gsi
done

# A device or a pipe is written as it is.
"$PROGRAM" day.gsi --upload /dev/null > /dev/null 2>&1
"$PROGRAM" day.gsi --upload /dev/stderr 2>&1 > /dev/null | cmp - up.gsi

[ ! -c /dev/full ] || expect_exit 3 "$PROGRAM" day.gsi > /dev/full

# This table is larger than a pipe holds, so its reader is gone before it ends.
awk 'NR < 3; END { for (i = 0; i < 20000; i++) print sprintf("11%04d+%d", (i + 3) % 10000, i), $2, $3, $4 }' \
  day.gsi > long.gsi
{ expect_exit 3 "$PROGRAM" long.gsi; touch reported; } | true
[ -e reported ]
