#!/bin/sh
# Tests the exit codes of the built program, $PROGRAM. It runs in an empty folder.
set -eu

printf 'input days: 1..7\ntable offer: first\ndays\n7 => daily\n' > good
"$PROGRAM" good > out

code=0
"$PROGRAM" missing 2> err || code=$?
test "$code" = 2
grep -q 'no such file or folder' err

if [ -w /dev/full ]; then
  code=0
  "$PROGRAM" good > /dev/full 2> err || code=$?
  test "$code" = 3
  grep -q 'the output is incomplete' err

  code=0
  sed s/daily/weekly/ good | "$PROGRAM" good --against - > /dev/full 2> err || code=$?
  test "$code" = 3
  grep -q 'the output is incomplete' err
fi
