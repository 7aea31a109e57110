#!/bin/sh
# Tries the built program, $PROGRAM. It runs in an empty folder.
set -e

"$PROGRAM" --help | grep -q usage

code=0
"$PROGRAM" missing 2> err || code=$?
test "$code" = 2
grep -q 'no such file or folder' err

# A timetable that couldn't be written mustn't pass for a finished one.
echo '{"interval_minutes": 10, "camps": [], "segments": [], "routes": [], "groups": [], "requests": []}' > empty.json
"$PROGRAM" empty.json | grep -q 'DRAFT TIMETABLE'
if [ -c /dev/full ]; then
  code=0
  "$PROGRAM" empty.json > /dev/full 2> err || code=$?
  test "$code" = 3
  grep -q 'the output is incomplete' err
fi
