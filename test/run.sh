#!/bin/sh
set -eu
# Tries the built program, $PROGRAM, in an empty folder.

printf '0 chapter A\n' > one.cues
printf "ICY 200 OK\r\nicy-metaint: 2\r\n\r\n\377\000\001StreamTitle='A';\r\n\000z" > expected
printf '\377\000\r\nz' | "$PROGRAM" weave - one.cues --interval 2 > small.icy 2> report
cmp expected small.icy
grep -qx '1 of 1 cue shown, at most 2 B late' report
