#!/bin/sh
set -eu
# No command writes to a file that it reads. This needs a real shell's redirections.

printf 'aaaabbbbcc' > audio
printf '0 chapter A\n' > cues
"$PROGRAM" weave audio cues --interval 4 -o stream 2> report

cp stream input
status=0
"$PROGRAM" extract - -o input < input 2> message || status=$?
cmp input stream
[ "$status" = 2 ]
