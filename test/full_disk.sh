#!/bin/sh
set -eu
# A report that can't be written is an error. The --out file has been saved by then.

if [ ! -c /dev/full ]; then
  echo 'there is no /dev/full' > "$SKIP_FILE"
  exit 0
fi

printf 'aaaabbbbcc' > audio
printf '0 chapter A\n' > cues
"$PROGRAM" weave audio cues --interval 4 -o stream 2> report

for command in 'weave audio cues' 'respace stream'; do
  status=0
  "$PROGRAM" $command --interval 4 -o new 2> /dev/full || status=$?
  [ "$status" = 2 ] || { echo "$command lost its report, and exited with $status"; exit 1; }
  cmp new stream
  rm new
done
