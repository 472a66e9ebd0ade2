#!/bin/sh
set -eu
# Pipes three and a half hours of 128 kbit/s audio, with 10,000 cues, through every command.

head -c 200000000 /dev/urandom > audio
awk 'BEGIN {
  for (i = 1; i <= 10000; i++) print i * 16000, (i % 10 == 1 ? "chapter" : "take"), "\047;|\\ " i
}' > cues

# Each cue is on a block at both intervals, so the list should come back exactly.
"$PROGRAM" weave - cues --interval 1000 < audio 2> first_report \
  | "$PROGRAM" respace - --interval 16000 -o stream 2> second_report
"$PROGRAM" strip stream | cmp - audio
"$PROGRAM" extract stream | cmp - cues
grep -qx '10,000 of 10,000 cues shown, at most 0 B late' first_report
cmp first_report second_report
