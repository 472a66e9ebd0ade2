#!/bin/sh
set -eu
# Fits titles of 10 MB to the largest label: one with the longest number that has room, one with a
# digit more, and two that are nearly all number.

run_of() { head -c "$2" /dev/zero | tr '\0' "$1"; }

head -c 32768 /dev/zero > audio
{
  echo "8192 chapter $(run_of a 10000000) $(run_of 1 4061)"
  echo "16384 chapter $(run_of a 10000000) $(run_of 2 4062)"
  echo "24576 chapter Part… $(run_of 3 10000000)"
  echo "32768 chapter Chapter $(run_of 4 10000000): Silver Blaze"
} > cues
{
  echo "8192 chapter … $(run_of 1 4061)"
  echo "16384 chapter $(run_of a 4062)…"
  echo "24576 chapter Part… …"
  echo "32768 chapter Chapter …"
} > expected

"$PROGRAM" weave audio cues --label-bytes 4080 -o stream 2> report
"$PROGRAM" extract stream | cmp - expected

# A label that fits is left alone, and a smaller one shows none of the number that has no room.
"$PROGRAM" respace stream --interval 8192 --label-bytes 4080 2> report | cmp - stream
"$PROGRAM" respace stream --interval 8192 --label-bytes 4064 -o smaller 2> report
"$PROGRAM" extract smaller | grep -qx '8192 chapter … …'
