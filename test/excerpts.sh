#!/bin/sh
set -eu
# Cuts an eleven-hour book of 634 MB, with a chapter each hour, and a recording that never ends.

{ printf 'ID3\003\000\000\000\000\000\006COVER!'; head -c 633600000 /dev/urandom; } > audio
awk 'BEGIN {
  for (m = 0; m < 660; m++) {
    if (m % 60 == 0) print m ":00 chapter Hour", m / 60
    print m ":30 take Minute", m
  }
}' > cues

weave() { "$PROGRAM" weave audio cues --bitrate 128 "$@"; }

weave --chapter 'Hour 6' -o chapter 2> report
grep -qx 'excerpt from 345600016 to 403200016' report
grep -q '^61 of 671 cues shown, 610 outside excerpt, ' report
"$PROGRAM" strip chapter -o heard
tail -c +345600017 audio | head -c 57600000 | cmp - heard

# Three excerpts make the book again. Those around the chapter are cut from a stream.
{
  weave 2> /dev/null | "$PROGRAM" respace - --interval 999 --to 6:00:00 2> report | "$PROGRAM" strip -
  cat heard
  weave 2> /dev/null | "$PROGRAM" respace - --interval 999 --from 7:00:00 2> report | "$PROGRAM" strip -
} | cmp - audio

weave --from 10:59:45 2> report | "$PROGRAM" extract - > found
printf '8192 chapter Hour 10\n8192 take Minute 659\n' | cmp - found

"$PROGRAM" weave - cues --bitrate 128 --from 1:00 --to 2:00 < /dev/zero > /dev/null 2> report
grep -qx 'excerpt from 960000 to 1920000' report
"$PROGRAM" weave - cues --bitrate 128 < /dev/zero 2> /dev/null \
  | "$PROGRAM" respace - --interval 999 --from 1:00 --to 2:00 > /dev/null 2> report
grep -qx 'excerpt from 960000 to 1920000' report
