#!/bin/sh
set -eu
# Weaves audio behind the largest tag, of 268,435,475 bytes, from a file and from a real pipe.

{ printf 'ID3\004\000\020\177\177\177\177'; head -c 269000000 /dev/zero; } > audio
printf '0:20 chapter One\n0 chapter Cover\n' > cues
printf '8192 chapter Cover\n268599296 chapter One\n' > expected

"$PROGRAM" weave audio cues --bitrate 64 -o stream 2> file_report
cat audio | "$PROGRAM" weave - cues --bitrate 64 2> pipe_report | cmp - stream
cmp file_report pipe_report
grep -q '^268595475  268599296 ' file_report
"$PROGRAM" extract stream | cmp - expected
"$PROGRAM" strip stream | cmp - audio
