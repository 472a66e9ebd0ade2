#!/bin/sh
set -eu
# A pipe that's given as -o gets the stream while the input is still open.

echo '0 chapter One' > cues
mkfifo recorder player
: > got
cat player > got &
"$PROGRAM" weave - cues -o player < recorder 2> report &
exec 3> recorder
head -c 20000 /dev/zero >&3

tries=0
until [ "$(wc -c < got)" -eq 20067 ] || [ "$tries" = 200 ]; do
  tries=$((tries + 1))
  sleep 0.1
done

arrived=$(wc -c < got)
exec 3>&-
wait
[ "$arrived" -eq 20067 ] || { echo "the player got $arrived of 20067 bytes"; exit 1; }
