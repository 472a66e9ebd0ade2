#!/bin/sh
set -eu
# A greeting of 300 MB is refused long before its end, whether it's one line or many short ones.

one_line() { head -c 300000000 /dev/zero; }
many_lines() { yes 'icy-name: a' | head -c 300000000; }

for rest in one_line many_lines; do
  for command in strip extract 'respace --interval 8'; do
    status=0
    { echo 'ICY 200 OK'; $rest 2> /dev/null && touch all_read; } \
      | "$PROGRAM" $command - > printed 2> message || status=$?
    [ "$status" = 1 ] && grep -q 'too long' message && [ ! -s printed ] && [ ! -e all_read ] \
      || { echo "wrong, with exit code $status: $command, given $rest"; exit 1; }
  done
done
