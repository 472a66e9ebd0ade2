#!/bin/sh
set -eu
# `weave` refuses one file or pipe as both its inputs, under any two names, and accepts two of them.

. "$(dirname "$0")/harness.sh"

printf '0 chapter A\n' > first
cp first second
ln first first.hard
ln -s first first.soft
ln -s /dev/stdin stdin.soft
"$PROGRAM" weave first second -o expected 2> report

expect_refused() {
  for output in '' '-o out'; do
    echo 'an earlier result' > out
    run "$1 $output"
    [ "$status" = 2 ] && grep -q 'are the same' message && [ ! -s printed ] \
      && grep -qx 'an earlier result' out || wrong
  done
}

expect_woven() {
  run "$1"
  [ "$status" = 0 ] && cmp -s printed expected || wrong
}

file_names='first ./first first.hard first.soft'
input_names='/dev/stdin /dev/fd/0 stdin.soft /dev/fd/3'

for audio in - $input_names $file_names; do
  for cues in $input_names $file_names; do
    expect_refused "titleweave weave $audio $cues < first 3<&0"
  done

  expect_woven "titleweave weave $audio second < first 3<&0"
done

for audio in - $input_names; do
  for cues in $input_names; do
    expect_refused "cat first | titleweave weave $audio $cues 3<&0"
  done

  expect_woven "cat second | { cat first | titleweave weave $audio /dev/fd/4 3<&0; } 4<&0"
done

# Nobody writes to this pipe, so the refusal has to come before any read.
mkfifo named
for names in 'named ./named' '- named <> named'; do
  expect_refused "timeout 20 \"\$PROGRAM\" weave $names"
done

expect_nothing_wrong
