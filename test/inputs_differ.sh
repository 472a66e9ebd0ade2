#!/bin/sh
set -eu
# `weave` refuses one file or pipe as both its inputs, under any two names, and accepts two of them.

printf '0 chapter A\n' > first
cp first second
ln first first.hard
ln -s first first.soft
ln -s /dev/stdin stdin.soft
"$PROGRAM" weave first second -o expected 2> report

failures=0

wrong() {
  echo "wrong, with exit code $status: $1"
  failures=$((failures + 1))
}

# Runs a command line, in which `weave` stands for the program's command.
run() {
  echo 'an earlier result' > out
  status=0
  sh -c "weave() { \"\$PROGRAM\" weave \"\$@\"; }; $1" > printed 2> message || status=$?
}

expect_refused() {
  for output in '' '-o out'; do
    run "$1 $output"
    [ "$status" = 2 ] && grep -q 'are the same' message && [ ! -s printed ] \
      && grep -qx 'an earlier result' out || wrong "$1 $output"
  done
}

expect_woven() {
  run "$1"
  [ "$status" = 0 ] && cmp -s printed expected || wrong "$1"
}

file_names='first ./first first.hard first.soft'
input_names='/dev/stdin /dev/fd/0 stdin.soft /dev/fd/3'

for audio in - $input_names $file_names; do
  for cues in $input_names $file_names; do
    expect_refused "weave $audio $cues < first 3<&0"
  done

  expect_woven "weave $audio second < first 3<&0"
done

for audio in - $input_names; do
  for cues in $input_names; do
    expect_refused "cat first | weave $audio $cues 3<&0"
  done

  expect_woven "cat second | { cat first | weave $audio /dev/fd/4 3<&0; } 4<&0"
done

# Nobody writes to this pipe, so the refusal has to come before any read.
mkfifo named
for names in 'named ./named' '- named <> named'; do
  expect_refused "timeout 20 \"\$PROGRAM\" weave $names"
done

[ "$failures" = 0 ]
