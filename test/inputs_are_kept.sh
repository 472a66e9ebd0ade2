#!/bin/sh
set -eu
# No command writes to a file that it reads. This needs a real shell's redirections.

. "$(dirname "$0")/harness.sh"

ulimit -f 1000  # A command that reads its own output would otherwise fill the disk.

printf 'aaaabbbbcc' > audio
printf '0 chapter A\n' > cues
"$PROGRAM" weave audio cues --interval 4 -o stream 2> report

touch input other
for file in input other; do
  ln "$file" "$file.hard"
  ln -s "$file" "$file.soft"
done

# Runs a command line with `input` as a copy of a file. It has to exit so, and keep that copy.
expect_exit() {
  cp "$2" input
  run "titleweave $3"
  [ "$status" = "$1" ] && cmp -s input "$2" || wrong
}

# Each way to give an output is refused for the input, and accepted for another file.
try_outputs() {
  for output in '-o' '>>' '1<>' '-o /dev/stdout >>'; do
    for link in '' .hard .soft; do
      expect_exit 2 "$1" "$2 $output input$link"
      expect_exit 0 "$1" "$2 $output other$link"
    done
  done
}

for source in input input.soft '- < input' '- <> input' '/dev/stdin < input'; do
  try_outputs audio "weave $source cues"
  for command in extract strip 'respace --interval 3'; do
    try_outputs stream "$command $source"
  done
done

for source in input input.soft '/dev/stdin < input'; do
  try_outputs cues "weave audio $source"
done

# A device, a terminal or a socket can be both, since writing to it doesn't change what's read.
expect_exit 0 cues 'weave - input < /dev/null > /dev/null'

expect_nothing_wrong
