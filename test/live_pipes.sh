#!/bin/sh
set -eu
# Whenever the input pauses, a pipe that's given as -o has got all that standard output would have.

echo '0 chapter One' > cues
head -c 20000 /dev/zero > recording

printf 'ID3\003\000\000\000\000\000\002..aaaabbbbccccdd' > audio
printf '0 chapter A\n13 take 1\n0:00.008 chapter B\n' > timed
"$PROGRAM" weave audio timed --bitrate 8 --interval 4 -o stream 2> report
{ cat stream; printf 'dd\001not a label.....'; } > damaged
ln -s /dev/stdout link

# Waits up to 30 s for a command to succeed.
eventually() {
  tries=0
  until "$@"; do
    tries=$((tries + 1))
    [ "$tries" -lt 300 ] || return 1
    sleep 0.1
  done
}

# Gives two runs of a command the same input, in pieces of a given size. One prints its result, and
# the other sends it to the pipe `player` in the given way.
compare() {
  input=$1 piece_size=$2 command=$3 way=$4
  trap '[ $? = 0 ] || echo "wrong: $command $way, given $input by $piece_size" | tee -a ../failures' EXIT
  cd "$(mktemp -d ./run.XXXXXX)"
  mkfifo first second player
  touch wanted got

  cat player > got &
  sh -c "\"\$PROGRAM\" $command 2> report; echo \$? > wanted_status" < first > wanted &
  sh -c "\"\$PROGRAM\" $command 2> report $way; echo \$? > got_status" < second &
  exec 3> first 4> second 5< "../$input"

  while
    sleep 0.05  # This lets the pieces arrive one at a time.
    eventually cmp -s wanted got || exit 1
    dd bs="$piece_size" count=1 <&5 > piece 2> /dev/null
    [ -s piece ]
  do
    cat piece >&3
    cat piece >&4
  done

  eventually test -s wanted
  eventually cmp -s wanted got
  exec 3>&- 4>&-
  wait
  cmp wanted got
  cmp wanted_status got_status
}

weave='weave - ../timed --bitrate 8 --interval 4'

compare recording 20000 'weave - ../cues' '-o player' &

# The pieces end inside the greeting, the tag, the audio and the blocks.
for piece_size in 1 11 50; do
  for options in '' '--from 0:00.001'; do
    compare audio "$piece_size" "$weave $options" '-o player' &
    compare stream "$piece_size" "respace - --interval 3 $options" '-o player' &
  done

  compare stream "$piece_size" 'extract -' '-o player' &
  compare stream "$piece_size" 'strip -' '-o player' &
done

wait

# The second is what `-o >(command)` comes to.
for way in '-o player' '-o /dev/fd/6 6> player' '-o /dev/stdout > player' '-o ../link > player'; do
  compare audio 1000 "$weave" "$way" &
  for command in 'extract -' 'strip -' 'respace - --interval 3'; do
    compare stream 1000 "$command" "$way" &
    compare damaged 1000 "$command" "$way" &
  done
done

wait
[ ! -e failures ]

# If the player goes away, that's an error, unless the pipe was named as standard output.
for ending in 'link 2' '/dev/stdout 141' '/dev/fd/1 141'; do
  {
    status=0
    "$PROGRAM" weave - cues -o "${ending% *}" < /dev/zero 2> report || status=$?
    echo "$status" > status
  } | head -c 1 > /dev/null
  [ "$(cat status)" = "${ending#* }" ] || { echo "wanted $ending, got $(cat status)"; exit 1; }
done
