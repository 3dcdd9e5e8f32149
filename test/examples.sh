#!/usr/bin/env bash
set -e
# Runs the examples. Their counts are pinned, because a seed has to repeat in later versions too.
examples=$(dirname "$0")/../examples

mkfifo ready
"$PROGRAM" --listen "127.0.0.1:$PORT" >ready &
server=$!
trap 'kill $server; wait $server' EXIT
exec 4<ready
read -r _ <&4

expect_verdict() {
  "$examples/scan.sh" "127.0.0.1:$PORT" "$examples/study.txt" "$examples/$1.txt" seed=42 >reply
  grep -q "^verdict $2 " reply || { cat reply; exit 1; }
}

expect_verdict root_depth "linked shuffles=242 beat=0 tied=0"
expect_verdict wilting "hopeless shuffles=6 beat=4 tied=0"
expect_verdict leaf_rolling "undecided shuffles=100000 beat=4917 tied=15"
