#!/usr/bin/env bash
set -e
# Pins an example's progress lines. A turn's length is never timed, so a seed has to repeat them too.
examples=$(dirname "$0")/../examples

mkfifo ready
"$PROGRAM" --listen "127.0.0.1:$PORT" >ready &
server=$!
trap 'kill $server; wait $server' EXIT
exec 4<ready
read -r _ <&4

progress() {
  "$examples/scan.sh" "127.0.0.1:$PORT" "$examples/study.txt" "$examples/leaf_rolling.txt" \
    seed=42 "$@" | grep '^progress'
}

progress | diff - <(
  echo "progress shuffles=28144 beat=1355 tied=4"
  echo "progress shuffles=56288 beat=2733 tied=8"
  echo "progress shuffles=84432 beat=4149 tied=14"
)

progress judge=regions | diff - <(printf 'progress shuffles=%s open=1\n' 28144 56288 84432)
