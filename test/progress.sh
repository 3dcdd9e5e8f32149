#!/usr/bin/env bash
set -e
# Pins an example's progress lines. A turn's length is never timed, so a seed has to repeat them too.
source "$(dirname "$0")/support/server.sh"

start_server

progress() { scan_example leaf_rolling "$@" | grep '^progress'; }

progress | diff - <(
  echo "progress shuffles=28144 beat=1355 tied=4"
  echo "progress shuffles=56288 beat=2733 tied=8"
  echo "progress shuffles=84432 beat=4149 tied=14"
)

progress judge=regions | diff - <(printf 'progress shuffles=%s open=1\n' 28144 56288 84432)
