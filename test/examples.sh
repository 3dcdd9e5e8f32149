#!/usr/bin/env bash
set -e
# Runs the examples. Their counts are pinned, because a seed has to repeat in later versions too.
source "$(dirname "$0")/support/server.sh"

start_server

expect_verdict() {
  scan_example "$1" "${@:3}" >reply
  grep -q "^verdict $2 " reply || { cat reply; exit 1; }
}

expect_verdict root_depth "linked shuffles=242 beat=0 tied=0"
expect_verdict wilting "hopeless shuffles=6 beat=4 tied=0"
expect_verdict leaf_rolling "undecided shuffles=100000 beat=4917 tied=15"

scan_example root_depth min_lod=1 judge=regions | grep '^judged' |
  cut -d ' ' -f 2,3,7-11 | diff - <(
    echo "hopeless marker=c1m9 effect=1.6748 explained=3.8 shuffles=111 beat=18 tied=0"
    echo "linked marker=c2m4 effect=3.45155 explained=15.9 shuffles=242 beat=0 tied=0"
  )

scan_example root_depth min_lod=1 >usual
scan_example root_depth min_lod=1 judge=peak | cmp - usual

scan_example root_depth >usual
scan_example root_depth confirm=1000 | diff - <(
  grep -v '^verdict' usual
  echo "verdict linked shuffles=1000 beat=0 tied=0 p_low=0 p_high=0.013721501"
)

expect_verdict root_depth "linked shuffles=243 beat=0 tied=0" confirm=243
scan_example root_depth confirm=242 | cmp - usual
scan_example root_depth confirm=1 | cmp - usual
expect_verdict wilting "hopeless shuffles=6 beat=4 tied=0" confirm=1000

# Long decimals that aren't means are taken as written.
awk '{ for (i = 3; i <= NF; i++) if ($i != "NA") $i = sprintf("%.17g", log($i)); print }' \
  "$examples/root_depth.txt" >logarithms
scan_files "$examples/study.txt" logarithms seed=42 min_lod=1 judge=regions >reply
grep -q '^judged hopeless marker=c1m9 .* effect=0.0460294 .* shuffles=161 beat=23 tied=0 ' reply
grep -q '^judged linked marker=c2m4 .* shuffles=242 beat=0 tied=0 ' reply
grep -q '^verdict linked shuffles=242 beat=0 tied=0 ' reply

# A spreadsheet starts each file with a byte order mark.
for name in study root_depth; do { printf '\xef\xbb\xbf'; cat "$examples/$name.txt"; } >$name; done
scan_files study root_depth seed=42 | diff - <(scan_example root_depth)
