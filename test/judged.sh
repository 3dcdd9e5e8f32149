#!/usr/bin/env bash
set -e
# Judges the most regions that a call can have, on a server with one worker.
source "$(dirname "$0")/support/server.sh"

start_server --workers 1

expect_line() { grep -q "^$2" "$1" || fail "expected $2, and got: $(tail -n 3 "$1")"; }

twenty="plots$(printf ' n%.0s' {1..20})
trait t $(echo {1..10} {21..30})"

cat >small <<END
$twenty
marker s 1 0 AAAAAAAAAABBBBBBBBBB
marker r 2 0 BBBBBBBBBAAAAAAAAAAA
marker v 3 0 AAAABBBBBBBBBBBBBBBB
marker z 4 0 ABABABABABABABABABAB
END
send_call small judge=regions min_lod=0 >alone
expect_line alone "summary shuffles=475 linked=3 hopeless=1 undecided=0"

# Strong and weak markers alternate along one chromosome, which makes 50,000 equal regions.
{
  echo "$twenty"
  seq 0 99999 | awk '{ print "marker m" $1, 1, $1, $1 % 2 ? "ABABABABABABABABABAB" : "AAAAAAAAAABBBBBBBBBB" }'
} >alternating
SECONDS=0
send_call alternating judge=regions >reply
((SECONDS <= 30)) || fail "50,000 regions took too long"
ending="lod=11.180 effect=20 explained=92.4 shuffles=242 beat=0 tied=0 p_low=0 p_high=0.049952262"
seq 0 2 99999 | awk -v ending="$ending" '{ print "judged linked marker=m" $1, "chromosome=1 position=" $1, ending }' |
  cmp - <(grep '^judged' reply)

# One marker splits 100 plants at their median, and 99,999 are random. Each has its own chromosome.
awk 'BEGIN {
  for (plant = 1; plant <= 100; plant++) { plots = plots " n"; values = values " " plant }
  print "plots" plots "\ntrait t" values
  srand(1)
  for (marker = 0; marker < 100000; marker++) {
    parents = ""
    for (plant = 1; plant <= 100; plant++) {
      parents = parents ((marker ? rand() < 0.5 : plant > 50) ? "B" : "A")
    }
    print "marker m" marker, marker, 0, parents
  }
}' >random
SECONDS=0
send_call random judge=regions min_lod=0 alpha=0.01 budget=1000 >reply
((SECONDS <= 30)) || fail "100,000 regions took too long"
expect_line reply "verdict undecided shuffles=1000 beat=0 tied=0 "
[ "$(grep -c '^judged' reply)" = 100000 ] || fail "a region wasn't judged exactly once"
cmp <(awk '/^region/ { print $2 }' reply | sort) <(awk '/^judged/ { print $3 }' reply | sort)

# At this alpha that call outlasts the test, so the small one is surely answered in the middle of it.
start_long_call long random judge=regions min_lod=0 alpha=0.000000001 budget=10000000
wait_for_line long '^progress shuffles=[0-9]* open=1$' "the weak regions waited for the strong one"
send_call small judge=regions min_lod=0 | cmp - alone

# A shutdown leaves the lines that were sent, and adds no summary.
cut_long_calls_short long
[ "$(grep -c '^judged' long)" = 99999 ] || fail "a decided region's line is missing"
if grep -q '^summary\|^verdict' long; then fail "a call that was cut short got a summary"; fi
