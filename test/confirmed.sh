#!/usr/bin/env bash
set -e
# Confirms the most links that a call can have, on a server with one worker.
source "$(dirname "$0")/support/server.sh"

start_server --workers 1

# Prints a study with this many strong markers, each on its own chromosome.
study() {
  echo "plots$(printf ' n%.0s' {1..40})"
  echo "trait t" {1..20} {41..60}
  seq "$1" | awk -v parents="$(printf 'A%.0s' {1..20})$(printf 'B%.0s' {1..20})" \
    '{ print "marker m" $1, $1, 0, parents }'
}

study 1 >small
study 100000 >large

send_call large judge=regions confirm=2000 >reply
[ "$(grep -c '^judged linked .* shuffles=2000 beat=0 tied=0 ' reply)" = 100000 ] ||
  fail "a region wasn't confirmed"
grep '^progress' reply | cut -d ' ' -f 3 | uniq | diff - <(echo open=100000)
grep -qx 'summary shuffles=2000 linked=100000 hopeless=0 undecided=0' reply

# These calls outlast the test, so the small one is surely answered during their extra shuffles.
send_call small confirm=1000 >alone
grep -q '^verdict linked shuffles=1000 ' alone
for judge in peak regions; do
  start_long_call $judge large judge=$judge confirm=10000000 budget=10000000
  wait_for_line $judge '^progress shuffles=[0-9]\{4\}' "the extra shuffles sent no progress"
done

send_call small confirm=1000 | cmp - alone

# A link that's cut short isn't reported with the shuffles that it had.
cut_long_calls_short peak regions
for judge in peak regions; do
  if grep -q linked $judge; then fail "a link was reported before it was confirmed"; fi
done
