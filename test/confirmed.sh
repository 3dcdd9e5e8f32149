#!/usr/bin/env bash
set -e
# Confirms the most links that a call can have, on a server with one worker.
source "$(dirname "$0")/support/server.sh"

start_server --workers 1

# Sends a file as a call with these settings, and prints the reply.
scan() {
  exec 3<>"/dev/tcp/127.0.0.1/$PORT"
  { cat "$1"; echo scan seed=1 "${@:2}"; } >&3
  cat <&3
}

# Prints a study with this many strong markers, each on its own chromosome.
study() {
  echo "plots$(printf ' n%.0s' {1..40})"
  echo "trait t" {1..20} {41..60}
  seq "$1" | awk -v parents="$(printf 'A%.0s' {1..20})$(printf 'B%.0s' {1..20})" \
    '{ print "marker m" $1, $1, 0, parents }'
}

study 1 >small
study 100000 >large

scan large judge=regions confirm=2000 >reply
[ "$(grep -c '^judged linked .* shuffles=2000 beat=0 tied=0 ' reply)" = 100000 ] ||
  fail "a region wasn't confirmed"
grep '^progress' reply | cut -d ' ' -f 3 | uniq | diff - <(echo open=100000)
grep -qx 'summary shuffles=2000 linked=100000 hopeless=0 undecided=0' reply

# These calls outlast the test, so the small one is surely answered during their extra shuffles.
scan small confirm=1000 >alone
grep -q '^verdict linked shuffles=1000 ' alone
callers=()
for judge in peak regions; do
  : >$judge
  scan large judge=$judge confirm=10000000 budget=10000000 >>$judge &
  callers+=($!)
  SECONDS=0
  until grep -q '^progress shuffles=[0-9]\{4\}' $judge; do
    ((SECONDS <= 60)) || fail "the extra shuffles sent no progress"
    sleep 0.1
  done
done

scan small confirm=1000 | cmp - alone

# A link that's cut short isn't reported with the shuffles that it had.
stop_server
wait "${callers[@]}"
for judge in peak regions; do
  [[ $(tail -n 1 $judge) == "error shutting_down "* ]] || fail "it ended with: $(tail -n 1 $judge)"
  if grep -q linked $judge; then fail "a link was reported before it was confirmed"; fi
done
