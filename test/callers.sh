#!/usr/bin/env bash
set -e
# Fills the server with callers, two of whose calls would take minutes, and then hangs them all up.
source "$(dirname "$0")/support/server.sh"

if [ ! -r /proc/self/stat ]; then
  echo "there's no /proc to read the server's processor time from" >"$SKIP_FILE"
  exit 0
fi

# With few files, the server has room for few calls.
max_files=64 start_server --workers 1

# Fifty copies of each marker make a shuffle slow, and at this alpha the whole budget is needed.
grep '^plots' "$examples/study.txt" >long_call
for copy in {1..50}; do sed -n "s/^marker /&$copy/p" "$examples/study.txt"; done >>long_call
awk 1 "$examples/root_depth.txt" >>long_call
echo "scan seed=42 alpha=0.000000001 budget=10000000" >>long_call

read_until_progress() {
  while read -r -t 60 line <&"$1"; do
    if [[ $line == progress* ]]; then return; fi
  done

  fail "an open call ended with: $line"
}

processor_ticks() { sed 's/.*) //' "/proc/$server/stat" | awk '{ print $12 + $13 }'; }

is_idle() {
  before=$(processor_ticks)
  sleep 1
  (($(processor_ticks) - before <= 1))
}

connect() { exec {caller}<>"/dev/tcp/127.0.0.1/$PORT"; }

hang_up() { for caller in "$@"; do exec {caller}>&-; done; }

connect
deaf=$caller
cat long_call >&"$deaf"
connect
attentive=$caller
cat long_call >&"$attentive"
read_until_progress "$deaf"

# These begin a call and don't finish it, so only a refused one gets a reply.
others=()
while ((${#others[@]} < 64)); do
  connect
  others+=("$caller")
  echo "plots n n" >&"$caller"
  if read -r -t 0.05 _ <&"$caller"; then break; fi
done

if scan_example wilting >reply; then fail "a full server took another call"; fi
[ "$(cat reply)" = "error full the server has no room for another call" ] || fail "got: $(cat reply)"

# A caller who's still sending is told the same.
scan_files <(timeout 30 yes '#') /dev/null | cmp - reply
if is_idle; then fail "the open calls aren't being worked on"; fi

# Hanging up with lines unread resets the connection. A caller who has read them all looks, to the
# server, like one who has only finished sending.
while read -r -t 0 <&"$attentive"; do read_until_progress "$attentive"; done
read_until_progress "$attentive"
hang_up "$attentive" "$deaf" "${others[@]}"

deadline=$((SECONDS + 30))
until is_idle; do
  ((SECONDS < deadline)) || fail "the server is still shuffling for callers who hung up"
done

scan_example wilting >reply || fail "there's still no room: $(cat reply)"
