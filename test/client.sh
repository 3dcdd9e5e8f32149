#!/usr/bin/env bash
set -e
# Tries the example client on what can go wrong while it sends a call.
source "$(dirname "$0")/support/server.sh"

start_server

scan() { scan_files "$@" seed=42 </dev/null; }

# Prints a line, and then comments for half a minute, like a large study on a slow network.
slow_study() {
  echo "$1"
  for _ in {1..300}; do printf '#%8000s\n' '' && sleep 0.1 || return; done
}

expect_refusal() {
  if reply=$(scan <(slow_study "$2") "$examples/wilting.txt"); then fail "a refused call passed"; fi
  [[ $reply == "error $1"* ]] || fail "expected error $1, and got: $reply"
}

expect_refusal "bad_request line 1:" "plots n NA"
expect_refusal "bad_request a line has at most" "$(printf '#%600000s' '')"

# A file's name changes nothing, and a file that's missing is never sent as an empty one.
scan "$examples/study.txt" "$examples/wilting.txt" >usual
for name in "water=low.txt" "two words" "-" "-f" "*"; do
  cp "$examples/study.txt" "./$name"
  scan "$name" "$examples/wilting.txt" | cmp - usual
  cp "$examples/wilting.txt" "./$name"
  scan "$examples/study.txt" "$name" | cmp - usual
done

if scan missing.txt "$examples/wilting.txt" >reply; then fail "a missing file passed"; fi
[ ! -s reply ] || fail "a call was made without its study"

# Takes the file that has a scan line of its own, and then the study and the trait.
expect_stop_at() {
  status=0
  scan "$2" "$3" confirm=1000 >reply 2>complaint || status=$?
  [[ $status == 2 && ! -s reply ]] || fail "$1 ended with $status, and got: $(cat reply)"
  grep -qF "$1" complaint || fail "$1 wasn't named in: $(cat complaint)"
}

{ awk 1 "$examples/root_depth.txt"; echo "scan seed=7"; } >own_scan
awk 1 "$examples/study.txt" own_scan >saved_call
expect_stop_at own_scan "$examples/study.txt" own_scan
expect_stop_at saved_call saved_call "$examples/wilting.txt"

# A pipe can be read only once, and a file may get refused long before its scan line.
scan <(cat "$examples/study.txt") <(cat "$examples/wilting.txt") | cmp - usual
expect_stop_at /dev/fd/7 /dev/fd/7 "$examples/wilting.txt" 7< <(cat saved_call)
expect_stop_at /dev/fd/7 "$examples/study.txt" /dev/fd/7 7< <(cat saved_call)
{ printf '#%20000000s\n' ''; echo scan; } >refused_first
expect_stop_at refused_first refused_first "$examples/wilting.txt"

# Only a scan line gets this answer, of those that are tried below.
server_reads_as_scan() {
  exec 3<>"/dev/tcp/127.0.0.1/$PORT"
  printf '%b\nend\n' "$1" >&3
  [[ $(cat <&3) == "error bad_request line 1: send the plots first" ]]
}

# The script stops at just the lines that the server itself reads as a scan line.
mark='\xef\xbb\xbf'
for start in '' ' ' '\t\f\r ' '\v' '#' '# ' 'x ' '\xc2\xa0' "$mark" "$mark\t" " $mark" "$mark$mark"; do
  for rest in scan 'scan\r' 'scan seed=7' 'scan\tseed=7' 'scan\f' 'scan\v' scanner Scan; do
    { awk 1 "$examples/wilting.txt"; printf '%b' "$start$rest"; } >odd_line
    if server_reads_as_scan "$start$rest"; then
      expect_stop_at odd_line "$examples/study.txt" odd_line
    else
      scan "$examples/study.txt" odd_line >reply || [ $? = 1 ] || fail "it stopped at $start$rest"
      cmp -s reply usual || grep -q '^error bad_request' reply || fail "$start$rest changed the call"
    fi
  done
done
