# What the shell scripts in test/ share. Each runs in an empty folder, with the built server's path
# in PROGRAM and a free port in PORT.
examples=$(dirname "$0")/../examples

fail() { echo "$1" >&2; exit 1; }

# Starts the server with these options, and waits until it's listening. It's stopped when the script
# ends. Set max_files to limit how many files it may have open.
start_server() {
  mkfifo ready
  (
    if [ -n "$max_files" ]; then ulimit -n "$max_files"; fi
    exec "$PROGRAM" --listen "127.0.0.1:$PORT" "$@"
  ) >ready &
  server=$!
  trap stop_server EXIT
  exec 4<ready
  read -r _ <&4
}

# Shuts the server down, and fails unless it was still running and exits cleanly.
stop_server() {
  trap - EXIT
  kill "$server"
  wait "$server"
}

# Runs the example client, given a study's file, a trait's file and any settings.
scan_files() { "$examples/scan.sh" "127.0.0.1:$PORT" "$@"; }

# Scans the example trait with this name, at the seed that README.md uses and any other settings.
scan_example() { scan_files "$examples/study.txt" "$examples/$1.txt" seed=42 "${@:2}"; }

# Sends a file as a call with seed 1 and any other settings, and prints the reply. It's quicker than
# the example client on a reply of 100,000 regions.
send_call() {
  exec 3<>"/dev/tcp/127.0.0.1/$PORT"
  { cat "$1"; echo scan seed=1 "${@:2}"; } >&3
  cat <&3
}

# Starts send_call in the background, with its reply going to the file that's named first.
long_calls=()
start_long_call() {
  : >"$1"
  send_call "${@:2}" >>"$1" &
  long_calls+=($!)
}

# Waits up to a minute for a line like the pattern to reach a file, or else fails with the message.
wait_for_line() {
  local file=$1 pattern=$2 message=$3 deadline=$((SECONDS + 60))
  until grep -q "$pattern" "$file"; do
    ((SECONDS <= deadline)) || fail "$message"
    sleep 0.1
  done
}

# Stops the server during the long calls, and expects the reply in each of these files to say so.
cut_long_calls_short() {
  stop_server
  wait "${long_calls[@]}"
  local file last
  for file in "$@"; do
    last=$(tail -n 1 "$file")
    [[ $last == "error shutting_down "* ]] || fail "it ended with: $last"
  done
}
