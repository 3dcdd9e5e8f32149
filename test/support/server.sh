# What the shell scripts in test/ share. Each runs in an empty folder, with the built server's path
# in PROGRAM and a free port in PORT.
examples=$(dirname "$0")/../examples

fail() { echo "$1" >&2; exit 1; }

# Starts the server with these options, and waits until it's listening. It's stopped when the script
# ends. Set max_files to limit how many files it may have open.
start_server() {
  mkfifo ready
  (
    if [ -n "$max_files" ]; then ulimit -n "$max_files"; fi
    exec "$PROGRAM" --listen "127.0.0.1:$PORT" "$@"
  ) >ready &
  server=$!
  trap stop_server EXIT
  exec 4<ready
  read -r _ <&4
}

# Shuts the server down, and fails unless it was still running and exits cleanly.
stop_server() {
  trap - EXIT
  kill "$server"
  wait "$server"
}

# Runs the example client, given a study's file, a trait's file and any settings.
scan_files() { "$examples/scan.sh" "127.0.0.1:$PORT" "$@"; }

# Scans the example trait with this name, at the seed that README.md uses and any other settings.
scan_example() { scan_files "$examples/study.txt" "$examples/$1.txt" seed=42 "${@:2}"; }
