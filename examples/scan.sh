#!/usr/bin/env bash
# Makes one call, and prints the replies as they come. It fails unless there's a verdict.
set -e
if [ $# -lt 3 ]; then
  echo "usage: $0 HOST:PORT STUDY_FILE TRAIT_FILE [SETTING=VALUE ...]" >&2
  exit 2
fi

# Copies its input, which is the named file. Unlike cat, awk ends the last line. The server would
# ignore all that follows a scan line, even one after a byte order mark, so that ends the script.
copy_lines() {
  LC_ALL=C awk '/^(\357\273\277)?[ \t\f\r]*scan([ \t\f\r]|$)/ { exit 3 } 1' && return
  [ $? = 3 ] || return 1
  echo "$1 has its own scan line. Remove it, and give its settings to this script." >&2
  exit 2
}

# A pipe can be read only once, so it's checked as it's sent.
for file in "$2" "$3"; do
  if [ -f "$file" ]; then copy_lines "$file" <"$file" >/dev/null; fi
done

exec 4<"$2" 5<"$3"  # A missing file ends this before the server is left waiting for it.
exec 3<>"/dev/tcp/${1%:*}/${1##*:}"

# If the server stops reading, its reply says why.
{ copy_lines "$2" <&4 && copy_lines "$3" <&5 && (echo scan "${@:4}"); } >&3 ||
  echo "the call wasn't sent in full" >&2

status=1
while IFS= read -r line <&3; do
  printf '%s\n' "$line"
  case $line in verdict\ *) status=0 ;; esac
done
exit $status
