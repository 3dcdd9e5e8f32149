#!/usr/bin/env bash
# Makes one call, and prints the replies as they come. It fails unless there's a verdict.
set -e
if [ $# -lt 3 ]; then
  echo "usage: $0 HOST:PORT STUDY_FILE TRAIT_FILE [SETTING=VALUE ...]" >&2
  exit 2
fi

exec 4<"$2" 5<"$3"  # A missing file ends this before the server is left waiting for it.
exec 3<>"/dev/tcp/${1%:*}/${1##*:}"

# Unlike cat, awk ends each file's last line. If the server stops reading, its reply says why.
(awk 1 <&4 && awk 1 <&5 && echo scan "${@:4}") >&3 || echo "the call wasn't sent in full" >&2

status=1
while IFS= read -r line <&3; do
  printf '%s\n' "$line"
  case $line in verdict\ *) status=0 ;; esac
done
exit $status
