#!/usr/bin/env bash
# Makes one call, and prints the replies as they come. It fails unless there's a verdict.
set -e
if [ $# -lt 3 ]; then
  echo "usage: $0 HOST:PORT STUDY_FILE TRAIT_FILE [SETTING=VALUE ...]" >&2
  exit 2
fi

exec 3<>"/dev/tcp/${1%:*}/${1##*:}"
awk 1 "$2" "$3" >&3  # Unlike cat, this ends each file's last line.
echo scan "${@:4}" >&3

status=1
while IFS= read -r line <&3; do
  printf '%s\n' "$line"
  case $line in verdict\ *) status=0 ;; esac
done
exit $status
