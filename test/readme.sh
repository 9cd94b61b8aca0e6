#!/bin/bash
# Plays README.md's example on the built server, and expects every reply that it shows.
set -e
trap 'kill "$pid" 2> /dev/null || true' EXIT
source "$(dirname "$0")/helpers.sh"

readme=$(dirname "$0")/../README.md
TOKENS=$(sed -n 's/^    TOKENS=\(.*\) \\$/\1/p' "$readme")
start_server
connect
exec {owner}<&3
connect
exec {scale}<&3

without_times() { sed -E 's/[0-9-]{10}T[0-9:.]{12}Z/TIME/'; }

# The example is the indented lines from its first request to the next heading.
sed -n '/^    owner> /,/^## /s/^    //p' "$readme" | without_times > shown
[ -s shown ] || { echo "README.md has no example"; exit 1; }

while read -r line; do
  if [[ $line =~ ^(owner|scale)\>\ (.*) ]]; then
    client=${BASH_REMATCH[1]}
    printf '%s\n' "${BASH_REMATCH[2]}" >&"${!client}"
  else
    read -r -t "$reply_seconds" line <&"${!client}" || { echo "no reply like $line" >&2; exit 1; }
  fi

  printf '%s\n' "$line"
done < shown > played

without_times < played | diff shown -
