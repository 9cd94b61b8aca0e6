#!/bin/bash
# Strangers who send blank lines fill the built server, which has few files. A scale takes the place
# of one of them, and not that of the owner, who began with a blank line too and has been idle longer.
set -e
trap '' PIPE

source "$(dirname "$0")/helpers.sh"
reply_seconds=10

# Runs a server at the port $1. Each stranger sends $2 as it connects, and then $3 once a second.
try_crowd() {
  trap 'kill $(jobs -p) 2> /dev/null || true' EXIT
  PORT=$1
  mkdir "$PORT"
  cd "$PORT"
  start_server 256

  sign_in owner $'\r\n'
  expect_reply 'SCALE shop 0.002' OK
  exec {owner}<&3

  # A stranger's write fails once it has been turned away.
  strangers=()
  for _ in $(seq 200); do
    connect
    exec {stranger}<&3
    printf "$2" 2> /dev/null >&"$stranger" || true
    strangers+=("$stranger")
  done

  for _ in $(seq 60); do
    sleep 1
    for stranger in "${strangers[@]}"; do printf "$3" 2> /dev/null >&"$stranger" || true; done
  done &

  sleep 8
  for blank in '' $'\r\n'; do
    sign_in shop "$blank"
    expect_reply 'ISSUE 1 P 750 bar=10' 'OK 1'
    exec {scale}<&3  # It keeps its place, so the next scale needs another.
  done

  exec 3<&"$owner"
  expect_reply JOBS 'OK 1' 'P issued=7.500000 pieces=7.500000 scrap=0.000000 loss=0.000000'
}

crowds=()
try_crowd "$PORT" '\n' '' & crowds+=($!)
for blank in '\n' '\r\n' ' \t\r\n'; do
  try_crowd $((PORT + ${#crowds[@]})) "$blank" "$blank" & crowds+=($!)
done

code=0
for n in "${!crowds[@]}"; do wait "${crowds[n]}" || { echo "crowd $n failed"; code=1; }; done
exit $code
