#!/bin/bash
# Strangers who send blank lines fill the built server, which has few files. A scale takes the place
# of one of them, and not that of the owner, who began with a blank line too and has been idle longer.
set -e
trap '' PIPE

export TOKENS=owner:the-token-of-the-owner,shop:the-token-of-the-shop

# Sends $2 on the connection $1, and exits with an error unless the reply has the lines after those.
expect_reply() {
  printf '%s\n' "$2" >&"$1"
  for line in "${@:3}"; do
    read -r -t 10 reply <&"$1" || reply='no reply'
    [ "$reply" = "$line" ] || { echo "$2 gave $reply"; exit 1; }
  done
}

# Runs a server at the port $1. Each stranger sends $2 as it connects, and then $3 once a second.
try_crowd() {
  trap 'kill $(jobs -p) 2> /dev/null || true' EXIT
  (ulimit -n 256; exec "$PROGRAM" --listen "127.0.0.1:$1" --data "data$1") &
  server=/dev/tcp/127.0.0.1/$1
  for _ in $(seq 300); do
    (exec 3<> "$server") 2> /dev/null && break
    sleep 0.1
  done

  exec {owner}<> "$server"
  expect_reply "$owner" $'\r\nHELLO the-token-of-the-owner' OK
  expect_reply "$owner" 'SCALE shop 0.002' OK

  # A stranger's write fails once it has been turned away.
  strangers=()
  for _ in $(seq 200); do
    exec {stranger}<> "$server"
    printf "$2" 2> /dev/null >&"$stranger" || true
    strangers+=("$stranger")
  done

  for _ in $(seq 60); do
    sleep 1
    for stranger in "${strangers[@]}"; do printf "$3" 2> /dev/null >&"$stranger" || true; done
  done &

  sleep 8
  for blank in '' $'\r\n'; do
    exec {scale}<> "$server"
    expect_reply "$scale" "${blank}HELLO the-token-of-the-shop" OK
    expect_reply "$scale" 'ISSUE 1 P 750 bar=10' 'OK 1'
  done

  expect_reply "$owner" JOBS 'OK 1' 'P issued=7.500000 pieces=7.500000 scrap=0.000000 loss=0.000000'
}

crowds=()
try_crowd "$PORT" '\n' '' & crowds+=($!)
for blank in '\n' '\r\n' ' \t\r\n'; do
  try_crowd $((PORT + ${#crowds[@]})) "$blank" "$blank" & crowds+=($!)
done

code=0
for n in "${!crowds[@]}"; do wait "${crowds[n]}" || { echo "crowd $n failed"; code=1; }; done
exit $code
