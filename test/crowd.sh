#!/bin/bash
# Strangers who send a blank line fill the built server, which has few files. A scale takes the place
# of one of them, and not that of the owner, who began with a blank line too and has been idle longer.
set -e
trap 'kill "$pid" 2> /dev/null || true' EXIT
trap '' PIPE

export TOKENS=owner:the-token-of-the-owner,shop:the-token-of-the-shop
(ulimit -n 256; exec "$PROGRAM" --listen "127.0.0.1:$PORT" --data data) &
pid=$!
for _ in $(seq 300); do
  (exec 3<> "/dev/tcp/127.0.0.1/$PORT") 2> /dev/null && break
  sleep 0.1
done

# Sends $2 on the connection $1, and exits with an error unless the reply is OK.
expect_ok() {
  printf '%s\n' "$2" >&"$1"
  read -r -t 30 reply <&"$1" || reply='no reply'
  [ "$reply" = OK ] || { echo "$2 gave $reply"; exit 1; }
}

exec {owner}<> "/dev/tcp/127.0.0.1/$PORT"
expect_ok "$owner" $'\nHELLO the-token-of-the-owner'
for _ in $(seq 200); do
  exec {stranger}<> "/dev/tcp/127.0.0.1/$PORT"
  echo >&"$stranger" 2> /dev/null || true  # It may have been turned away already.
done

sleep 8
exec {scale}<> "/dev/tcp/127.0.0.1/$PORT"
expect_ok "$scale" 'HELLO the-token-of-the-shop'
expect_ok "$owner" 'SCALE shop 0.002'
