#!/bin/bash
# Runs the built server on real sockets. The test runner sets PROGRAM and PORT.
set -e
trap 'kill "$pid" 2> /dev/null || true' EXIT

export TOKENS=owner:the-token-of-the-owner,shop:the-token-of-the-shop

# Opens a connection as file descriptor 3.
connect() { exec 3<> "/dev/tcp/127.0.0.1/$PORT"; }

start_server() {
  "$PROGRAM" --listen "127.0.0.1:$PORT" --data data &
  pid=$!
  for _ in $(seq 300); do
    (connect) 2> /dev/null && break
    sleep 0.1
  done
}

# Sends the request $1, and exits with an error unless the reply's first line is $2.
expect_reply() {
  printf '%s\n' "$1" >&3
  read -r -t 30 reply <&3 || reply='no reply'
  [ "$reply" = "$2" ] || { echo "$1 gave $reply"; exit 1; }
}

# Opens a connection as the owner or the scale $1.
sign_in() {
  connect
  expect_reply "HELLO the-token-of-the-$1" OK
}

code=0
TOKENS=shop:the-token-of-the-shop timeout 20 "$PROGRAM" --listen "127.0.0.1:$PORT" || code=$?
[ $code = 2 ] || { echo "without an owner, the server exited with $code"; exit 1; }

start_server
sign_in owner
expect_reply 'SCALE safe 0.002' OK

kill "$pid"
wait "$pid" || { echo "the server didn't exit cleanly on SIGTERM"; exit 1; }
