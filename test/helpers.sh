# What the scripts here share. It has no #! line, so it isn't run as a test. The test runner sets
# PROGRAM and PORT.

export TOKENS=owner:the-token-of-the-owner,shop:the-token-of-the-shop

reply_seconds=30

# Opens a connection as file descriptor 3.
connect() { exec 3<> "/dev/tcp/127.0.0.1/$PORT"; }

# Starts the server on the folder data, and sets $pid. If $1 is given, it may open that many files.
start_server() {
  (
    [ -z "$1" ] || ulimit -n "$1"
    exec "$PROGRAM" --listen "127.0.0.1:$PORT" --data data
  ) &
  pid=$!
  for _ in $(seq 300); do
    (connect) 2> /dev/null && break
    sleep 0.1
  done
}

# Sends the request $1, and exits with an error unless the reply begins with the lines after that.
expect_reply() {
  local line reply
  printf '%s\n' "$1" >&3
  for line in "${@:2}"; do
    read -r -t "$reply_seconds" reply <&3 || reply='no reply'
    [ "$reply" = "$line" ] || { echo "$1 gave $reply"; exit 1; }
  done
}

# Opens a connection as the owner or the scale $1. If $2 is given, it's sent before the HELLO.
sign_in() {
  connect
  expect_reply "${2}HELLO the-token-of-the-$1" OK
}
