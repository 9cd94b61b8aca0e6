#!/bin/bash
# Runs the built server on real sockets.
set -e
trap 'kill "$pid" 2> /dev/null || true' EXIT

source "$(dirname "$0")/helpers.sh"

code=0
TOKENS=shop:the-token-of-the-shop timeout 20 "$PROGRAM" --listen "127.0.0.1:$PORT" || code=$?
[ $code = 2 ] || { echo "without an owner, the server exited with $code"; exit 1; }

start_server
sign_in owner
expect_reply 'SCALE shop 0.002' OK
expect_reply 'OPERATION file 2' OK

# Twenty benches send 150 readings each at once, without waiting for the replies.
clients=()
for bench in $(seq 20); do
  (
    sign_in shop
    for n in $(seq 50); do
      job=B$bench-$n
      echo "ISSUE a$job $job 750 bar=10"
      echo "IN b$job $job bench$bench file 750 bar=10"
      echo "OUT c$job $job bench$bench file 750 bar=9.95"
    done >&3
    [ "$(timeout 120 head -n 150 <&3 | grep -c '^OK [0-9]*$')" = 150 ]
  ) &
  clients+=($!)
done
for client in "${clients[@]}"; do wait "$client" || { echo "a bench got a wrong reply"; exit 1; }; done

# The largest job has 1,000 pieces with the longest names, at the heaviest weight.
sign_in shop
id=3000
for n in $(seq 20); do
  pieces=$(printf ' %032d=100000' $(seq $((n * 50)) $((n * 50 + 49))))
  expect_reply "ISSUE heavy$n heavy 1000$pieces" "OK $((++id))"
done
expect_reply 'ISSUE more heavy 1000 more=1' 'ERR full'

# The fullest line has as many pieces as fit, and the longest page has a hundred such lines.
pieces=$(printf ' %s=1' {a..z}{a..z} {A..E}{a..z})
expect_reply "ISSUE many many 750$pieces" "OK $((++id))"
for n in $(seq 100); do expect_reply "IN many$n many anna file 750$pieces" "OK $((++id))"; done

# So has the longest page of gaps, on which the same pieces leave a bench that they never entered.
expect_reply "ISSUE gaps gaps 750$pieces" "OK $((++id))"
for n in $(seq 101); do expect_reply "OUT gaps$n gaps anna file 750$pieces" "OK $((++id))"; done

# The fullest line is delivered with one piece too heavy, and its job is closed with that flag.
expect_reply "DELIVER last gaps 750${pieces/aa=1/aa=9}" "OK $((++id)) repeat"
sign_in owner
expect_reply 'CLOSE gaps' OK

# All that was confirmed survives a kill.
kill -9 "$pid"
wait "$pid" 2> /dev/null || true
start_server

# Sends the query $1, and exits with an error unless it has $2 lines, of which $3 match $4.
expect_report() {
  expect_reply "$1" "OK $2"
  matches=$(timeout 60 head -n "$2" <&3 | grep -c -- "$4" || true)
  [ "$matches" = "$3" ] || { echo "$1 had $matches lines like $4"; exit 1; }
}

sign_in owner
expect_report BENCHES 20 20 'visits=50 flagged=0 loss=1.875000$'
expect_report OPERATIONS 1 1 '^file visits=50 usual=0.500% limit=0.750%'
expect_report 'BALANCE heavy' 1001 1 '^heavy issued=100000000.000000 pieces=100000000.000000 '
expect_report 'STATEMENT heavy 1' 1 1 '^heavy alloy=1 issued=100000000000.00 held=100000000000.00 delivered=0.00 returned=0.00 scrap=0.00 loss=0.00$'
expect_report 'STATEMENT gaps 750' 1 1 '^gaps alloy=750 issued=806.00 held=0.00 delivered=814.00 returned=0.00 scrap=0.00 loss=-8.00$'
expect_report 'HISTORY many' 100 99 '| explained'
expect_report GAPS 100 100 ' stretch=gap '
expect_report "GAPS $((id - 2))" 1 1 "^$((id - 1)) "
expect_reply REPEATS 'OK 0'
expect_report JOBS 100 100 '^B'
expect_report CLOSED 1 1 '^gaps .* held=0.000000 delivered=610.500000 .* flags=1 .* closed$'
expect_report 'HELD 3000' 21 20 ' heavy idle gold=5000000.000000 | '
expect_report STOCK 1 1 '^open=1002 closed=1 issued=100008709.000000 held=100008067.000000 '
expect_reply 'OPEN gaps' OK
expect_report REPEATS 1 1 "^$id "

# Stops the server, and starts it on the books in the archive $1.
restart_on() {
  kill "$pid"
  wait "$pid" || { echo "the server didn't exit cleanly on SIGTERM"; exit 1; }
  rm -r data
  mkdir -m 700 data
  tar -xzf "$(dirname "$0")/$1" -C data
  start_server
}

# These books were saved by the program as it was before jobs could be finished. They have the six
# weighings of `two_jobs_in_work` in src/taking_stock.tests.
restart_on old_books.tar.gz
sign_in owner
expect_report HELD 3 3 '^3 .* P idle gold=2.850000 | offcut=3.800$\|^5 .* P bench:anna gold=4.500000 | ring=6.000$\|^6 .* Q idle gold=11.700000 | link=5.000 tail=?$'
expect_report STOCK 1 1 '^open=2 closed=0 issued=19.200000 held=19.050000 delivered=0.000000 returned=0.000000 scrap=0.112500 loss=0.037500$'
expect_report JOBS 2 2 '^[PQ] '
expect_report 'STATEMENT P 750' 1 1 '^P alloy=750 issued=10.00 held=9.80 delivered=0.00 returned=0.00 scrap=0.15 loss=0.05$'
sign_in shop
expect_reply 'DELIVER 7 Q 585 link=5' 'OK 7'
sign_in owner
expect_report STOCK 1 1 '^open=2 closed=0 issued=19.200000 held=16.125000 delivered=2.925000 '

# These were saved by a version that used all of the allowance that's stored with a `?` piece, and
# that had fewer indexes. They have the settings of src/workshop.tests, and these weighings:
#   ISSUE 1 P 750 coil=500 ring=10
#   OUT 2 P dino file 750 coil=499.99 dust=?
#   ISSUE 3 Q 750 coil=500 ring=10
#   OUT 4 Q dino file 750 coil=499.99 dust=?
#   CHECK 5 Q 750 ring=1 dust=0.01
#   ISSUE 6 R 750 ring=10
#   CHECK 7 R 750 band=9 from=ring
#   CHECK 8 R 750 ring=9 from=band
#   DELIVER 9 R 750 ring=8.5
#   ISSUE 10 S 750 bar=10
#   CHECK 11 S 750 shank=6 tail=? from=bar
#   CHECK 12 S 750 tail=3
restart_on books_with_unweighed_pieces.tar.gz
sign_in shop
expect_reply 'CHECK 13 P 750 ring=1 dust=0.01' 'OK 13 repeat'
sign_in owner
expect_report 'HISTORY P 2' 1 1 '| loss .* difference=9.000 tolerance=0.010 allowance=0.010 '
expect_report 'HISTORY Q 4' 1 1 '| explained .* difference=9.000 tolerance=0.010 allowance=10.000 '
sign_in shop
expect_reply 'CHECK 14 R 750 clasp=0.5 from=ring' 'ERR unknown_piece'
expect_reply 'CHECK 14 S 750 pin=1 from=bar' 'OK 14'
