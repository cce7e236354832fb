#!/bin/sh
# Runs the demo client against the built server, and kills the server after a closure.
set -e
demo=$(dirname "$0")/../demo
export OPERATOR_KEY="a key that is only for tests"

start() {
  rm -f ready
  mkfifo ready
  "$PROGRAM" --listen "127.0.0.1:$PORT" --map "$demo/lisbon" --data data "$@" > ready &
  server=$!
  read -r _ < ready
}

expect() {
  expected=$1
  shift
  reply=$("$demo/client.py" --port "$PORT" "$@" | sed -n 1p)
  [ "$reply" = "$expected" ] || { echo "$*: expected $expected, but got $reply"; exit 1; }
}

trap 'kill $server' EXIT
chair="slope_up=5 slope_down=8 curb_up=20 curb_down=50 width=800 cobbles=flat"
start --first-start
expect "ARRIVE 384" ROUTE rossio carmo "$chair"
expect "REST 594" --size 256 ROUTE rossio chiado "$chair"
expect "REST 982" --size 256 GUIDE comercio chiado "$chair"
expect "MARKED santa-justa closed 1" MARK santa-justa closed 1

kill -KILL $server
wait $server || true

# A mistyped folder mustn't make the closed elevator count as open.
status=0
timeout 20 "$PROGRAM" --listen "127.0.0.1:$PORT" --map "$demo/lisbon" --data dtaa || status=$?
[ $status = 2 ] || { echo "on a mistyped folder: expected exit code 2, but got $status"; exit 1; }

start
expect "NO-ROUTE" ROUTE rossio carmo "$chair"
expect "ARRIVE 1241" ROUTE carmo rossio "$chair"

stamp=$("$demo/client.py" --port "$PORT" STATUS santa-justa | cut -d ' ' -f 5)
expect "MARKED santa-justa open 2" MARK santa-justa open 2 "$stamp"
expect "ARRIVE 384" ROUTE rossio carmo "$chair"

trap - EXIT
kill $server
wait $server
