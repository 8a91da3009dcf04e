#!/bin/bash
# Prunes a folder of real files through the built server, which is killed in the grace period.
# The test runner sets PROGRAM and PORT.
set -e
trap 'kill "$pid" 2> /dev/null || true' EXIT
token=a-token-for-this-test
export TOKENS=ann:$token

# Opens a connection as file descriptor 3.
connect() { exec 3<> "/dev/tcp/127.0.0.1/$PORT"; }

start_server() {
  "$PROGRAM" --listen "127.0.0.1:$PORT" --data data --grace 1s &
  pid=$!
  for _ in $(seq 100); do
    (connect) 2> /dev/null && break
    sleep 0.1
  done
  connect
  ask "LOGIN $token" 'OK hello ann'
}

# Sends the request $1, and puts the reply's rows in the file "rows". Exits with an error unless
# the reply's last line matches $2.
ask() {
  printf '%s\n' "$1" >&3
  : > rows
  while read -r -t 20 line <&3 && [[ $line == '* '* ]]; do echo "${line#\* }" >> rows; done
  [[ $line == $2 ]] || { echo "$1 gave $line"; exit 1; }
}

# Exits with an error unless the server, run with the remaining arguments, exits with the code $1.
expect_exit() {
  local code=0
  timeout 20 "$PROGRAM" --listen 127.0.0.1:0 "${@:2}" || code=$?
  [ $code = "$1" ] || { echo "${*:2} exited with $code"; exit 1; }
}

mkdir -p mirror/pool
(cd mirror && truncate -s 100 pool/old && truncate -s 200 pool/new && truncate -s 20 pool/docs)
describe() { (cd mirror && stat -c '%s %n' "$@"); }

start_server
ask 'PROJECT zlib 1 0' OK
ask "PUBLISH zlib 1 2020-01-01"$'\n'"$(describe pool/old pool/docs)"$'\nEND' 'OK files=2'
ask "PUBLISH zlib 2 2021-01-01"$'\n'"$(describe pool/new pool/docs)"$'\nEND' 'OK files=2'
ask 'PROPOSE 100' 'OK releases=1 files=1 freed=100 shared=20'
ask PREVIEW 'OK preview=1 *'
ask 'CONFIRM 1' 'OK pruning=1 retired=1 *'

expect_exit 3 --data data
expect_exit 2 --data other --grace 0s
(unset TOKENS; expect_exit 2 --data other)

kill -9 "$pid"
wait "$pid" 2> /dev/null || true
sleep 1
start_server
ask 'COLLECT 1' 'OK files=1 freed=100'
(cd mirror && xargs rm -f --) < rows
ask 'DONE 1' OK
[ "$(ls mirror/pool | xargs)" = 'docs new' ] || { echo "the wrong files are left"; exit 1; }

kill "$pid"
wait "$pid" || { echo "it didn't exit cleanly on SIGTERM"; exit 1; }
