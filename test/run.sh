#!/bin/sh
# Tries the built program, $PROGRAM, on the files in demo/. It runs in an empty folder.
set -eu
cp -r "$(dirname "$0")/../demo/." .

# Runs a command, saves what it prints in the files out and err, and checks its exit code.
expect_exit() {
  expected_code=$1
  shift
  code=0
  "$@" > out 2> err || code=$?
  if [ "$code" != "$expected_code" ]; then
    echo "$*: expected exit code $expected_code, but got $code: $(cat err)"
    exit 1
  fi
}

expect_text() {
  grep -qF -- "$2" "$1" || { echo "expected '$2' in $1, but got: $(cat "$1")"; exit 1; }
}

chmod 640 players/ann.json
expect_exit 3 flock players/ann.json "$PROGRAM" grant players jan-7.json lost.csv --wait 0s
expect_text err 'ann: still busy'

expect_exit 0 "$PROGRAM" grant players jan-7.json lost.csv
expect_text err '1 granted, 1 done earlier'
expect_text out 'ann,potion,30,25'
[ "$(stat -c %a players/ann.json)" = 640 ]

# A name that's too long to look up fails by itself.
printf 'player,lost_minutes\n%0300d,60\nANN,180\n' 0 > typed.csv
expect_exit 1 "$PROGRAM" grant players jan-7.json typed.csv
expect_text err '0 granted, 1 done earlier, 0 busy, 1 failed'
expect_text out 'ann,potion,30,25'

sed -i 's/"count": 7/"count": 4/' players/bo.json
expect_exit 0 "$PROGRAM" recall players jan-7
printf 'player,item,given,taken_back,shortfall\nbo,potion,5,2,3\n' | diff - out

expect_exit 2 "$PROGRAM" grant missing jan-7.json lost.csv
expect_text err 'no such file or folder'
