#!/bin/sh
# Tests the output and exit codes of the built program, $PROGRAM. It runs in an empty folder.
set -eu

# Runs a command, saves what it prints in the files out and err, and checks its exit code.
expect_exit() {
  expected_code=$1
  shift
  code=0
  "$@" > out 2> err || code=$?
  if [ "$code" != "$expected_code" ]; then
    echo "$*: expected exit code $expected_code, but got $code: $(cat err)"
    exit 1
  fi
}

expect_text() {
  grep -qF -- "$2" "$1" || { echo "expected '$2' in $1, but got: $(cat "$1")"; exit 1; }
}

printf 'level,wet_kg,moisture,ni,fe,sio2,mgo,al2o3\n5,1500,30,1.8,18,36,20,3\n' > blocks.csv
expect_exit 0 "$PROGRAM" curves blocks.csv
expect_text out 'Whole pit: 1.500 t'

# A pipe that's opened by name has no size or time to watch for changes.
expect_exit 0 sh -c 'cat blocks.csv | "$PROGRAM" curves /dev/stdin'
expect_text out 'Whole pit: 1.500 t'

expect_exit 0 "$PROGRAM" curves - < blocks.csv
expect_text out 'Whole pit: 1.500 t'

expect_exit 2 "$PROGRAM" curves missing
expect_text err 'no such file or folder'

if [ -w /dev/full ]; then
  expect_exit 3 sh -c '"$PROGRAM" curves blocks.csv > /dev/full'
  expect_text err 'the output is incomplete'
fi

expect_exit 0 "$PROGRAM" --help
expect_text out usage
