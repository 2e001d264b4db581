#!/bin/sh
# Tests the output and exit codes of the built program, $PROGRAM. It runs in an empty folder.
set -eu

# Runs a command, saves what it prints in the files out and err, and checks its exit code.
expect_exit() {
  expected_code=$1
  shift
  code=0
  "$@" > out 2> err || code=$?
  if [ "$code" != "$expected_code" ]; then
    echo "$*: expected exit code $expected_code, but got $code: $(cat err)"
    exit 1
  fi
}

expect_text() {
  grep -qF -- "$2" "$1" || { echo "expected '$2' in $1, but got: $(cat "$1")"; exit 1; }
}

printf 'hour,arrivals,departures\nearly,1,5\nrush,1,9\n' > in
expect_exit 0 "$PROGRAM" in --cover 50
expect_text out '3         1           9         5       4  rush'

printf 'arrivals,departures\n1,-5\n' > bad
expect_exit 1 "$PROGRAM" bad
expect_text err 'line 2: departures must be a whole number'

expect_exit 2 "$PROGRAM" missing
expect_text err 'no such file or folder'

expect_exit 0 "$PROGRAM" --help
expect_text out usage

if [ -w /dev/full ]; then
  expect_exit 3 sh -c '"$PROGRAM" in > /dev/full'
  expect_text err 'the output is incomplete'
  expect_exit 3 sh -c '"$PROGRAM" --help > /dev/full'
  expect_text err 'runway: the output is incomplete'
fi

# Runs a command with the descriptor $1 on a pipe that has no reader.
with_closed_pipe() (
  descriptor=$1
  shift
  rm -f pipe
  mkfifo pipe
  exec 8<> pipe 9> pipe 8<&-
  eval "\"\$@\" $descriptor>&9"
)

# Warnings that can't be written change neither the report nor the exit code.
printf 'arrivals,departures\n1,5\n1,400\n' > slip
expect_exit 0 "$PROGRAM" slip
expect_text err 'runway: warning: line 3: 400 departures is far above the usual peak of 5'
mv out report
expect_exit 0 with_closed_pipe 2 "$PROGRAM" slip
cmp out report
expect_exit 0 sh -c '"$PROGRAM" slip 2>&-'
cmp out report
if [ -w /dev/full ]; then
  expect_exit 0 sh -c '"$PROGRAM" slip 2> /dev/full'
  cmp out report
fi

# Nor are they lost when the reader of the report goes away.
expect_exit 141 with_closed_pipe 1 "$PROGRAM" slip
expect_text err 'runway: warning: line 3:'

expect_exit 141 with_closed_pipe 1 "$PROGRAM" --help
