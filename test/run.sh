#!/bin/sh
# Tests the output and exit codes of the built program, $PROGRAM. It runs in an empty folder.
set -e

# Runs a command, saves what it prints in the files out and err, and checks its exit code.
expect_exit() {
  expected_code=$1
  shift
  code=0
  "$@" > out 2> err || code=$?
  if [ "$code" != "$expected_code" ]; then
    echo "$*: expected exit code $expected_code, but got $code: $(cat err)"
    exit 1
  fi
}

expect_text() {
  grep -qF -- "$2" "$1" || { echo "expected '$2' in $1, but got: $(cat "$1")"; exit 1; }
}

expect_exit 0 "$PROGRAM" compare
for title in 'Sonar filtering' 'Depth sorting' 'Map gridding'; do
  expect_text out "$title: 50 pings"
done

expect_exit 2 "$PROGRAM" compare small,alus=0
expect_text err 'alus has to be a whole number from 1 to 256'

expect_exit 0 "$PROGRAM" --help
expect_text out usage

# Runs the program with an output that's only open for reading.
unwritable() { "$PROGRAM" "$@" 1< /dev/null; }

for command in 'compare tiny' 'sweep tiny alus 1' 'upgrades tiny' 'pace 9 tiny' 'trim 9 tiny' \
  'trim 99000 tiny' legend --help 'sweep --help'; do
  expect_exit 3 unwritable --pings 1 $command
  expect_text err 'the output is incomplete'
done
