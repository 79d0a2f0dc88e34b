#!/bin/sh
# Tests the output and exit codes of the built program, $PROGRAM. It runs in an empty folder.
set -eu

# Runs a command, saves what it prints in the files out and err, and checks its exit code.
expect_exit() {
  expected_code=$1
  shift
  code=0
  "$@" > out 2> err || code=$?
  if [ "$code" != "$expected_code" ]; then
    echo "$*: expected exit code $expected_code, but got $code: $(cat err)"
    exit 1
  fi
}

expect_text() {
  grep -qF -- "$2" "$1" || { echo "expected '$2' in $1, but got: $(cat "$1")"; exit 1; }
}

limits='--interval 10ms --max-delay 500ms --max-airtime 25'

echo '..x.' > short.log
expect_exit 0 "$PROGRAM" short.log $limits
expect_text out '3 packets (30ms), with 1 lost'

expect_exit 2 "$PROGRAM" missing $limits
expect_text err 'no such file or folder'

# Standard input that can't be read is called "-" only among several logs.
expect_exit 2 "$PROGRAM" - $limits < .
expect_text err 'paddle: "standard input": '
expect_exit 2 "$PROGRAM" short.log - $limits < .
expect_text err "paddle: \"-\": it's a folder"

# The largest values that the options accept.
echo '.x......' > one_loss.log
expect_exit 0 "$PROGRAM" one_loss.log --interval 1us --max-delay 300000000h \
  --max-airtime 90000000000000000 --top 9223372036854775807
expect_text out 'Groups of 5 readings, spaced 1 slot apart'

if [ -w /dev/full ]; then
  expect_exit 3 sh -c '"$@" > /dev/full' sh "$PROGRAM" short.log $limits
  expect_text err 'the report is incomplete'
fi

expect_exit 0 "$PROGRAM" --help
expect_text out usage
expect_text out 'one spelling throughout'
expect_text out 'one layout for the whole boat'
expect_text out '--max-loss PERCENT'
