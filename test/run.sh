#!/bin/sh
# Tests the output and exit codes of the built program, $PROGRAM. It runs in an empty folder.
set -eu

# Runs a command, saves what it prints in the files out and err, and checks its exit code.
expect_exit() {
  expected_code=$1
  shift
  code=0
  "$@" > out 2> err || code=$?
  if [ "$code" != "$expected_code" ]; then
    echo "$*: expected exit code $expected_code, but got $code: $(cat err)"
    exit 1
  fi
}

expect_text() {
  grep -qF -- "$2" "$1" || { echo "expected '$2' in $1, but got: $(cat "$1")"; exit 1; }
}

printf 'corner a 0.001 0 fixed\ncorner b 40.001 0\ncorner c 0.001 30\nparcel plot: a b c\n' > survey
expect_exit 0 "$PROGRAM" pack survey --out map
expect_text out 'plot,600.0000000,'

expect_exit 0 "$PROGRAM" unpack map
expect_text out 'corner 1 0.001 0.000 fixed'

head -c 12 map > short
expect_exit 1 "$PROGRAM" unpack short
expect_text err 'damaged or incomplete'

ln -s survey link
expect_exit 2 "$PROGRAM" pack survey --out link
expect_text err 'would overwrite the survey'

expect_exit 0 "$PROGRAM" --help
expect_text out usage
