#!/bin/sh
# Tests the output and exit codes of the built program, $PROGRAM. It runs in an empty folder.
set -eu

# Runs a command, saves what it prints in the files out and err, and checks its exit code.
expect_exit() {
  expected_code=$1
  shift
  code=0
  "$@" > out 2> err || code=$?
  if [ "$code" != "$expected_code" ]; then
    echo "$*: expected exit code $expected_code, but got $code: $(cat err)"
    exit 1
  fi
}

expect_text() {
  grep -qF -- "$2" "$1" || { echo "expected '$2' in $1, but got: $(cat "$1")"; exit 1; }
}

printf 'corner a 0.001 0 fixed\ncorner b 40.001 0\ncorner c 0.001 30\nparcel plot: a b c\n' > survey
expect_exit 0 "$PROGRAM" pack survey --out map
expect_text out 'plot,600.0000000,'

expect_exit 0 "$PROGRAM" unpack map
expect_text out 'corner 1 0.001 0.000 fixed'

head -c 12 map > short
expect_exit 1 "$PROGRAM" unpack short
expect_text err 'damaged or incomplete'

ln -s survey link
expect_exit 2 "$PROGRAM" pack survey --out link
expect_text err 'would overwrite the survey'

# A survey is spared when it's behind a link or piped in, and so is the statement's file.
cp survey other
ln -s other other_link
expect_exit 2 "$PROGRAM" pack survey --out other_link
expect_text err "other_link: it isn't a map, and --out only replaces a map"
cat other | expect_exit 2 "$PROGRAM" pack /dev/stdin --out other
cmp survey other
expect_exit 2 "$PROGRAM" pack survey --out out
test ! -s out

ln -s map map_link
expect_exit 0 "$PROGRAM" pack survey --out map_link
test -L map_link

# What isn't an ordinary file isn't read, so a pipe with no writer can't hold the command up.
expect_exit 0 "$PROGRAM" pack survey --out /dev/null
mkdir folder
expect_exit 3 "$PROGRAM" pack survey --out folder
mkfifo pipe
expect_exit 3 "$PROGRAM" pack survey --out pipe
"$PROGRAM" pack survey --out /dev/stdout | cat > piped
expect_text piped PCL1

expect_exit 0 "$PROGRAM" --help
expect_text out usage
