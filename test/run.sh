#!/bin/sh
# Tests the output and exit codes of the built program, $PROGRAM. It runs in an empty folder.
set -eu

# Runs a command, saves what it prints in the files out and err, and checks its exit code.
expect_exit() {
  expected_code=$1
  shift
  code=0
  "$@" > out 2> err || code=$?
  if [ "$code" != "$expected_code" ]; then
    echo "$*: expected exit code $expected_code, but got $code: $(cat err)"
    exit 1
  fi
}

expect_text() {
  grep -qF -- "$2" "$1" || { echo "expected '$2' in $1, but got: $(cat "$1")"; exit 1; }
}

# A Windows file, with a name that isn't UTF-8.
printf '[JUNCTIONS]\r\nVo\353l 5\r\ntip 6\r\n[TANKS]\r\nT\r\n[PIPES]\r\n1 T Vo\353l 9 50 140\r\n' > kept
{ cat kept; printf '2 Vo\353l tip 9 50 140\r\n'; } > in
LC_ALL=C grep -av tip kept > expected
expect_exit 0 "$PROGRAM" in -o reduced -m map -d 50
cmp expected reduced
expect_text map "tip,Voël,0"

ln -s in link
expect_exit 2 "$PROGRAM" in -o link -m map
expect_text err 'is the original model'

expect_exit 2 "$PROGRAM" missing -o reduced -m map
expect_text err 'no such file or folder'

expect_exit 0 "$PROGRAM" --help
expect_text out usage
