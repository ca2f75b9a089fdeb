#!/bin/sh
# Tests the output and exit codes of the built program, $PROGRAM. It runs in an empty folder.
set -eu

# Runs a command, saves what it prints in the files out and err, and checks its exit code.
expect_exit() {
  expected_code=$1
  shift
  code=0
  "$@" > out 2> err || code=$?
  if [ "$code" != "$expected_code" ]; then
    echo "$*: expected exit code $expected_code, but got $code: $(cat err)"
    exit 1
  fi
}

expect_text() {
  grep -qF -- "$2" "$1" || { echo "expected '$2' in $1, but got: $(cat "$1")"; exit 1; }
}

# A Windows file, with a name that isn't UTF-8.
printf '[JUNCTIONS]\r\nVo\353l 5\r\ntip 6\r\n[TANKS]\r\nT\r\n[PIPES]\r\n1 T Vo\353l 9 50 140\r\n' > kept
{ cat kept; printf '2 Vo\353l tip 9 50 140\r\n'; } > in
LC_ALL=C grep -av tip kept > expected
expect_exit 0 "$PROGRAM" in -o reduced -m map -d 50
cmp expected reduced
expect_text map "tip,Voël,0"

ln -s in link
expect_exit 2 "$PROGRAM" in -o link -m map
expect_text err 'is the original model'

# A stream that can't be written leaves the other output as it was, and no temporary file.
mkdir saved
echo earlier > saved/file
expect_untouched() {
  test "$(ls -A saved) $(cat saved/file)" = 'file earlier' || { echo "$1 changed a file"; exit 1; }
}

expect_exit 3 "$PROGRAM" in -o /dev/full -m saved/file
expect_untouched 'a full device for the model'
expect_exit 3 "$PROGRAM" in -o saved/file -m /dev/full
expect_untouched 'a full device for the map'

# This model is more than a pipe holds, and its reader leaves after one line.
{ cat in; echo '[TITLE]'; seq 200000; } > long
for stream in /dev/stdout /dev/fd/1; do
  { "$PROGRAM" long -o $stream -m saved/file 2> err || echo "exit $?" >> err; } | head -n 1 > out
  expect_text err 'exit 3'
  expect_untouched 'a closed pipe'
done

# Nothing is sent to a stream if the other output can't be written.
expect_exit 3 "$PROGRAM" in -o missing/reduced -m /dev/stdout
test ! -s out
expect_exit 3 "$PROGRAM" in -o /dev/stdout -m missing/map
test ! -s out

# Streams and links work as either output, and a link stays a link.
ln -s /dev/stdout to_stdout
for stream in /dev/stdout to_stdout; do
  rm reduced
  expect_exit 0 "$PROGRAM" in -o reduced -m $stream -d 50
  cmp map out
  cmp expected reduced
  "$PROGRAM" in -o $stream -m piped_map -d 50 2> err | cmp expected -
  cmp map piped_map
done

ln -s saved/file to_file
expect_exit 0 "$PROGRAM" in -o to_file -m /dev/null -d 50
test -L to_file
cmp expected saved/file

# One reader can take the map from a named pipe, and then the model from another.
mkfifo first second
timeout 20 cat first second > both &
expect_exit 0 timeout 20 "$PROGRAM" in -o second -m first -d 50
wait
cat map expected | cmp - both

expect_exit 2 "$PROGRAM" missing -o reduced -m map
expect_text err 'no such file or folder'

expect_exit 0 "$PROGRAM" --help
expect_text out usage
