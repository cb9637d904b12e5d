#!/bin/sh
# Tests the output and exit codes of the built program, $PROGRAM. It runs in an empty folder.
set -e
set -u

# Runs a command, saves what it prints in the files out and err, and checks its exit code.
expect_exit() {
  expected_code=$1
  shift
  code=0
  "$@" > out 2> err || code=$?
  if [ "$code" != "$expected_code" ]; then
    echo "$*: expected exit code $expected_code, but got $code: $(cat err)"
    exit 1
  fi
}

expect_text() {
  grep -qF -- "$2" "$1" || { echo "expected '$2' in $1, but got: $(cat "$1")"; exit 1; }
}

printf 'unit ms\nschedule start=0 rate=100 count=2\nslot,sent,finished\n0,0,30\n1,30,45\n' > trace
expect_exit 0 "$PROGRAM" trace
expect_text out 'max           30.000          35.000'

# A trace can come through a pipe, as from a decompressor.
cat trace | expect_exit 0 "$PROGRAM" /dev/stdin
expect_text out 'max           30.000          35.000'

# If its writer dies partway through a line, the pipe just ends.
printf 'unit ms\nsent,finished\n0,4' | expect_exit 1 "$PROGRAM" /dev/stdin
expect_text err '/dev/stdin:3: the line has no line ending'

ln -s trace link
expect_exit 2 "$PROGRAM" trace link
expect_text err 'link: this file was already given, as trace'

ln trace hard_link
expect_exit 2 "$PROGRAM" trace hard_link
expect_text err 'hard_link: this file was already given, as trace'

echo '1,45,46' >> trace
expect_exit 1 "$PROGRAM" trace
expect_text err 'trace:6: an earlier request has the same slot'

expect_exit 2 "$PROGRAM" missing
expect_text err 'no such file or folder'

printf 'unit ms\nsent,finished\n0,1\n' > trace
expect_exit 3 sh -c '"$PROGRAM" trace > /dev/full'
expect_text err 'the output is incomplete'

# Output that's lost comes before a verdict, and that includes the note on never-sent requests.
printf 'unit ms\nschedule start=0 rate=100 count=2\nslot,sent,finished\n0,0,30\n' > trace
expect_exit 0 "$PROGRAM" --limit 50=30ms trace
expect_text err '1 request sent, 1 scheduled but never sent.'
expect_exit 4 "$PROGRAM" --limit 99=30ms trace
expect_text out 'FAIL p99 never, limit 30ms (corrected)'
for limit in 50=30ms 99=30ms; do
  expect_exit 3 sh -c '"$PROGRAM" --limit "$0" trace > /dev/full' "$limit"
  expect_exit 3 sh -c '"$PROGRAM" --limit "$0" trace 2> /dev/full' "$limit"
done

# So do the notes on early sends, and on a trace with no requests.
printf 'unit ms\nschedule start=9 rate=100 count=1\nslot,sent,finished\n0,0,30\n' > early
printf 'unit ms\nsent,finished\n' > idle
printf 'unit ms\nsent,finished\n0,30\n' > busy
for limit in 50=30ms 50=1ms; do
  expect_exit 3 sh -c '"$PROGRAM" --limit "$0" early 2> /dev/full' "$limit"
  expect_exit 3 sh -c '"$PROGRAM" --limit "$0" busy idle 2> /dev/full' "$limit"
done
