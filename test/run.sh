#!/bin/sh
# Tests the output and exit codes of the built program, $PROGRAM. It runs in an empty folder.
set -eu

# Runs a command, saves what it prints in the files out and err, and checks its exit code.
expect_exit() {
  expected_code=$1
  shift
  code=0
  "$@" > out 2> err || code=$?
  if [ "$code" != "$expected_code" ]; then
    echo "$*: expected exit code $expected_code, but got $code: $(cat err)"
    exit 1
  fi
}

expect_text() {
  grep -qF -- "$2" "$1" || { echo "expected '$2' in $1, but got: $(cat "$1")"; exit 1; }
}

expect_exit 2 "$PROGRAM" history
expect_text err 'no such file or folder'

expect_exit 0 "$PROGRAM" open --on 2027-01-01 Salim=40 Aisha=344
expect_exit 0 "$PROGRAM" sell 0..4 --from Salim --to Hamad --on 2027-06-01
expect_exit 1 "$PROGRAM" sell 3..9 --from Salim --to Zahra --on 2027-05-01
expect_text err 'it would undermine a later entry'

mkdir elsewhere
cp falaj.json elsewhere/copy.json
expect_exit 0 "$PROGRAM" --register elsewhere/copy.json inherit --from Aisha Badr=1 --on 2027-07-01
expect_text out 'Entry 2'

expect_exit 0 "$PROGRAM" --help
expect_text out usage

# With standard output on a full disk, a sale that's saved mustn't look as if it had failed.
to_full_disk() { "$@" > /dev/full; }

expect_exit 0 "$PROGRAM" inherit --from Aisha Zahra=1/2 Badr=1/2 --on 2027-07-01
expect_exit 0 to_full_disk "$PROGRAM" sell 40..50 --from Aisha --to Hamad --on 2027-02-01
expect_text err 'entry 3 was recorded'
expect_text err 'In entry 2, athars 212..217 now pass to Zahra, not to Badr.'
expect_exit 0 "$PROGRAM" history
expect_text out 'Entry 3'

expect_exit 0 to_full_disk "$PROGRAM" strike 3 --why 'it fell through'
expect_text err 'correction 1 was recorded'
expect_exit 0 "$PROGRAM" journal
expect_text out 'In entry 2, athars 212..217 now pass to Zahra, not to Badr.'
expect_text out 'In entry 2, athars 212..217 now pass to Badr, not to Zahra.'

# A command that only prints has failed if it can't.
expect_exit 101 to_full_disk "$PROGRAM" history
