#!/bin/sh
# Tests the output and exit codes of the built program, $PROGRAM. It runs in an empty folder.
set -eu

# Runs a command, saves what it prints in the files out and err, and checks its exit code.
expect_exit() {
  expected_code=$1
  shift
  code=0
  "$@" > out 2> err || code=$?
  if [ "$code" != "$expected_code" ]; then
    echo "$*: expected exit code $expected_code, but got $code: $(cat err)"
    exit 1
  fi
}

expect_text() {
  grep -qF -- "$2" "$1" || { echo "expected '$2' in $1, but got: $(cat "$1")"; exit 1; }
}

seq 1 20000 > dump
expect_exit 0 "$PROGRAM" pack dump -o archive
expect_exit 0 "$PROGRAM" restore archive
cmp dump out
cat dump | "$PROGRAM" pack 2> err | "$PROGRAM" restore | cmp dump -

"$PROGRAM" pack dump > merged 2>&1
cmp archive merged

head -c 1000 archive > short
expect_exit 1 "$PROGRAM" restore short -o back
expect_text err 'cut short'
test ! -e back

cp dump only_copy
expect_exit 2 sh -c '"$PROGRAM" pack only_copy >> only_copy'
cmp dump only_copy

expect_exit 2 "$PROGRAM" pack missing
expect_text err 'no such file or folder'

expect_exit 0 "$PROGRAM" --help
expect_text out usage
