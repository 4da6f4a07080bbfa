#!/bin/sh
# Tests the output and exit codes of the built program, $PROGRAM. It runs in an empty folder.
set -eu

# Runs a command, saves what it prints in the files out and err, and checks its exit code.
expect_exit() {
  expected_code=$1
  shift
  code=0
  "$@" > out 2> err || code=$?
  if [ "$code" != "$expected_code" ]; then
    echo "$*: expected exit code $expected_code, but got $code: $(cat err)"
    exit 1
  fi
}

expect_text() {
  grep -qF -- "$2" "$1" || { echo "expected '$2' in $1, but got: $(cat "$1")"; exit 1; }
}

printf 'panel ear patches 30\nedge rim 0,0 80,0 40,120 0,0\n' > in
expect_exit 0 "$PROGRAM" in pictures
expect_text out ear.svg
expect_text pictures/ear.svg patch-1

# A refit doesn't wait to read a pipe in a kept picture's place.
mkdir piped
mkfifo piped/ear.svg
expect_exit 2 timeout 20 "$PROGRAM" in piped --after in
expect_text err ear.svg

expect_exit 2 "$PROGRAM" missing pictures
expect_text err 'no such file or folder'

expect_exit 0 "$PROGRAM" --help
expect_text out usage
