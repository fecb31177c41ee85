#!/bin/sh
# Tests the output and exit codes of the built program, $PROGRAM. It runs in an empty folder.
set -eu

# Runs a command, saves what it prints in the files out and err, and checks its exit code.
expect_exit() {
  expected_code=$1
  shift
  code=0
  "$@" > out 2> err || code=$?
  if [ "$code" != "$expected_code" ]; then
    echo "$*: expected exit code $expected_code, but got $code: $(cat err)"
    exit 1
  fi
}

expect_text() {
  grep -qF -- "$2" "$1" || { echo "expected '$2' in $1, but got: $(cat "$1")"; exit 1; }
}

printf 'role Captain\nperformer Ada: *Captain\nperformer Bo: Captain\n' > show

expect_exit 0 "$PROGRAM" cover show Ada
expect_text out 'Captain  Bo  in place of Ada'

expect_exit 1 "$PROGRAM" cover show Ada Bo
expect_text out "The show can't go on"

expect_exit 2 "$PROGRAM" cover missing
expect_text err 'no such file or folder'

expect_exit 0 "$PROGRAM" --help
expect_text out usage

to_full_disk() { "$PROGRAM" "$@" > /dev/full; }
to_closed_output() { "$PROGRAM" "$@" >&-; }

expect_exit 2 to_full_disk --help
expect_exit 2 to_full_disk cover --help
expect_exit 2 to_closed_output --help
