#!/bin/sh
# Tests the output and exit codes of the built program, $PROGRAM. It runs in an empty folder.
set -eu

# Runs a command, saves what it prints in the files out and err, and checks its exit code.
expect_exit() {
  expected_code=$1
  shift
  code=0
  "$@" > out 2> err || code=$?
  if [ "$code" != "$expected_code" ]; then
    echo "$*: expected exit code $expected_code, but got $code: $(cat err)"
    exit 1
  fi
}

expect_text() {
  grep -qF -- "$2" "$1" || { echo "expected '$2' in $1, but got: $(cat "$1")"; exit 1; }
}

printf 'role Captain\nperformer Ada: *Captain\nperformer Bo: Captain\n' > show

expect_exit 0 "$PROGRAM" cover show Ada
expect_text out 'Captain  Bo  in place of Ada'

expect_exit 1 "$PROGRAM" cover show Ada Bo
expect_text out "The show can't go on"

expect_exit 2 "$PROGRAM" cover missing
expect_text err 'no such file or folder'

expect_exit 0 "$PROGRAM" --help
expect_text out usage

to_full_disk() { "$PROGRAM" "$@" > /dev/full; }
to_closed_output() { "$PROGRAM" "$@" >&-; }

# Checks that a command line prints something, and exits with 2 and a reason when it can't.
expect_loss_is_reported() {
  "$PROGRAM" "$@" > out || true
  [ -s out ] || { echo "$*: printed nothing"; exit 1; }
  for lose_output in to_full_disk to_closed_output; do
    expect_exit 2 "$lose_output" "$@"
    expect_text err 'standard output'
  done
}

# The commands are taken from the help, so that a new one is tried too.
commands=$("$PROGRAM" --help | awk '/^  [a-z]+ FILE/ { print $1 }')
[ -n "$commands" ] || { echo "the help lists no commands"; exit 1; }
for command in $commands; do
  expect_loss_is_reported "$command" show
  expect_loss_is_reported "$command" --help
  expect_loss_is_reported "$command" show -h
  expect_loss_is_reported help "$command"
done

for help in --help -h help; do expect_loss_is_reported "$help"; done
