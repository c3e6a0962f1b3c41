#!/bin/sh
# Tests the output and exit codes of the built program, $PROGRAM. It runs in an empty folder.
set -eu

# Runs a command, saves what it prints in the files out and err, and checks its exit code.
expect_exit() {
  expected_code=$1
  shift
  code=0
  "$@" > out 2> err || code=$?
  if [ "$code" != "$expected_code" ]; then
    echo "$*: expected exit code $expected_code, but got $code: $(cat err)"
    exit 1
  fi
}

expect_text() {
  grep -qF -- "$2" "$1" || { echo "expected '$2' in $1, but got: $(cat "$1")"; exit 1; }
}

printf 'trigger push\njob build\n' > small.ci
expect_exit 0 "$PROGRAM" plan small.ci
expect_text out 'runs     build'

expect_exit 0 "$PROGRAM" check - < small.ci
expect_text out '0 findings'

printf '  input sources\n' >> small.ci
expect_exit 1 "$PROGRAM" check small.ci
expect_text out 'small.ci:2: on push: missing input: build reads sources, which no other job makes'

# A report that can't be written is trouble, whatever it says.
printf 'trigger push\njob build\n' > clean.ci
for arguments in 'check small.ci' 'check clean.ci' 'plan small.ci'; do
  expect_exit 2 sh -c "\"\$PROGRAM\" $arguments > /dev/full"
  expect_text err "wirecheck: the output couldn't be written"
done

expect_exit 2 "$PROGRAM" plan missing
expect_text err 'no such file or folder'

expect_exit 0 "$PROGRAM" --help
expect_text out usage
