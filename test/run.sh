#!/bin/sh
# Tests the output and exit codes of the built program, $PROGRAM. It runs in an empty folder.
set -eu

# Runs a command, saves what it prints in the files out and err, and checks its exit code.
expect_exit() {
  expected_code=$1
  shift
  code=0
  "$@" > out 2> err || code=$?
  if [ "$code" != "$expected_code" ]; then
    echo "$*: expected exit code $expected_code, but got $code: $(cat err)"
    exit 1
  fi
}

expect_text() {
  grep -qF -- "$2" "$1" || { echo "expected '$2' in $1, but got: $(cat "$1")"; exit 1; }
}

printf '19:00 <@ada> good evening\n' > ada.log
expect_exit 0 "$PROGRAM" timeline ada.log
expect_text out '19:00:00  1  <ada> good evening'

printf '19:01 <@ada> #motion Adjourn\n19:01 <@ada> +1\n19:02 <@ada> #close\n' >> ada.log
echo 'Ada: ada' > members.txt
printf 'chair: Ada\nquorum: 1\n' > rules.txt
expect_exit 0 "$PROGRAM" minutes --members members.txt --rules rules.txt ada.log
expect_text out 'Result: CARRIED'

expect_exit 2 "$PROGRAM" timeline missing.log
expect_text err 'no such file or folder'

expect_exit 0 "$PROGRAM" --help
expect_text out usage
