#!/bin/sh
# Tests the output and exit codes of the built program, $PROGRAM. It runs in an empty folder.
set -eu

# Runs a command, saves what it prints in the files out and err, and checks its exit code.
expect_exit() {
  expected_code=$1
  shift
  code=0
  "$@" > out 2> err || code=$?
  if [ "$code" != "$expected_code" ]; then
    echo "$*: expected exit code $expected_code, but got $code: $(cat err)"
    exit 1
  fi
}

expect_text() {
  grep -qF -- "$2" "$1" || { echo "expected '$2' in $1, but got: $(cat "$1")"; exit 1; }
}

printf 'create table t (k int primary key)\ninsert into t values (7)\n' > in
expect_exit 0 "$PROGRAM" db in
expect_exit 1 "$PROGRAM" db in
echo 'select * from t' | expect_exit 0 "$PROGRAM" db
expect_text out k=7

printf 'delete from t' | expect_exit 2 "$PROGRAM" db
expect_text err 'line 1: it has no newline'
printf 'select * from t\r\n-- the end' > in
expect_exit 0 "$PROGRAM" db in
expect_text out k=7

printf torn >> db/journal
expect_exit 0 "$PROGRAM" db in
expect_text err 'cut 4 bytes off the end of the journal'
expect_text out k=7

expect_exit 2 "$PROGRAM" db missing
expect_text err 'no such file or folder'
expect_exit 3 "$PROGRAM" in in

expect_exit 0 "$PROGRAM" --help
expect_text out usage
