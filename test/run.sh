#!/bin/sh
# Tests the output and exit codes of the built program, $PROGRAM. It runs in an empty folder.
set -eu

# Runs a command, saves what it prints in the files out and err, and checks its exit code.
expect_exit() {
  expected_code=$1
  shift
  code=0
  "$@" > out 2> err || code=$?
  if [ "$code" != "$expected_code" ]; then
    echo "$*: expected exit code $expected_code, but got $code: $(cat err)"
    exit 1
  fi
}

expect_text() {
  grep -qF -- "$2" "$1" || { echo "expected '$2' in $1, but got: $(cat "$1")"; exit 1; }
}

example=$(dirname "$0")/../example
cp "$example/contacts.json" "$example/inbox.mbox" .

expect_exit 1 "$PROGRAM" contacts.json inbox.mbox
expect_text out 'borrows the name of the contact Ann Lee'
expect_text out 'papermi11.example imitates the trusted domain papermill.example, with "1" for "l"'
expect_text err '6 messages, 3 suspicious'

# The same mail, with CR LF line endings and through a pipe, gives the same report.
mv out expected
awk '{ printf "%s\r\n", $0 }' inbox.mbox | expect_exit 1 "$PROGRAM" contacts.json -
diff expected out

expect_exit 0 "$PROGRAM" contacts.json - < /dev/null

expect_exit 2 "$PROGRAM" contacts.json missing
expect_text err 'no such file or folder'

expect_exit 0 "$PROGRAM" --help
expect_text out usage
