#!/bin/sh
# Tests the output and exit codes of the built program, $PROGRAM. It runs in an empty folder.
set -eu

# Runs a command, saves what it prints in the files out and err, and checks its exit code.
expect_exit() {
  expected_code=$1
  shift
  code=0
  "$@" > out 2> err || code=$?
  if [ "$code" != "$expected_code" ]; then
    echo "$*: expected exit code $expected_code, but got $code: $(cat err)"
    exit 1
  fi
}

expect_text() {
  grep -qF -- "$2" "$1" || { echo "expected '$2' in $1, but got: $(cat "$1")"; exit 1; }
}

printf '[2/4, (x + 1)^2]\n' > in
printf '{1/2, x^2 + 2*x + 1}\n' > expected
expect_exit 0 "$PROGRAM" --shape 'list(polynomial(x))' --to mathematica --from pari in
diff expected out

# The program is allowed to read a dialect that the command line names.
printf 'list = {_, _}\n' > mine
expect_exit 0 "$PROGRAM" --shape 'list(polynomial(x))' --to mine --from mine < expected
diff expected out

expect_exit 1 "$PROGRAM" --shape 'list(rational)' --to gap --from pari in
expect_text err 'in:1:8: expected a number'

expect_exit 2 "$PROGRAM" --shape integer --to gap --from pari missing
expect_text err 'no such file or folder'

printf '[1, 2]\n[1, 3]\n' > rows
expect_exit 4 "$PROGRAM" --shape 'record(a: integer, b: integer)' --key a --to pari --from pari rows
expect_text err 'rows:2: conflict with rows:1: same a; different b'
diff rows out

# A table that wasn't all written mustn't pass for a finished one.
if [ -w /dev/full ]; then
  expect_exit 3 sh -c '"$0" --shape "list(polynomial(x))" --to gap --from pari in > /dev/full' "$PROGRAM"
  expect_text err 'the output is incomplete'

  # Nor must a report that was lost pass for one that found no duplicates.
  expect_exit 3 sh -c '"$0" --shape "list(polynomial(x))" --to mine --unique --from pari in in 2> /dev/full' "$PROGRAM"
  diff expected out

  # A conflict doesn't hide either loss.
  for stream in 1 2; do
    expect_exit 3 sh -c '"$0" -s "record(a: integer, b: integer)" -k a -t pari -f pari rows '"$stream> /dev/full" "$PROGRAM"
  done
fi

expect_exit 0 "$PROGRAM" --help
expect_text out usage
