#!/bin/sh
# Tests the output and exit codes of the built program, $PROGRAM. It runs in an empty folder.
set -eu

# Runs a command, saves what it prints in the files out and err, and checks its exit code.
expect_exit() {
  expected_code=$1
  shift
  code=0
  "$@" > out 2> err || code=$?
  if [ "$code" != "$expected_code" ]; then
    echo "$*: expected exit code $expected_code, but got $code: $(cat err)"
    exit 1
  fi
}

expect_text() {
  grep -qF -- "$2" "$1" || { echo "expected '$2' in $1, but got: $(cat "$1")"; exit 1; }
}

cat > rules <<'END'
race "10K" on 2027-05-16
category "Open" for everyone places 1 clock gun
END
cat > results <<'END'
bib,name,gender,born,gun,chip
1,Ann,F,1985-01-01,40:00,39:00
2,Bea,F,1984-01-01,39:30,39:30
END
expect_exit 0 "$PROGRAM" rules results
expect_text out '1st  39:30  #2  Bea'

expect_exit 1 "$PROGRAM" results rules
expect_text err 'results:1: expected `race`'

expect_exit 2 "$PROGRAM" rules missing
expect_text err 'no such file or folder'

if [ -w /dev/full ]; then
  expect_exit 3 sh -c '"$PROGRAM" rules results > /dev/full'
  expect_text err 'the output is incomplete'
fi

expect_exit 0 "$PROGRAM" --help
expect_text out usage

example=$(dirname "$0")/../example/riverside
expect_exit 0 "$PROGRAM" "$example.rules" "$example.csv"
diff "$example.out" out
