#!/bin/sh
# Tests the output and exit codes of the built program, $PROGRAM. It runs in an empty folder.
set -eu

# Runs a command, saves what it prints in the files out and err, and checks its exit code.
expect_exit() {
  expected_code=$1
  shift
  code=0
  "$@" > out 2> err || code=$?
  if [ "$code" != "$expected_code" ]; then
    echo "$*: expected exit code $expected_code, but got $code: $(cat err)"
    exit 1
  fi
}

expect_text() {
  grep -qF -- "$2" "$1" || { echo "expected '$2' in $1, but got: $(cat "$1")"; exit 1; }
}

examples=$(dirname "$0")/../examples

expect_exit 1 "$PROGRAM" "$examples/rules.json" "$examples/weld.csv"
diff "$examples/report.txt" out

# A pipe can only be read once, and is written in turns.
cat "$examples/weld.csv" | expect_exit 1 "$PROGRAM" "$examples/rules.json" /dev/stdin
diff "$examples/report.txt" out
"$PROGRAM" "$examples/rules.json" "$examples/weld.csv" --svg /dev/stdout | cat > out
cat "$examples/weld.svg" "$examples/report.txt" | diff - out

printf 'id,position,length,depth\nA,10,5,1\n' > sound.csv
expect_exit 0 "$PROGRAM" "$examples/rules.json" sound.csv
expect_text out PASS
expect_text out 'There is no height column'

printf 'id,position,length,depth\nA,10,,1\n' > blank.csv
expect_exit 3 "$PROGRAM" "$examples/rules.json" blank.csv
expect_text out INCOMPLETE

expect_exit 2 "$PROGRAM" "$examples/rules.json" missing.csv
expect_text err 'no such file or folder'

expect_exit 0 "$PROGRAM" --help
expect_text out usage
