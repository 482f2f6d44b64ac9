#!/bin/sh
# Tests the output and exit codes of the built program, $PROGRAM. It runs in an empty folder.
set -eu

# Runs a command, saves what it prints in the files out and err, and checks its exit code.
expect_exit() {
  expected_code=$1
  shift
  code=0
  "$@" > out 2> err || code=$?
  if [ "$code" != "$expected_code" ]; then
    echo "$*: expected exit code $expected_code, but got $code: $(cat err)"
    exit 1
  fi
}

expect_text() {
  grep -qF -- "$2" "$1" || { echo "expected '$2' in $1, but got: $(cat "$1")"; exit 1; }
}

examples=$(dirname "$0")/../examples

expect_exit 1 "$PROGRAM" "$examples/rules.json" "$examples/weld.csv"
diff "$examples/report.txt" out

# A pipe can only be read once, and is written in turns.
cat "$examples/weld.csv" | expect_exit 1 "$PROGRAM" "$examples/rules.json" /dev/stdin
diff "$examples/report.txt" out
"$PROGRAM" "$examples/rules.json" "$examples/weld.csv" --svg /dev/stdout | cat > out
cat "$examples/weld.svg" "$examples/report.txt" | diff - out

draw() { "$PROGRAM" "$examples/rules.json" "$examples/weld.csv" --svg "$1" || [ $? = 1 ]; }

# Devices and named pipes are written, and a standard stream is added to, wherever it leads.
draw /dev/null > /dev/null
mkfifo pipe
timeout 60 cat pipe > piped &
draw pipe > out
wait
diff "$examples/weld.svg" piped

ln -s /dev/stdout stream
for name in /dev/stdout /dev/fd/1 stream; do
  echo earlier > log
  draw $name >> log
  echo earlier | cat - "$examples/weld.svg" "$examples/report.txt" | diff - log
done

echo earlier > log
draw /dev/stderr > out 2>> log
echo earlier | cat - "$examples/weld.svg" | diff - log

# Any other way to a file that isn't a picture is refused, even if the report is going there too.
cp "$examples/weld.csv" kept
ln -s kept link
for name in kept link "/dev/..$PWD/kept" /dev/fd/3; do
  expect_exit 2 "$PROGRAM" "$examples/rules.json" "$examples/weld.csv" --svg "$name" 3>> kept
  expect_text err "$name: the picture would overwrite a file that isn't a picture"
done

draw kept >> kept 2> err || true
expect_text err "isn't a picture"
diff "$examples/weld.csv" kept

printf 'id,position,length,depth\nA,10,5,1\n' > sound.csv
expect_exit 0 "$PROGRAM" "$examples/rules.json" sound.csv
expect_text out PASS
expect_text out 'There is no height column'

printf 'id,position,length,depth\nA,10,,1\n' > blank.csv
expect_exit 3 "$PROGRAM" "$examples/rules.json" blank.csv
expect_text out INCOMPLETE

expect_exit 2 "$PROGRAM" "$examples/rules.json" missing.csv
expect_text err 'no such file or folder'

expect_exit 0 "$PROGRAM" --help
expect_text out usage
