#!/bin/sh
# Gives the built program the odd inputs that a simulated machine doesn't know: folders, pipes and
# files that are larger than memory. Whatever -o names is tried in outputs.py.
set -eu

# Runs a command, saves what it prints in the files out and err, and checks its exit code.
expect_exit() {
  expected_code=$1
  shift
  code=0
  "$@" > out 2> err || code=$?
  if [ "$code" != "$expected_code" ]; then
    echo "$*: expected exit code $expected_code, but got $code: $(cat err)"
    exit 1
  fi
}

expect_text() {
  grep -qF -- "$2" "$1" || { echo "expected '$2' in $1, but got: $(cat "$1")"; exit 1; }
}

echo 'this is some other kind of file' > notes.txt
expect_exit 1 "$PROGRAM" info notes.txt
expect_text err "it isn't a result file"

expect_exit 1 "$PROGRAM" info .
expect_text err folder

mkfifo pipe
expect_exit 1 "$PROGRAM" info pipe
expect_text err "it's a pipe"

# A file of the wrong kind is refused, even if it's larger than memory. These take no disk space.
"$PROGRAM" sample -o gear.gsr --detail 1
cp gear.gsr huge.gsr
truncate -s 1T huge.gsr
truncate -s 1T huge.zeros
for name in huge.gsr huge.zeros; do
  expect_exit 1 "$PROGRAM" info "$name"
  expect_text err "can't use the result file"
  expect_exit 1 "$PROGRAM" extract "$name" -o cut.gsm --case 1=1
  expect_text err "can't use the result file"
  expect_exit 1 "$PROGRAM" show "$name" points
  expect_text err "isn't a model"
  expect_exit 1 "$PROGRAM" peaks "$name"
  expect_text err "isn't a model"
done
rm huge.gsr huge.zeros

# A model can come through a pipe.
expect_exit 0 "$PROGRAM" extract gear.gsr -o cut.gsm --case 1=1
cat cut.gsm | expect_exit 0 "$PROGRAM" show /dev/stdin loads
expect_text out "tooth load"
cat cut.gsm | expect_exit 0 "$PROGRAM" peaks /dev/stdin
expect_text out "Peaks: "

expect_exit 0 "$PROGRAM" --help
expect_text out usage
