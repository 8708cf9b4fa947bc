#!/bin/sh
# Tests the output and exit codes of the built program, $PROGRAM. It runs in an empty folder.
set -eu

# Runs a command, saves what it prints in the files out and err, and checks its exit code.
expect_exit() {
  expected_code=$1
  shift
  code=0
  "$@" > out 2> err || code=$?
  if [ "$code" != "$expected_code" ]; then
    echo "$*: expected exit code $expected_code, but got $code: $(cat err)"
    exit 1
  fi
}

expect_text() {
  grep -qF -- "$2" "$1" || { echo "expected '$2' in $1, but got: $(cat "$1")"; exit 1; }
}

examples=$(dirname "$0")/../examples

expect_exit 0 "$PROGRAM" "$examples/cart.json" cart 100
diff "$examples/cart-100.txt" out

expect_exit 0 "$PROGRAM" "$examples/leg.json" leg 40
diff "$examples/leg-40.txt" out

# The option may come before, after or among the other arguments.
expect_exit 0 "$PROGRAM" --each "$examples/cart.json" cart 100
diff "$examples/cart-100-each.txt" out

expect_exit 0 "$PROGRAM" "$examples/leg.json" leg 40 --each
diff "$examples/leg-40-each.txt" out

expect_exit 0 "$PROGRAM" - --each leg 40 < "$examples/leg.json"
diff "$examples/leg-40-each.txt" out

sed 's/"part": "tire"/"part": "frame"/' "$examples/cart.json" > looped.json
expect_exit 1 "$PROGRAM" - cart 100 < looped.json
expect_text err '"frame" -> "wheel" -> "frame"'

cat > frames.json <<'END'
{"assemblies": [
  {"name": "frame", "components": [{"part": "wheel", "quantity": 1}]},
  {"name": "wheel", "components": [{"part": "frame", "quantity": 1}]}
]}
END
expect_exit 1 "$PROGRAM" --each frames.json frame 4
expect_text err 'contains itself: "frame" -> "wheel" -> "frame"'
diff /dev/null out

expect_exit 2 "$PROGRAM" missing cart 100
expect_text err 'no such file or folder'

expect_exit 0 "$PROGRAM" --help
expect_text out usage
expect_text out --each

if [ -w /dev/full ]; then
  expect_exit 3 sh -c '"$PROGRAM" "$1" cart 100 > /dev/full' sh "$examples/cart.json"
  expect_text err 'the output is incomplete'

  expect_exit 3 sh -c '"$PROGRAM" --help > /dev/full'
  expect_text err 'the output is incomplete'
fi
