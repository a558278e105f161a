#!/bin/sh
# Runs the built program, $PROGRAM, in an empty folder.
set -eu

expect_text() {
  grep -qF -- "$1" out || { echo "expected '$1', but got: $(cat out)"; exit 1; }
}

"$PROGRAM" --help > out
expect_text usage

"$PROGRAM" --pouch 7 < /dev/null > out
expect_text 'a b c d e f g h i j k'

# Two experts play a whole game, and a pouch's number repeats it exactly.
"$PROGRAM" --pouch 7 -x expert -o expert < /dev/null > out
expect_text 'The best are:'
expect_text ', tied '
"$PROGRAM" --pouch 7 -x expert -o expert < /dev/null | diff out -
