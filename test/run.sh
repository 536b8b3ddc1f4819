#!/bin/sh
set -e
# Runs the demo through the built program, $PROGRAM, from a file and from a pipe.

demo=$(dirname "$0")/../demo
"$PROGRAM" "$demo/register.csv" "$demo/stones.txt" > out
diff "$demo/expected.txt" out
cat "$demo/stones.txt" | "$PROGRAM" "$demo/register.csv" > out
diff "$demo/expected.txt" out
