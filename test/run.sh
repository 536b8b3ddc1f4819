#!/bin/sh
set -e
# Tries the built program, $PROGRAM, in an empty folder.

printf '== A1\nJO[2]\n' | "$PROGRAM" > out
grep -qx '== A1' out
