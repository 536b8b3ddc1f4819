#!/bin/sh
set -e
# Tries the built program, $PROGRAM, in an empty folder.

printf 'given,surname,died\nJohn,Smith,1843\n' > register.csv
printf '== A1\nJO[2]\n' | "$PROGRAM" register.csv > out
grep -q '== A1' out
