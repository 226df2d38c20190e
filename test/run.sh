#!/bin/sh
# Plays the built program, $PROGRAM, in an empty folder.
set -eu

printf 'ABC 123\na red van\nquarter\n' | "$PROGRAM" --memory m.json > out
[ "$(grep -c '^    ' out)" = 10 ]
