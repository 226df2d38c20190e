#!/bin/sh
# Plays the built program, $PROGRAM, in an empty folder.
set -eu

printf 'a red van\nquarter\n' | "$PROGRAM" > out
[ "$(grep -c '^    ' out)" = 10 ]
