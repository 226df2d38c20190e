#!/bin/sh
# Plays the built program, $PROGRAM, in an empty folder.
set -eu

printf 'quarter\n' | "$PROGRAM" > out
[ "$(grep -c '^    ' out)" = 10 ]
