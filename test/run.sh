#!/bin/sh
# Runs the built program, $PROGRAM.
set -eu

"$PROGRAM" queens 8 > out
grep -qx 'answer:   92' out

"$PROGRAM" --help > out
grep -q usage out
