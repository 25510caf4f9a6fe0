#!/bin/sh
# Runs the built program, $PROGRAM.
set -eu

"$PROGRAM" queens 8 | grep -qx 'answer: 92'
"$PROGRAM" --help | grep -q usage
