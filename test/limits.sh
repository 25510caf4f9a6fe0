#!/bin/sh
# With the most nodes and the longest delay, a crash is still noticed and the answer arrives.
set -eu

"$PROGRAM" fibonacci 10 --nodes 256 --delay 1000 --crash 0@3 > out
grep -qx 'answer:   55' out
