#!/bin/sh
# With the most nodes and the longest delay, a crash is still noticed and the answer arrives.
set -eu
. "$(dirname "$0")/helpers.sh"

"$PROGRAM" fibonacci 10 --nodes 256 --delay 1000 --crash 0@3 > out
expect_line 'answer:   55'
