#!/bin/sh
# With most messages lost, a large run still has to print the right report within two minutes of
# processor time. It needs about half a minute, so the gate doesn't run this.
#     stet build && PROGRAM=$PWD/tmp/main slow/lossy.sh
set -eu

ulimit -t 120
[ "$("$PROGRAM" fibonacci 27 --nodes 8 --loss 80 | cksum)" = '4154785608 5423237' ]
