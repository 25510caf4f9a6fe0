#!/bin/sh
# With most messages lost, a large run still has to print the right report within two minutes of
# processor time. It needs about half a minute, so the gate doesn't run this. test/helpers.sh
# says how to renew the report's checksum.
#     stet build && PROGRAM=$PWD/tmp/main slow/lossy.sh
set -eu
. "$(dirname "$0")/../test/helpers.sh"
enter_empty_folder

expect_report 120 '4154785608 5423237' fibonacci 27 --nodes 8 --loss 80
