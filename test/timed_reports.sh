#!/bin/sh
# Runs in which nodes hold many results have to print a known report within a fixed time. Each limit
# is several times what the run needs. helpers.sh says how to renew a report's checksum.
set -eu
. "$(dirname "$0")/helpers.sh"

# `rows COUNT LEAF` writes a sum of rows, each of which sums 1,000 leaves with that name.
rows() { printf 'all = sum %s\nrow = sum %s\n%s = 1\n' "$(uses row "$1")" "$(uses "$2" 1000)" "$2"; }

# `stages COUNT COST LEAF` writes stages that each sum 999 leaves and the next stage. The last is
# one leaf, with the given cost.
stages() {
  for n in $(seq 0 $(($1 - 1))); do echo "t$n = sum $(uses "$3" 999) t$((n + 1))"; done
  printf 't%s = 2 cost=%s\n%s = 1\n' "$1" "$2" "$3"
}

rows 100 leaf > rows.txt
expect_report 10 '2088866793 1520018' file rows.txt --loss 60
expect_report 60 '1117810572 897878' file rows.txt --nodes 64 --crash 0@2000

rows 16 x > rows.txt
expect_report 10 '1857736578 117326' file rows.txt --nodes 64 --crash 0@1500 --min-steal 2

stages 10 3000000 x > stages.txt
expect_report 5 '3770473092 199' file stages.txt --nodes 1

stages 10 9000000 leaf > stages.txt
expect_report 30 '1746295434 165650' file stages.txt

stages 100 9000000 leaf > stages.txt
expect_report 45 '3395393347 6413677' file stages.txt
