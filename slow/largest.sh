#!/bin/sh
# Runs the largest files of each shape, which takes a few minutes. The gate doesn't run this.
#     stet build && PROGRAM=$PWD/tmp/main slow/largest.sh
set -eu
. "$(dirname "$0")/../test/helpers.sh"
enter_empty_folder

# Runs job.txt with no cutoff, a middling one and the highest, and expects this much work and this
# many numbers in the answer.
expect_run() {
  for cutoff in '' 1000 10000000; do
    started=$(date +%s)
    "$PROGRAM" file job.txt ${cutoff:+--min-steal $cutoff} > out
    expect_line "work:     $2 needed, $2 spent, 0 salvaged"
    [ "$(answer_numbers | wc -w)" = "$3" ]
    echo "$1${cutoff:+, with a cutoff of $cutoff}: $(($(date +%s) - started)) s"
  done
}

for n in $(seq 0 5); do echo "t$n = join $(uses "t$((n + 1))" 10)"; done > job.txt
printf 't6 = join %s\nleaf = 1000000000\n' "$(uses leaf 8)" >> job.txt
expect_run 'nine million tasks' 9,111,111 8000000

printf 'all = join %s\nrow = join %s\nleaf = 1\n' "$(uses row 1000)" "$(uses leaf 1000)" > job.txt
expect_run '1,000 parents of 1,000' 1,001,001 1000000

for n in $(seq 0 99); do echo "t$n = max t$((n + 1))"; done > job.txt
echo 't100 = 1 cost=9999900' >> job.txt
expect_run 'the longest path and the highest cost' 10,000,000 1

for n in $(seq 0 99); do echo "t$n = join t$((n + 1)) $(uses leaf 999)"; done > job.txt
printf 't100 = 2\nleaf = 1\n' >> job.txt
expect_run '1,000 children at each of 100 steps' 100,001 99901

# With the middling cutoff, every row is split to clear the way, so a million tasks wait at once.
printf 'all = join big %s\nbig = join half half\n' "$(uses row 999)" > job.txt
printf 'half = 2 cost=5000\nrow = join %s\nleaf = 1\n' "$(uses leaf 998)" >> job.txt
expect_run 'a large task behind 999 small ones' 1,008,003 997004
