#!/bin/sh
# Runs built-in calculations that are too large for the other tests.
set -eu
. "$(dirname "$0")/helpers.sh"

"$PROGRAM" queens 9 --nodes 16 --loss 30 --repeats 10 \
  --crash 0@2000 --crash 3@3000-4000 --crash 1@5000 > out
expect_line 'answer:   352'
expect_line 'salvaged: [1-9][0-9,]* tasks'

# The primes have to come in order. `factor` prints just one factor for a prime.
"$PROGRAM" primes 50000 --nodes 8 --loss 20 --crash 0@5000-5001 --crash 2@9000 > out
seq 2 50000 | factor | awk 'NF == 2 { print $2 }' > expected
answer_numbers | cmp - expected

# With no crash or loss, no work is done twice, however many nodes or repeats there are.
for repeats in 0 100; do
  "$PROGRAM" fibonacci 20 --nodes 100 --repeats $repeats > out
  expect_line 'answer:   6765'
  expect_line 'tasks:    21,891 needed, 21,891 computed'
  expect_line 'salvaged: 0 tasks'
done

code=0
"$PROGRAM" queens 8 --nodes 1 --crash 0@10 > out 2> err || code=$?
[ "$code" = 1 ]
grep -q 'every node is dead' err

"$PROGRAM" --help > out
grep -q usage out
