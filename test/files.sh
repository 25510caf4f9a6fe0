#!/bin/sh
# Runs real files that are at their limits.
set -eu
. "$(dirname "$0")/helpers.sh"

expect_refusal() {
  code=0
  "$PROGRAM" file "$1" > out 2> err || code=$?
  [ "$code" = 2 ] && [ ! -s out ] && [ "$(wc -l < err)" = 1 ] && grep -q "$1: $2" err \
    || { echo "expected '$2', but got exit $code and:"; cat err; exit 1; }
}

# The widest parent, a hundred times over. Its numbers have to come in order.
{
  echo "all = join $(uses row 100)"
  echo "row = join $(seq -f 'n%g' 1000 | tr '\n' ' ')"
  seq 1000 | awk '{ print "n" $1 " = " $1 }'
} > wide.txt
"$PROGRAM" file wide.txt --loss 10 --crash 0@20000 > out
for _ in $(seq 100); do seq 1000; done > expected
answer_numbers | cmp - expected

# A row's size is 1,001, so rows are lent and their numbers aren't.
"$PROGRAM" file wide.txt --loss 10 --crash 0@20000 --min-steal 1001 > out
answer_numbers | cmp - expected
[ "$(sed -n 's/.* stole .*:\([^ ]*\) .*/\1/p' out | sort -u)" = row ]

# The longest path. slow/largest.sh gives it the highest cost too.
seq 0 99 | awk '{ print "t" $1 " = max t" $1 + 1 }' > deep.txt
echo 't100 = -5 cost=99900' >> deep.txt
"$PROGRAM" file deep.txt --nodes 2 > out
expect_line 'answer:   -5'
expect_line 'work:     100,000 needed, 100,000 spent, 0 salvaged'

echo 'solo = 7 cost=10000000' > solo.txt
"$PROGRAM" file solo.txt --nodes 2 > out
expect_line 'work:     10,000,000 needed, 10,000,000 spent, 0 salvaged'

seq 500000 | awk '{ print "t" $1 " = sum t" $1 + 1 }' > long.txt
echo 't500001 = sum t500001' >> long.txt
expect_refusal long.txt 'line 500001: '

mkdir folder
expect_refusal folder ''
