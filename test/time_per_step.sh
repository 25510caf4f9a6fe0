#!/bin/sh
# A run's time has to follow its ticks and messages, whatever its nodes hold. This tries files of
# several shapes in several kinds of trouble, and compares each with runs whose nodes hold little.
set -eu
. "$(dirname "$0")/helpers.sh"

# Each shape has some 30,000 leaves, and the one task `last`.
wide() { printf 'all = sum %s last\nrow = sum %s\n' "$(uses row 30)" "$(uses leaf 1000)"; }
bush() {
  echo 'all = sum t1 t1 last'
  for n in $(seq 13); do echo "t$n = sum t$((n + 1)) t$((n + 1))"; done
  echo 't14 = sum leaf leaf'
}

# Each task of the chain has its leaves first, so their results pile up.
deep() {
  for n in $(seq 0 98); do echo "t$n = sum $(uses leaf 300) t$((n + 1))"; done
  echo 't99 = sum last'
}

# Here it's tasks that pile up, and not results.
backlog() {
  for n in $(seq 0 98); do echo "t$n = sum t$((n + 1)) $(uses leaf 300)"; done
  echo 't99 = sum last'
}

# With a cutoff, every row is split to clear the way, before any is summed.
roadblock() {
  printf 'all = sum big %s\nbig = sum last last\nrow = sum %s\n' "$(uses row 300)" "$(uses leaf 100)"
}

write() { { "$1"; printf 'leaf = 1\nlast = 2 cost=%s\n' "$2"; } > job.txt; }

# Runs the program, and prints how many microseconds of processor time it took.
measure() {
  (ulimit -t 60 && "$PROGRAM" "$@" > out && times > used) || { echo "$*: no answer" >&2; exit 1; }
  awk -F '[ms]' 'NR == 2 { printf "%d\n", ($1 * 60 + $2) * 1000000 }' used
}

# Counts a step for each tick of each of the four nodes, and for each message. An advertisement may
# hold thousands of results, so each of those counts for each node that it's sent to.
steps() {
  tr -d , < out \
    | awk '/^ticks:/ { n += 4 * $2 } /^messages:/ { n += $2 } / advertised / { n += 3 * $6 } END { print n }'
}

# A tenth of a second is allowed for starting up, and for the clock's coarseness.
expect_within() {
  [ "$1" -le $(($2 + 100000)) ] || { echo "$3 took $1 us, and should take $2 at most"; exit 1; }
}

usual_time=$(measure fibonacci 26)
usual_steps=$(steps)
echo 'last = 2 cost=1000000' > job.txt
lone_time=$(measure file job.txt)
restarts=$(for n in $(seq 8); do echo "--crash $((n % 4))@${n}000-${n}050"; done)

for shape in wide bush deep backlog roadblock; do
  write $shape 300
  for trouble in '--crash 0@5000' "$restarts" '--loss 60' '--loss 80 --repeats 50' '--min-steal 200'; do
    took=$(measure file job.txt $trouble)
    expect_within "$took" $((40 * usual_time * $(steps) / usual_steps)) "$shape with $trouble"
  done

  # A long task adds about its own time. That allows for heartbeats that name up to 100 loans.
  for cutoff in 1 200; do
    write $shape 300
    short_time=$(measure file job.txt --min-steal $cutoff)
    write $shape 1000000
    took=$(measure file job.txt --min-steal $cutoff)
    expect_within "$took" $((2 * short_time + 12 * lone_time)) "$shape with a long task"
  done
done
