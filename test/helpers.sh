# What the scripts in test/ and slow/ share. This has no #! line, so `stet test` doesn't run it.
# Each script runs the built program, $PROGRAM, in an empty folder, and saves its report as `out`.

# `uses NAME COUNT` prints a name that many times, for a parent's list of children.
uses() { yes "$1" | head -n "$2" | tr '\n' ' '; }

# Prints the numbers of the report's answer, one on each line.
answer_numbers() { sed -n 's/^answer: *//p' out | tr ' ' '\n'; }

# Expects the report to have a whole line that matches a pattern.
expect_line() {
  grep -qx -- "$1" out || { echo "expected '$1', but got:"; tail -n 7 out | cut -c 1-200; exit 1; }
}

# `expect_report SECONDS CHECKSUM ARGUMENT...` runs the program, within a limit on processor time.
# The report is too long to spell out, so CHECKSUM is what `cksum` prints for it.
#
# A checksum changes with any change to a run, even to the order of its messages. If you meant to
# change the run, check the answer and the counts that the failure prints, and then copy its new
# checksum into the script. If you didn't, compare the whole report with an earlier build's.
expect_report() {
  seconds=$1 checksum=$2
  shift 2
  (ulimit -t "$seconds" && "$PROGRAM" "$@" > out) || { echo "$*: no answer in $seconds s"; exit 1; }
  [ "$(cksum < out)" = "$checksum" ] && return
  echo "$*: the report's checksum is '$(cksum < out)', and not '$checksum'. It ends:"
  tail -n 7 out
  exit 1
}

# The gate gives each script in test/ an empty folder. One in slow/ calls this to get its own.
enter_empty_folder() {
  folder=$(mktemp -d)
  trap 'rm -r "$folder"' EXIT
  cd "$folder"
}
