# What the scripts that time explain and suggest share. This isn't a test, so it has no #! line.

# expect_fit SYSTEM CALLS COUNT [VOLUME]
# Records the calls on a system with those options, and then checks the file `trace` as below.
expect_fit() {
  "$PROGRAM" repeat $1 ${4:+--volume $4} "$2" > trace
  check_trace "$1: $2" "$3" "${4:-}"
}

# check_trace LABEL COUNT [VOLUME]
# Checks that COUNT layouts fit the file `trace`, and that an experiment is suggested, which is left
# in the file `next`.
check_trace() {
  "$PROGRAM" explain ${3:+--volume $3} < trace > report || { echo "explain failed with $1"; exit 1; }
  grep -q "^Layouts that fit: $2 of" report || { echo "the count is wrong with $1"; exit 1; }
  "$PROGRAM" suggest ${3:+--volume $3} < trace > next || { echo "suggest failed with $1"; exit 1; }
  grep -q '^format; ' next || { echo "nothing is suggested with $1"; exit 1; }
}
