# For the scripts that try many command lines, and report every one that goes wrong. They read this
# with `.`, and it has no #! line, so that it isn't run as a test itself.

failures=0

# Runs a shell command line, in which `titleweave` is the built program. It sets `status`, and
# leaves standard output in the file `printed`, and standard error in `message`.
run() {
  line=$1 status=0
  sh -c "titleweave() { \"\$PROGRAM\" \"\$@\"; }; $line" > printed 2> message || status=$?
}

# Counts the latest run as a failure.
wrong() {
  echo "wrong, with exit code $status: $line"
  failures=$((failures + 1))
}

expect_nothing_wrong() { [ "$failures" = 0 ]; }
