# What the scripts here share. This file has no #! line, so it isn't run as a test.

seconds_allowed=60

# Runs the program with the options after $1, and looks for the line $1 in its report.
expect_line() {
  expected=$1
  shift
  timeout "$seconds_allowed" "$PROGRAM" "$@" > out \
    || { echo "exit code $? (124 if it ran out of time), but expected '$expected'"; exit 1; }
  grep -qx -- "$expected" out || { echo "expected '$expected' in: $(head out)"; exit 1; }
}

# Prints the options that the awk expression $2 gives, for each i below $1.
each() { awk "BEGIN { for (i = 0; i < $1; i++) print $2 }"; }

# Prints a fleet of 2,000 hosts, h0 to h1999, each of them full with 5 validators.
full_fleet() {
  awk 'BEGIN {
    for (h = 0; h < 2000; h++) print "host h" h, 5
    for (v = 0; v < 10000; v++) print "validator v" v, "h" v % 2000
  }'
}
