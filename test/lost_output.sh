#!/bin/sh
# Runs the built program, $PROGRAM, with output that can't be written. It starts in an empty folder.
set -eu

mkdir ref
printf 'name,prefixes\nAsh,503-555\n' > ref/rate_centers.csv
printf 'name\nAcme\n' > ref/carriers.csv
printf 'absorbed,into,effective\n' > ref/consolidations.csv

# Writes a file with this many good orders.
orders() {
  awk -v count="$1" 'BEGIN {
    print "order,numbers,carrier,destination,port_date"
    for (i = 0; i < count; i++) print i ",503-555-0142,Acme,Ash,2027-02-01"
  }'
}

bad_row=Bay,503-555-0142,Nobody,Ash,2027-02-01
orders 1 > good.csv
{ orders 1; echo $bad_row; } > bad.csv
{ orders 20000; echo $bad_row; } > long.csv

# Checks the exit code of a run that's given this input and these arguments.
exits() {
  expected=$1 input=$2
  shift 2
  code=0
  printf "$input" | "$PROGRAM" "$@" 2> err || code=$?
  test $code = "$expected" || { echo "$* exited with $code, not $expected" >&2; return 1; }
}

# Checks a run's usual exit code, and that it's 101 if the output is full or closed.
check() {
  usual=$1
  shift
  exits "$usual" "$@" > out
  exits 101 "$@" > /dev/full
  grep -qF "couldn't write its standard output" err
  exits 101 "$@" >&-
}

check 0 '' ref --orders good.csv
check 1 '' ref --orders bad.csv
check 1 '' ref --orders long.csv
check 0 '503-555-0142\nAcme\nAsh\n2027-02-01\n' ref
check 1 '503-555-0142\nNobody\n' ref
check 1 '503-555-0142\n' ref
check 0 '' --help

# Input that can't be read comes after the first question.
code=0
"$PROGRAM" ref < ref > /dev/full 2> err || code=$?
test $code = 101

# The output is cut off partway, by a limit on its size.
(ulimit -f 8; exits 101 '' ref --orders long.csv > out)
test -s out

# A run that's refused has no output to lose.
exits 2 '' ref --orders missing.csv > /dev/full

# A closed pipe gives 141, even if its signal is ignored.
for action in - ''; do
  (trap "$action" PIPE; exits 141 '' ref --orders long.csv && touch passed) | head -n 1 > out
  rm passed
done
