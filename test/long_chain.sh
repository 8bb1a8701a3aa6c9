#!/bin/sh
# Runs the built program, $PROGRAM, on a chain of 200,000 consolidations. It starts in an empty folder.
set -eu

count=200000
mkdir ref
printf 'name\nAcme\n' > ref/carriers.csv
awk -v count=$count 'BEGIN {
  print "name,prefixes"
  print "Center 0,503-555"
  for (i = 1; i <= count; i++) print "Center " i ","
}' > ref/rate_centers.csv

# The end of the chain comes first, so that walking it again from every row would take too long.
awk -v count=$count 'BEGIN {
  print "absorbed,into,effective"
  for (i = count; i > 0; i--) print "Center " (i - 1) ",Center " i ",2020-01-01"
}' > ref/consolidations.csv

"$PROGRAM" ref > out <<END
503-555-0142
acme
center
center $count
2020-01-01
503-555-0142
acme
center $count
2019-12-31
END
grep -qxF "  And 199,992 more. Type more of the name to see them." out
grep -qxF "YES: on 2020-01-01 both are in Center $count." out
grep -qxF "NO: on 2019-12-31 the number is in Center 0, but the destination is in Center $count." out

# The whole chain is shown, in order.
awk -v count=$count 'BEGIN {
  for (i = 1; i <= count; i++) print "    absorbed into Center " i " on 2020-01-01"
}' > chain
grep 'absorbed into' out | cmp - chain

echo "Center $count,Center 0,2030-01-01" >> ref/consolidations.csv
code=0
"$PROGRAM" ref < /dev/null > out 2> err || code=$?
test $code = 2
test ! -s out
grep -qF "consolidations.csv: there's a cycle: Center" err
