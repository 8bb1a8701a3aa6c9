#!/bin/sh
# Runs the built program, $PROGRAM, on 600,000 aliases. It starts in an empty folder.
set -eu

# Each of 200,000 centers has two aliases, and one carrier has 200,000 in one cell.
count=200000
mkdir ref
printf 'absorbed,into,effective\n' > ref/consolidations.csv
awk -v count=$count 'BEGIN {
  print "name,prefixes,aliases"
  for (i = 0; i < count; i++) print "Center " i ",,CTR " i "; Old Town " i
}' > ref/rate_centers.csv
awk -v count=$count 'BEGIN {
  printf "name,aliases\nAcme,"
  for (i = 0; i < count; i++) printf "Telco %d; ", i
  print ""
}' > ref/carriers.csv

printf '503-555-0142\nctr 199999\ntelco 199999\nold town 199999\n2027-02-01\n' |
  timeout 30 "$PROGRAM" ref > out
grep -qxF "Move 503-555-0142 to Center 199999, leaving Acme?" out
grep -qxF "YES: on 2027-02-01 both are in Center 199999." out

awk -v count=$count 'BEGIN {
  print "order,numbers,carrier,destination,port_date,rate_center"
  for (i = 0; i < count; i++) {
    print i ",503-555-0142,telco " i ",ctr " i ",2027-02-01,old town " i
    print i + 2 "," i ",503-555-0142,503-555-0142,YES,YES,,Center " i ",Center " i "," > "expected"
  }
}' > orders.csv
timeout 30 "$PROGRAM" ref --orders orders.csv > out
tail -n +2 out | cmp - expected
