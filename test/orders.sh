#!/bin/sh
# Runs the built program, $PROGRAM, on large orders. It starts in an empty folder.
set -eu

first_line=line,order,first,last,answer,order_answer,allowed_from,number_chain,destination_chain,problem
columns=order,numbers,carrier,destination,port_date

# Checks that orders.csv gives the exit code and the results in the file `expected`, in seconds.
check() {
  code=0
  timeout 30 "$PROGRAM" ref --orders orders.csv > out || code=$?
  test $code = "$1"
  echo $first_line | cat - expected | cmp - out
}

# Each exchange of 503 has a center of its own, and Hub absorbed them all.
mkdir ref
printf 'name\nAcme\n' > ref/carriers.csv
awk 'BEGIN {
  print "name,prefixes\nHub,"
  for (e = 200; e <= 999; e++) print "Town " e ",503-" e
}' > ref/rate_centers.csv
awk 'BEGIN {
  print "absorbed,into,effective"
  for (e = 200; e <= 999; e++) print "Town " e ",Hub,2020-01-01"
}' > ref/consolidations.csv

# A whole area code.
printf '%s\nAll,503-200-0000 to 503-999-9999,Acme,Hub,2027-02-01\n' $columns > orders.csv
awk 'BEGIN {
  for (e = 200; e <= 999; e++)
    printf "2,All,503-%d-0000,503-%d-9999,YES,YES,,Town %d > Hub on 2020-01-01,Hub,\n", e, e, e
}' > expected
check 0

# One order of 100,000 rows, in no order of their numbers, and none of them a duplicate.
awk -v columns=$columns 'BEGIN {
  print columns
  for (i = 0; i < 100000; i++) {
    e = 200 + i * 7 % 800
    n = sprintf("503-%d-%04d", e, 9999 - int(i / 800))
    print "Big," n ",Acme,Hub,2027-02-01"
    print i + 2 ",Big," n "," n ",YES,YES,,Town " e " > Hub on 2020-01-01,Hub," > "expected"
  }
}' > orders.csv
check 0

# One order of 100,000 rows, each of which is the whole area code.
awk -v columns=$columns 'BEGIN {
  print columns
  for (i = 0; i < 100000; i++) {
    print "Big,503-200-0000 to 503-999-9999,Acme,Hub,2027-02-01"
    print i + 2 ",Big,,,ERROR,ERROR,,,,duplicate" > "expected"
  }
}' > orders.csv
check 1

# Two chains of 100,000 consolidations that are still to come meet at Hub. Walking them for each of
# 100,000 rows would take too long.
awk 'BEGIN {
  print "name,prefixes\nHub,"
  for (i = 0; i < 100000; i++) print "East " i "," (i < 800 ? "503-" (200 + i) : "") "\nWest " i ","
}' > ref/rate_centers.csv
awk 'BEGIN {
  print "absorbed,into,effective"
  for (i = 0; i < 100000; i++) {
    print "East " i "," (i < 99999 ? "East " (i + 1) : "Hub") ",2030-01-01"
    print "West " i "," (i < 99999 ? "West " (i + 1) : "Hub") "," (i == 54321 ? 2040 : 2029) "-01-01"
  }
}' > ref/consolidations.csv
awk -v columns=$columns 'BEGIN {
  print columns
  for (i = 0; i < 100000; i++) {
    n = sprintf("503-%d-%04d", 200 + i % 800, int(i / 800))
    from = (i <= 54321 ? 2040 : 2030) "-01-01"
    print "Big," n ",Acme,West " i ",2027-02-01"
    print i + 2 ",Big," n "," n ",NO,NO," from ",East " i % 800 ",West " i "," > "expected"
  }
}' > orders.csv
check 0
