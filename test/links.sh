#!/bin/sh
# Runs the built program, $PROGRAM, on a reference file that's a link. It can't lead out of its folder.
set -eu

mkdir ref
printf 'name,prefixes\nAsh,\n' > ref/rate_centers.csv
printf 'absorbed,into,effective\n' > ref/consolidations.csv
printf 'name\nAcme\n' | tee ref/inside.csv > outside.csv

ln -s inside.csv ref/carriers.csv
"$PROGRAM" ref < /dev/null > out
test "$(cat out)" = "Number:"

ln -sf ../outside.csv ref/carriers.csv
code=0
"$PROGRAM" ref < /dev/null > out 2> err || code=$?
test $code = 2
test ! -s out
grep -qF 'ref/carriers.csv' err
