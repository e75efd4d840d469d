#!/bin/sh
# Tests the output and exit codes of the built program, $PROGRAM. It runs in an empty folder.
# test/paths.py has the cases with links, and the places where a map may go.
set -eu

printf 'x,y,z,value\n0,0,10,-1\n0,0,0,3.5\n' > model.csv
"$PROGRAM" model.csv --block-size 10 --slopes 90 --out results > printed
diff model.csv results/blocks.csv
diff printed results/summary.txt
grep -qx 'total value: 2.5' printed

# The results of one run can't be both the input and the output of the next.
code=0
"$PROGRAM" results/blocks.csv --block-size 10 --slopes 45 --out results 2> errors || code=$?
[ "$code" = 2 ]
diff model.csv results/blocks.csv

# A file that's read on several cores gives what a pipe does, and its mistakes have the right line.
awk 'BEGIN { print "x,y,z,value"; for (n = 0; n < 90000; n++)
  print n % 100 "," int(n / 100) % 100 "," int(n / 10000) "," n * 7919 % 1009 / 4 - 200 }' > long.csv
"$PROGRAM" long.csv --block-size 1 --slopes 45 --out from_file > printed
cat long.csv | "$PROGRAM" /dev/stdin --block-size 1 --slopes 45 --out from_pipe > printed
diff -r from_file from_pipe
sed '54321s/$/x/' long.csv > damaged.csv
code=0
"$PROGRAM" damaged.csv --block-size 1 --slopes 45 --out results 2> errors || code=$?
[ "$code" = 1 ]
grep -q 'line 54321: value is' errors

# Air before, among and after its blocks changes nothing but the numbers of their lines.
with_air() {
  awk 'NR == 2 { for (n = 0; n < 200000; n++) print "0,0," n ",n/a" }
    { print } NR > 1 && NR % 3 == 0 { print ",,, n/a" }' "$1" > airy.csv
  "$PROGRAM" airy.csv --block-size 1 --slopes 45 --air value=n/a --out from_airy > printed
}
with_air long.csv
diff -r from_file from_airy
code=0
with_air damaged.csv 2> errors || code=$?
[ "$code" = 1 ]
grep -q 'line 272427: value is' errors

"$PROGRAM" --help | grep -q usage
