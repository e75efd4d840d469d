#!/bin/sh
# Tests the output and exit codes of the built program, $PROGRAM. It runs in an empty folder.
set -eu

printf 'x,y,z,value\n0,0,10,-1\n0,0,0,3.5\n' > model.csv
"$PROGRAM" model.csv --block-size 10 --slopes 90 --out results > printed
diff model.csv results/blocks.csv
diff printed results/summary.txt
grep -qx 'total value: 2.5' printed

# The results of one run can't be both the input and the output of the next.
code=0
"$PROGRAM" results/blocks.csv --block-size 10 --slopes 45 --out results 2> errors || code=$?
[ "$code" = 2 ]
diff model.csv results/blocks.csv

"$PROGRAM" --help | grep -q usage
