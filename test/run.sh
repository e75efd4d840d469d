#!/bin/sh
# Tests the output and exit codes of the built program, $PROGRAM. It runs in an empty folder.
set -eu

printf 'x,y,z,value\n0,0,10,-1\n0,0,0,3.5\n' > model.csv
"$PROGRAM" model.csv --block-size 10 --slopes 90 --out results > printed
diff model.csv results/blocks.csv
diff printed results/summary.txt
grep -qx 'total value: 2.5' printed

# The results of one run can't be both the input and the output of the next.
code=0
"$PROGRAM" results/blocks.csv --block-size 10 --slopes 45 --out results 2> errors || code=$?
[ "$code" = 2 ]
diff model.csv results/blocks.csv

# Nor can an input that's linked to one of them.
for flag in -s -P; do
  rm -f linked.csv
  ln "$flag" results/blocks.csv linked.csv
  code=0
  "$PROGRAM" linked.csv --block-size 10 --slopes 45 --out results 2> errors || code=$?
  [ "$code" = 2 ]
  diff model.csv linked.csv
done

# A file that's read on several cores gives what a pipe does, and its mistakes have the right line.
awk 'BEGIN { print "x,y,z,value"; for (n = 0; n < 90000; n++)
  print n % 100 "," int(n / 100) % 100 "," int(n / 10000) "," n * 7919 % 1009 / 4 - 200 }' > long.csv
"$PROGRAM" long.csv --block-size 1 --slopes 45 --out from_file > printed
cat long.csv | "$PROGRAM" /dev/stdin --block-size 1 --slopes 45 --out from_pipe > printed
diff -r from_file from_pipe
sed '54321s/$/x/' long.csv > damaged.csv
code=0
"$PROGRAM" damaged.csv --block-size 1 --slopes 45 --out results 2> errors || code=$?
[ "$code" = 1 ]
grep -q 'line 54321: value is' errors

# Air before, among and after its blocks changes nothing but the numbers of their lines.
with_air() {
  awk 'NR == 2 { for (n = 0; n < 200000; n++) print "0,0," n ",n/a" }
    { print } NR > 1 && NR % 3 == 0 { print ",,, n/a" }' "$1" > airy.csv
  "$PROGRAM" airy.csv --block-size 1 --slopes 45 --air value=n/a --out from_airy > printed
}
with_air long.csv
diff -r from_file from_airy
code=0
with_air damaged.csv 2> errors || code=$?
[ "$code" = 1 ]
grep -q 'line 272427: value is' errors

# A chosen factor's map goes where it's told to, by a link or in folders that have to be made.
printf 'x,y,z,rev,mill,mine\n0,0,10,9,0,1\n0,0,0,3,0,2\n' > amounts.csv
cp amounts.csv amounts.kept
map_to() {
  code=0
  "$PROGRAM" amounts.csv --block-size 10 --slopes 90 --economics rev,mill,mine --factors 0.5 \
    --out staged --map-factor "$1" --map-file "$2" > printed 2> errors || code=$?
}
ln -s elsewhere.asc latest.asc
for path in staged/../a.asc maps/2027/a.asc "$PWD/full path/a,b" staged/maps/depth.asc latest.asc; do
  map_to 0.5 "$path"
  [ "$code" = 0 ]
  [ ! -s errors ]
  [ "$(tail -n 1 "$path")" = 10 ]
done
[ -L latest.asc ]

# But no link takes it to an input, or to a result, even one that isn't there yet.
ln -s amounts.csv soft.asc
ln amounts.csv hard.asc
ln -s staged/pits.csv first.asc
ln -s first.asc second.asc
ln -s staged folder
for path in soft.asc hard.asc first.asc second.asc folder/depth.asc staged/summary.txt/a.asc; do
  rm -r staged
  map_to 0.5 "$path"
  [ "$code" = 2 ]
  [ -z "$(ls -A staged)" ]
  diff amounts.kept amounts.csv
done

# A link that's named depth.asc is removed by the run, so what it leads to isn't that result.
ln -s base.asc staged/depth.asc
echo old > staged/base.asc
map_to 1 staged/base.asc
[ "$code" = 2 ]

# An input is read wherever it leads, even from inside the results' folder.
mkdir data job gis
cp model.csv data/model.csv
ln -s ../data/model.csv job/model.csv
ln -s ../data job/data
for path in model.csv data/model.csv; do
  (cd job && "$PROGRAM" "$path" --block-size 10 --slopes 90 --out . > ../printed)
  diff model.csv job/blocks.csv
done

# A result that's a link out of the folder is replaced, and what it led to is left alone.
echo old > gis/d.asc
ln -sf ../gis/d.asc results/depth.asc
"$PROGRAM" model.csv --block-size 10 --slopes 90 --out results > printed
[ ! -L results/depth.asc ]
diff job/depth.asc results/depth.asc
[ "$(cat gis/d.asc)" = old ]

"$PROGRAM" --help | grep -q usage
