#!/bin/sh
# Runs the built program, $PROGRAM, on a copy of the example workshop. It starts in an empty folder.
set -e
project=$(dirname "$0")/..
cp -R "$project/example" example

"$PROGRAM" example united
grep -q '^20;Kernloch bohren;FP4;3;' united/jobs/mehmet/spannpratze.csv
grep -q '^N40 T3 M6 (T12 ' united/programs/FP4/mehmet/spannpratze.nc
diff -r "$project/example" example

# The result may go into an empty folder, or beside machines/ and jobs/.
mkdir empty
"$PROGRAM" example/ empty/
diff -r united empty
(cd example && "$PROGRAM" . result)
diff -r united example/result

# An earlier result isn't replaced.
code=0
"$PROGRAM" example united --reach-tolerance 0 || code=$?
test "$code" = 2
diff -r united empty

# A link to a program gets the numbers of the machine that the link is under. One to a folder is
# skipped.
ln -s ../FP4 example/programs/Hermle/folder
echo T12 >example/programs/FP4/twelve.nc
ln -s ../FP4/twelve.nc example/programs/DMU50/twelve.nc
"$PROGRAM" example linked
for machine in DMU50 FP4; do
  number=$(tr -d T <"linked/programs/$machine/twelve.nc")
  tr -d '"' <"linked/corrections/$machine.csv" | grep -q "^$number;12;"
done
grep -qx programs/Hermle/folder linked/report.txt

# A link to a program outside the workshop is refused, and so is a broken link for programs/.
echo T12 >outside.nc
ln -s ../../../outside.nc example/programs/FP4/outside.nc
code=0
"$PROGRAM" example refused || code=$?
test "$code" = 2

rm -r example/programs
ln -s missing example/programs
code=0
"$PROGRAM" example refused || code=$?
test "$code" = 2
test ! -e refused
