#!/bin/sh
# Runs the built program, $PROGRAM, on a copy of the example workshop. It starts in an empty folder.
set -e
project=$(dirname "$0")/..
cp -R "$project/example" example

"$PROGRAM" example united
grep -q '^20;Kernloch bohren;FP4;3;' united/jobs/mehmet/spannpratze.csv
diff -r "$project/example" example

# The result may go into an empty folder, or beside machines/ and jobs/.
mkdir empty
"$PROGRAM" example/ empty/
diff -r united empty
(cd example && "$PROGRAM" . result)
diff -r united example/result

# An earlier result isn't replaced.
code=0
"$PROGRAM" example united --reach-tolerance 0 || code=$?
test "$code" = 2
diff -r united empty
