#!/usr/bin/env bash
# Gives the built program its counts in the ways that a simulated disk can't.
set -eu

mkdir night
echo id,name > night/schools.csv
echo id,school_id,name > night/classes.csv
echo id,school_id,given_name,family_name,grade > night/pupils.csv
echo id,class_id,pupil_id > night/enrollments.csv
printf '%s\n' file,rows {schools,classes,pupils,enrollments}.csv,0 > counts.csv

"$PROGRAM" night data --counts <(cat counts.csv)
"$PROGRAM" night data --counts /dev/stdin < counts.csv

code=0
"$PROGRAM" night data --counts nowhere/counts.csv || code=$?
test "$code" = 3
