#!/bin/sh
# Checks that the built program, $PROGRAM, starts, and that it reports a site that's down.
set -e

"$PROGRAM" --help | grep -q usage

mkdir shelter
printf 'id,status,name,species,breed,sex,age,description,photo\nA1,available,Rex,dog,,,,,\n' \
  > shelter/animals.csv

code=0
LISTING_URL=$URL LISTING_TOKEN=placeholder-token "$PROGRAM" shelter --limit 9 --per 1m > out || code=$?
cat out
[ "$code" = 1 ]
grep -q '^Left for the next run: 1$' out
grep -q '^Stopped early: ' out
