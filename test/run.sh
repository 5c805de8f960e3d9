#!/bin/sh
# Tries the built program, $PROGRAM, on small plans. It runs in an empty folder.
set -eu

printf 'ann: 0,1 1,1 2,1\nbo: 1,0 1,1@3 1,2\n' > crossing
"$PROGRAM" graph crossing | grep -q '2 shuttles, 4 moves'
"$PROGRAM" run crossing | grep -q '1 signal'

code=0
echo 'ann: 0,0 2,0' | "$PROGRAM" graph - 2> error || code=$?
test "$code" = 1
grep -q "isn't next to" error

code=0
printf 'ann\377: 0,0' | "$PROGRAM" run - 2> error || code=$?
test "$code" = 1
grep -q "isn't UTF-8" error
