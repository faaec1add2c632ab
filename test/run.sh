#!/bin/sh
# Tries the built program, $PROGRAM, in an empty folder.
set -eu

printf 'A 1\nT 2\n? 1\n' > tiles
printf 'at\nta\n' > words
"$PROGRAM" rank --words words --tiles tiles --length 2 > out
grep -Eq '^ +1 +AT +5 +1 in 1 +AT TA$' out
