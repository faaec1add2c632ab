#!/bin/sh
# Runs README.md's examples with the built program, $PROGRAM, in an empty folder.
set -eu

cp -R "$(dirname "$0")/../example/." .

"$PROGRAM" rank --words words.txt --tiles tiles.txt --top 3 > out
diff - out <<END
Rank  Letters      Draws  Chance      Words
   1  AEILNOT  3,873,312  1 in 4,133  ELATION TOENAIL
   2  AEINORS  3,873,312  1 in 4,133  ERASION
   3  AEINOST  3,873,312  1 in 4,133  ATONIES
END

"$PROGRAM" books --words words.txt --tiles tiles.txt --weeks 2 --stems 1 --out books players/*.txt > out
diff - out <<END
Ada: 2 weeks, 2 stems, 52 new words
Chidi: 2 weeks, 2 stems, 61 new words
END
grep -qxF 'Stem AEINST (TISANE): 34 new words' books/Ada/week-01-booklet.txt

"$PROGRAM" mark --words words.txt --tiles tiles.txt quiz.txt > out
diff - out <<END
# Week 1 for Ada: 1 of 2
# Not accepted: ELATOIN
week 1 missed ELATION
week 1 right TOENAIL
END
