#!/bin/sh
# Runs README.md's examples with the built program, $PROGRAM, in an empty folder.
set -eu

cp -R "$(dirname "$0")/../example/." .

"$PROGRAM" rank --words words.txt --tiles tiles.txt --top 3 > out
diff - out <<END
Rank  Letters      Draws  Chance      Words
   1  AEILNOT  3,873,312  1 in 4,133  ELATION TOENAIL
   2  AEINORS  3,873,312  1 in 4,133  ERASION
   3  AEINOST  3,873,312  1 in 4,133  ATONIES
END

mkdir books  # An empty folder may be used.
"$PROGRAM" books --words words.txt --tiles tiles.txt --weeks 2 --stems 1 --out books players/*.txt > out
diff - out <<END
Ada: 2 weeks, 2 stems, 52 new words
Chidi: 2 weeks, 2 stems, 61 new words
END
grep -qxF 'Stem AEINST (TISANE): 34 new words' books/Ada/week-01-booklet.txt

"$PROGRAM" mark --words words.txt --tiles tiles.txt quiz.txt > out
diff - out <<END
# Week 1 for Ada: 1 of 2
# Not accepted: ELATOIN
week 1 missed ELATION
week 1 right TOENAIL
END

# A player with nothing to learn gets an empty folder, and other people can read the sheets.
umask 022
cp words.txt Expert.txt
"$PROGRAM" books --words words.txt --tiles tiles.txt --out shared Expert.txt players/Ada.txt > out
rmdir shared/Expert
ls -l shared/Ada/week-01-quiz.txt | grep -q '^-rw-r--r--'

# A summary that can't be printed is reported, and the books are still there.
status=0
"$PROGRAM" books --words words.txt --tiles tiles.txt --out kept players/Ada.txt > /dev/full 2> err ||
  status=$?
test "$status" = 3
grep -q 'the output is incomplete' err
diff -r shared kept

# Such a run still warns of an answer sheet that shows an omitted word.
echo TOENAIL > omit.txt
status=0
"$PROGRAM" books --words words.txt --tiles tiles.txt --omit omit.txt --out school players/Ada.txt \
  > /dev/full 2> err || status=$?
test "$status" = 3
grep -qx 'tileword: Ada/week-0.-answers.txt shows omitted TOENAIL' err
