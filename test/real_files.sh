#!/bin/sh
# Tries the built program, $PROGRAM, on real folders, permissions and a full device.
set -eu

cp -R "$(dirname "$0")/../example/." .

# An empty folder may be used.
mkdir books
"$PROGRAM" books --words words.txt --tiles tiles.txt --weeks 2 --stems 1 --out books players/*.txt > out
diff - out <<END
Ada: 2 weeks, 2 stems, 52 new words
Chidi: 2 weeks, 2 stems, 61 new words
END
grep -qxF 'Stem AEINST (TISANE): 34 new words' books/Ada/week-01-booklet.txt

# A player with nothing to learn gets an empty folder, and other people can read the sheets.
umask 022
cp words.txt Expert.txt
"$PROGRAM" books --words words.txt --tiles tiles.txt --out shared Expert.txt players/Ada.txt > out
rmdir shared/Expert
ls -l shared/Ada/week-01-quiz.txt | grep -q '^-rw-r--r--'

# A summary that can't be printed is reported, and the books are still there.
status=0
"$PROGRAM" books --words words.txt --tiles tiles.txt --out kept players/Ada.txt > /dev/full 2> err ||
  status=$?
test "$status" = 3
grep -q 'the output is incomplete' err
diff -r shared kept

# Such a run still warns of an answer sheet that shows an omitted word.
echo TOENAIL > omit.txt
status=0
"$PROGRAM" books --words words.txt --tiles tiles.txt --omit omit.txt --out school players/Ada.txt \
  > /dev/full 2> err || status=$?
test "$status" = 3
grep -qx 'tileword: Ada/week-0.-answers.txt shows omitted TOENAIL' err
