# Tile Word Study Books

`tileword` helps the coach of a word game team teach the most useful words first. It works out which
seven-letter words are likeliest to be drawn from the bag, and writes each player a weekly booklet
and quiz on the ones that they don't know yet. The words are taught by stems. A stem is six letters
that make words with one more tile, as AEINST makes RETAINS with an R. The program also marks the
quizzes, and brings missed words back for review.

## A coach's week
### Get ready
Build the program, and make a copy of the example club to try it on:

```sh
stet build -o tmp/tileword
cp -R example tmp/club
cd tmp/club
```

The club has the three kinds of file that you'll need for your own team:

- words.txt is the word list, with an accepted word on each line.
- tiles.txt is the tile set. Each line has a letter and its count, such as `E 12`, or `? 2` for the
  blanks.
- players/ has a file for each player, and the file's name is the player's. Each line has a word
  that the player already knows. Ada knows ten words, and Chidi has just joined.

They're plain UTF-8 text. Case doesn't matter, and `#` starts a comment.

In the steps below, type what follows each `$`. The other lines are what you'll see.

### 1. Write the books
Ask for one week with one stem. If you leave out `--weeks` and `--stems`, you get four weeks of
three stems. The folder after `--out` has to be new or empty.

```console
$ ../tileword books --words words.txt --tiles tiles.txt --weeks 1 --stems 1 --out week1 players/*.txt
Ada: 1 week, 1 stem, 34 new words
Chidi: 1 week, 1 stem, 39 new words
$ ls -1 week1/Ada
week-01-answers.txt
week-01-booklet.txt
week-01-new-words.txt
week-01-quiz.txt
```

Give Ada her booklet to study and then her quiz, and keep the answers. Her booklet begins like this:

```console
$ head -n 14 week1/Ada/week-01-booklet.txt
Week 1 booklet for Ada
======================
This week has 1 stem and 34 new words.
Add one tile to a stem, and rearrange. A star marks a word that's new to you.
Rank 1 is the likeliest group of seven letters to be drawn.

Stem AEINST (TISANE): 34 new words

Add  Letters  Rank  Chance       Words
+O   AEINOST     3  1 in 4,133   ATONIES*
+R   AEINRST     7  1 in 5,325   NASTIER   RETAINS   RETINAS*  STAINER*
                                 STEARIN*
+E   AEEINST    12  1 in 6,135   ETESIAN*
+D   ADEINST    14  1 in 7,484   DETAINS*  INSTEAD   SAINTED*  STAINED
```

Each row is a group of anagrams, which are words that have the same letters.

### 2. Mark a quiz
Ada types her words into her quiz and sends it back. The club has it as quiz.txt:

```console
$ head -n 8 quiz.txt
Week 1 quiz for Ada
===================
Write every word that uses all seven letters. There's a space for each.

 1.  ADEINST  detains_____  instead_____  sainted_____  stained_____
 2.  AEINSTV  naivest_____  natives_____  vainest_____
 3.  AEHINST  sheitan_____
 4.  AEINSTZ  zaniets_____
```

If she had answered on paper, you'd delete the words that she missed from her answer sheet, and mark
that instead. Either way, `mark` gives her score, and then a result for each of the quiz's words.
Save those in marks.txt, and look at them:

```console
$ ../tileword mark --words words.txt --tiles tiles.txt quiz.txt > marks.txt
$ head -n 4 marks.txt
# Week 1 for Ada: 37 of 39
# Not accepted: ZANIETS
week 1 right ANTISEX
week 1 right ATONIES
$ grep missed marks.txt
week 1 missed STEARIN
week 1 missed ZANIEST
```

### 3. Add the marks to the player's file
The program remembers nothing between runs, so a player's file is the only record of how they did.

```console
$ cat marks.txt >> players/Ada.txt
```

Nothing checks whose marks you add, so look at the name in their first line. To correct a sheet's
marks, delete its old lines from the player's file before you add the new ones. Otherwise the old
misses still count.

### 4. Write the next books
Run `books` again with a new folder. Each player starts the week after their latest result, so Ada
gets week 2. Chidi hasn't handed in his quiz, so he gets week 1 again.

```console
$ ../tileword books --words words.txt --tiles tiles.txt --weeks 1 --stems 1 --out week2 players/*.txt
Ada: 1 week, 1 stem, 18 new words, 2 reviews
Chidi: 1 week, 1 stem, 39 new words
```

Ada's new booklet teaches her next stem, and ends with the two words that she missed. Her new quiz
asks for their groups too.

```console
$ tail -n 7 week2/Ada/week-02-booklet.txt
Review
An exclamation mark follows a word that you missed, and that's due again.

Letters  Rank  Chance       Words
AEINRST     7  1 in 5,325   NASTIER   RETAINS  RETINAS  STAINER
                            STEARIN!
AEINSTZ    66  1 in 19,103  ZANIEST!
```

From here, repeat steps 2 to 4 each week.

## More that you can do
### Move on without marks
For a week that wasn't marked, add its new-words file to the player's file. Then tell `books` where
to start, as in `--first-week 2`. That's the first week for every player in the run.

### Limit the reviews
A missed word comes back after a week, two weeks after it's right, and four weeks after it's right
again. A third right ends its reviews, and a miss starts them again. When you write several weeks at
once, the later ones are planned as if the earlier quizzes will all be right.

`books --reviews N` keeps a week's N best ranked reviews, and the others wait. There's no limit to
how long one can wait. The summary says how many were left waiting in the last week.

### Leave words out
`books --omit FILE` leaves that file's words out of every player's booklets. Write the file as you
would a word list, though it may be empty. Its words are never taught as new and never bring a
review, and they change no rank or chance.

**An answer sheet can still show an omitted word,** because an answer is always complete. When the
word's anagram is asked, the quiz has a space for the omitted word, the answer sheet has it, and
`mark` counts it. Once the books are saved, you get a warning for each such sheet:

    tileword: Ada/week-01-answers.txt shows omitted RETINAS STAINER

A stem's or a group's letters also still show if they happen to spell an omitted word, as BEGINS
does.

### See which words are likeliest
`rank` lists the seven-letter groups, or those of another `--length`. Draws is the number of
handfuls of that many tiles that spell the group, with blanks standing for any letter.

```console
$ ../tileword rank --words words.txt --tiles tiles.txt --top 3
Rank  Letters      Draws  Chance      Words
   1  AEILNOT  3,873,312  1 in 4,133  ELATION TOENAIL
   2  AEINORS  3,873,312  1 in 4,133  ERASION
   3  AEINOST  3,873,312  1 in 4,133  ATONIES
```

## Limits and refusals
- On a sheet, keep each question's number and letters, and write the answers after them. `mark`
  refuses a question unless it has seven letters, in alphabetical order, that spell a listed word,
  so it refuses a list such as "1. elation toenail". But "1. billowy" is in alphabetical order, and
  can't be told from an unanswered question, so BILLOWY is marked as missed.
- Among the answers, `_ * , . ; : / ( ) ! ?` count as spaces. Any other mark, such as a hyphen, an
  apostrophe or #, is part of its answer.
- An answer sheet says "Score a point for each word, out of N". `mark` refuses it if its questions
  don't spell exactly N listed words, as happens when one was deleted or the word list has changed.
  A quiz has no such line, so if it has lost its last question, those words get no result.
- A second `--words` or `--tiles` is refused, so join two word lists into one file.
- The program exits with 1 for a mistake in a file, 2 for a wrong option or a file that can't be
  read, and 3 if it can't write its output, or 141 if whatever was reading that has gone. The
  summary is printed after the books are saved, so they're still there if only the summary is lost.

## What's proved, and what's only tested
### Proved
These rules are proved for every word list, tile set and team, in any run that finishes. The proofs
begin once the files' lines have been read, and end before the ranking, the planned weeks or the
marks are turned into text. They rely on Stet's libraries.

- **Your words are kept.** The word list has exactly the words that were read. A known word, a
  result or an omitted word counts just when it's in that list, and a word with a result is known.
- **The chances are exact.** Every handful from the bag is counted once, blanks included, and the N
  of "1 in N" is rounded to the nearest whole number. The ranking has each group once, likeliest
  first, with ties in alphabetical order. The books use the same ranks, whatever is omitted.
- **Each stem teaches a new word,** which is one that isn't known, omitted or under an earlier stem.
  A stem has exactly the listed words that take one more tile and can be drawn.
- **The best stem comes next.** No other stem's new words have a larger total of draws.
- **No course is cut short.** It starts after the player's results, in the week that you asked for
  or else the very next. Each week has its full number of stems until no new seven-letter word is
  left that can be drawn. The course only ends early if there's no review to come either.
- **Missed words come back** at the intervals above, if they have seven letters, can be drawn and
  aren't omitted. A week reviews the groups that have a due word and none of its new words, best
  ranked first, up to the limit of `--reviews`. Unless that limit is reached, such a word is asked
  at least once in any four weeks of a run, until its reviews end.
- **A quiz is complete.** It has one question for each group with a new word or a review that week,
  and no other. Each answer has exactly the listed words that its letters spell. Every omitted word
  in a week's answers is found for that week's warning, and no other word is.
- **Marking is fair.** Each listed word that a question spells gets one result, and is right just
  when it was read under its own question. Every other answer is listed once as not accepted. Both
  lists are alphabetical.
- **A run writes no file** except through one save of one folder.

### Checked on every run
The options have to be in range. No file outside `--out` can be changed, apart from the save's own
temporary folder beside it. Each question's letters are checked as described above, and it's proved
that no other question is ever marked.

### Only tested
- Reading the files and sheets is only tested, and so is which of them are refused. That includes
  refusing an answer sheet that has lost a question, and taking any sheet that `books` wrote.
- Finding a player's name is only tested, as is passing the options and files to the proved code.
- All of the text is only tested. That includes the stars, totals, summaries and warnings, which
  weeks get sheets, that an answer sheet matches its quiz, and that a booklet hides omitted words.
- It's only tested that the save overwrites nothing, and that the folder appears whole or not at
  all, even if the power fails or two runs meet.

The tests compare generated players' books with a plain model. A script works every row out again
for 300,000 words, ten players and 52 weeks, which the program writes in about three seconds. It
also marks a quiz of nearly 100,000 words, and checks a year of reviews, with and without 100,000
words omitted.

## For the next programmer
Run `stet prove --thorough` and `stet test --thorough --scripts` to check a change. SPEC.md is the
owner's brief. NOTES.md has the rules that must always hold, and the finer ones that aren't here.

src/main.stet is the command line, and reads and writes all the files. To follow `books`, start at
src/books.stet, which makes each player's book from the team's `Syllabus`. To follow `mark`, read
src/papers.stet and then src/marking.stet.

A module's tests are beside it, and its longer proofs are in src/proofs/. The tests of whole
commands are in src/end_to_end/, with a file for each subject. The scripts in test/ run the built
program, and test/readme.sh checks the commands on this page.
