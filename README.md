# Tile Word Study Books

`tileword` helps a word game coach teach the most useful words first. It groups a word list into
anagrams, ranks the groups by their chance of being drawn, and writes each player weekly booklets,
quizzes and answer sheets. They're built on six-letter stems that make new words with one more tile.
It marks the quizzes too, and brings missed words back for review.

## Running it
Build it with `stet build -o tmp/tileword`. Then, in the folder example/:

    ../tmp/tileword rank --words words.txt --tiles tiles.txt --top 3

    Rank  Letters      Draws  Chance      Words
       1  AEILNOT  3,873,312  1 in 4,133  ELATION TOENAIL
       2  AEINORS  3,873,312  1 in 4,133  ERASION
       3  AEINOST  3,873,312  1 in 4,133  ATONIES

    ../tmp/tileword books --words words.txt --tiles tiles.txt --weeks 2 --stems 1 --out ../tmp/books players/*.txt

    Ada: 2 weeks, 2 stems, 52 new words
    Chidi: 2 weeks, 2 stems, 61 new words

    ../tmp/tileword mark --words words.txt --tiles tiles.txt quiz.txt

    # Week 1 for Ada: 1 of 2
    # Not accepted: ELATOIN
    week 1 missed ELATION
    week 1 right TOENAIL

- `rank` lists the seven-letter groups, or those of another `--length`. Draws is the number of
  handfuls of that many tiles that spell the group, with blanks standing for any letter.
- `books` creates the `--out` folder, which has to be new or empty. It writes 4 weeks of 3 stems
  unless you say otherwise. Each player gets a folder of plain text files: week-01-booklet.txt,
  week-01-quiz.txt, week-01-answers.txt, week-01-new-words.txt, and so on.
- `mark` reads a quiz with the player's words typed in or, for a paper quiz, its answer sheet with
  the missed words deleted. It prints a result for each of the quiz's words.
- Among the answers, `_ * , . ; : / ( ) ! ?` count as spaces. Any other mark, such as a hyphen, an
  apostrophe or #, is part of its answer.
- Keep each question's number and letters, and write the answers after them. `mark` refuses a
  numbered line unless it has seven letters, in alphabetical order, that spell a listed word, so it
  refuses a list such as "1. elation toenail". But "1. billowy" is in alphabetical order, and can't
  be told from an unanswered question, so BILLOWY is marked as missed.
- An answer sheet says "Score a point for each word, out of N". `mark` refuses it if its
  questions don't spell just N listed words, as happens when one was deleted or the word list has
  changed. A sheet without that line, such as a quiz, can't be checked so. If a quiz has lost its
  last question, those words get no result.
- It remembers nothing between runs. To carry on, add what `mark` prints to the player's file, and
  run `books` again with another `--out`. Each player starts the week after their latest result. For
  weeks that weren't marked, add their new-words files, and say where to start with `--first-week`.
- Nothing checks whose marks you add to a player's file, so look at the name in their first line. To
  correct a sheet's marks, delete its old lines from the file before you add the new ones. Otherwise
  the old misses still count.
- A missed word comes back after a week, two weeks after it's right, and four weeks after it's right
  again. A third right ends its reviews, and a miss starts them again. The booklet ends with a
  Review table, and the quiz asks for those groups too. A run plans as if its own quizzes will all
  be right.
- `--reviews N` keeps a week's N best ranked reviews, and the others wait. The summary ends with the
  number of reviews, and how many were left waiting in the last week.
- `books --omit FILE` leaves that file's words out of every player's booklets. They're never taught
  as new and never bring a review, and ranks and chances stay as `rank` prints them. **An answer
  sheet can still show one.** An answer is always complete, so when an omitted word's anagram is
  asked, the quiz has a space for the omitted word, the answer sheet has it, and `mark` counts it.
  Once the books are saved, there's a warning for each such sheet:

      tileword: Ada/week-01-answers.txt shows omitted RETINAS STAINER

The input files are UTF-8 text. Case doesn't matter, and `#` starts a comment in these four:

| File | Each line has |
|-|-|
| `--words` | an accepted word |
| `--tiles` | a letter and its count, such as `E 12`, or `? 2` for the blanks |
| `--omit` | a word to leave out. The file may be empty |
| a player's, such as Ada.txt | a word that the player knows, or a result such as `week 1 missed ELATION`. The file's name is the player's |

A second `--words` or `--tiles` is refused, so join two word lists into one file.

It exits with 1 for a mistake in a file, 2 for a wrong option or a file that can't be read, and 3 if
it can't write its output, or 141 if whatever was reading it has gone. The summary is printed after
the books are saved, so they're still there if only the summary is lost.

## How far it's checked
The proofs begin once a file's lines have been read. They end at the ranking, a quiz's marks, or the
plan of each player's weeks, before any of those is turned into text. They rely on Stet's libraries.

### Proved
These hold for every word list, tile set and team, in any run that finishes.

Files:
- The word list has just the words that were read from its file. The words read from a player's file
  or an `--omit` file, and a player's results, are kept just when the word is in the word list.
- A player knows just the words kept from their file, including those that have a result.
- A run writes no file except through one save of one folder.

Ranks:
- A draw count is exactly what you'd get by trying every handful from the bag once, blanks included.
  So is the number of all handfuls. The N of "1 in N" is the nearest whole number to their ratio.
- The ranking has every group of its length once, likeliest first, with ties in alphabetical order.
- Each group under a stem or in a review has the same rank and draw count as in that ranking,
  whatever is omitted.

Stems and weeks:
- A stem has six letters. Its words are all the listed ones that take one more tile and can be
  drawn, and no others. The booklet then hides the omitted ones, which is only tested.
- A stem's word is new just when it isn't known, isn't omitted, and isn't under an earlier stem in
  the run. Each stem chosen has a new word.
- Each stem chosen is the best one left: no other's new words have a larger total of draw counts.
  Ties go as NOTES.md says.
- A player's first week is after all of their results. It's the one that was asked for, or else the
  very next.
- The weeks are numbered in order. Each has as many stems as were asked for, until no new
  seven-letter word is left that can be drawn. The plan only ends early if there's no review to come
  either.

Reviews:
- A word is due just when NOTES.md says, counting the run's earlier answer sheets as right. An
  omitted word is never due.
- A week reviews just the seven-letter groups that can be drawn and have a due word, except those
  that have one of its new words. They're in order of rank, and `--reviews` keeps the best ranked.
- A missed word is asked at least once in any four weeks of a run, until it has been right in three
  later weeks. This is for seven-letter words that can be drawn and aren't omitted. `--reviews` can
  delay it, but only while the week is full of better ranked groups. There's no limit to that wait.

Quizzes and marks:
- A week's quiz has one question for each group that has one of that week's new words or is one of
  its reviews, and no other.
- A quiz answer has every listed word that uses exactly its letters, once each, and no other word.
  That includes omitted words.
- A player's book lists just the weeks whose answers have an omitted word, each with just those
  words, in alphabetical order. Printing that list as warnings is only tested.
- Marking gives one result to each listed word that a question on the sheet spells, and to no other.
  A word is right just when it was read under its own question. Every other answer is listed as not
  accepted. Both lists are alphabetical, with no repeats.

### Only tested
- Reading a file: splitting it into lines and missing none, comments, invisible characters, case,
  dotted letters, a tile's count, a result, a sheet's heading, questions and answers, and which
  lines and files are refused.
- A player's name, and passing the options, the players' files and the omitted words to the proved
  code.
- The text of the ranking, the sheets, the marks and the summary. That includes the stars,
  exclamation marks, totals and chances, the number of groups waiting and the week of the next
  review.
- Which weeks get sheets, that an answer sheet matches its quiz, and that a booklet's tables and
  titles hide the omitted words. A stem's or a group's letters still show if they happen to spell
  an omitted word, as BEGINS does.
- That the warnings match the saved answer sheets, with a line for each, in order.
- That an answer sheet which has lost a question is refused, and that a sheet from `books` is marked
  whichever of its words are typed in or deleted. NOTES.md has one exception, for Korean jamo.
- That the save overwrites nothing, and that the folder appears whole or not at all, even if the
  power fails or two runs meet.

The tests compare generated players' reviews and omitted words with a plain model. A separate script
works every row out again, with the order of the stems, for 300,000 words, ten players and 52 weeks.
Writing those books takes about three seconds. The script also marks a quiz of nearly 100,000 words,
and checks a year of reviews, with and without 100,000 words omitted.

### Checked as it runs
The options have to be in range. No file outside `--out` can be changed, apart from the save's own
temporary folder beside it.

Each question that's read is checked for seven letters, in alphabetical order, that spell a listed
word. It's proved that the check passes just those letters, and that no others are ever marked.
