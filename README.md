# Tile Word Study Books

`tileword` helps a word game coach teach the most useful words first. It groups a word list into
anagrams, ranks the groups by their chance of being drawn, and writes each player weekly booklets,
quizzes and answer sheets. They're built on six-letter stems that make new words with one more tile.

## Running it
Build it with `stet build -o tmp/tileword`. Then, in the folder example/:

    ../tmp/tileword rank --words words.txt --tiles tiles.txt --top 3

    Rank  Letters      Draws  Chance      Words
       1  AEILNOT  3,873,312  1 in 4,133  ELATION TOENAIL
       2  AEINORS  3,873,312  1 in 4,133  ERASION
       3  AEINOST  3,873,312  1 in 4,133  ATONIES

    ../tmp/tileword books --words words.txt --tiles tiles.txt --weeks 2 --stems 1 --out ../tmp/books players/*.txt

    Ada: 2 weeks, 2 stems, 52 new words
    Chidi: 2 weeks, 2 stems, 61 new words

- `rank` lists the seven-letter groups, or those of another `--length`. Draws is the number of
  handfuls of that many tiles that spell the group, with blanks standing for any letter.
- `books` creates the `--out` folder, which has to be new or empty. It writes 4 weeks of 3 stems
  unless you say otherwise. Each player gets a folder of plain text files: week-01-booklet.txt,
  week-01-quiz.txt, week-01-answers.txt, week-01-new-words.txt, and so on.
- It remembers nothing between runs. To carry on after week 4, add those weeks' new-words files to
  each player's file, and run `books` again with `--first-week 5` and another `--out`.

The input files are UTF-8 text. Case doesn't matter, and `#` starts a comment.

| File | Each line has |
|-|-|
| `--words` | an accepted word |
| `--tiles` | a letter and its count, such as `E 12`, or `? 2` for the blanks |
| a player's, such as Ada.txt | a word that the player knows. The file's name is the player's |

It exits with 1 for a mistake in a file, 2 for a wrong option or a file that can't be read, and 3 if
it can't write its output, or 141 if whatever was reading it has gone. The summary is printed after
the books are saved, so they're still there if only the summary is lost.

## How far it's checked
Proved, for every word list, tile set and team, in any run that finishes:
- The word list has just the words that were read from its file. A player knows just the listed
  words that were read from theirs. Reading them is only tested.
- A draw count is exactly what you'd get by trying every handful from the bag once, blanks included.
  So is the number of all handfuls. The N of "1 in N" is the nearest whole number to their ratio.
- The ranking has every group of its length once, likeliest first, with ties in alphabetical order.
- A lesson's stem has six letters. Under it are all of the listed words that take one more tile and
  can be drawn, and no others, and each group has its rank in the ranking.
- Each stem chosen has a word that the player doesn't know, and that no earlier stem in the run has.
  Just those words are called new.
- Each stem chosen is the best one left: no other's new words have a larger total of draw counts.
  Ties go as NOTES.md says.
- Each player gets the weeks that were asked for, numbered in order and full, unless there's no
  seven-letter word left to learn that can be drawn. Then only the last week may be short.
- A week's quiz has one question for each group that has one of that week's new words, and no other.
- A quiz answer has every listed word that uses exactly its letters, once each, and no other word.
- A run writes no file except through one save of one folder.

The proofs begin once a file's lines have been read, and end at each player's weeks, which their
sheets are laid out from. They rely on Stet's libraries. What comes before and after is only tested:
- Reading a file: splitting it into lines and missing none, comments, invisible characters, case,
  dotted letters and a tile's count, and which lines and files are refused. So are a player's name,
  and passing the options and the players' files to the proved code.
- The text of the ranking, the sheets and the summary, including that an answer sheet matches its
  quiz, and the stars, totals and chances that they show. A separate script works every row out
  again, with the order of the stems, for 300,000 words, ten players and 52 weeks. Writing those
  books takes about three seconds.
- That the save overwrites nothing, and that the folder appears whole or not at all, even if the
  power fails or two runs meet.

Checked as it runs: that the options are in range, and that no file outside `--out` is changed,
apart from the save's own temporary folder beside it.
