# Tile Word Study Books

`tileword` helps a word game coach teach the most useful words first. It groups a word list into
anagrams, ranks the groups by their chance of being drawn, and writes each player weekly booklets,
quizzes and answer sheets. They're built on six-letter stems that make new words with one more tile.

## Running it
Build it with `stet build -o tmp/tileword`. Then, in the folder example/:

    ../tmp/tileword rank --words words.txt --tiles tiles.txt --top 3

    Rank  Letters      Draws  Chance      Words
       1  AEILNOT  3,873,312  1 in 4,133  ELATION TOENAIL
       2  AEINORS  3,873,312  1 in 4,133  ERASION
       3  AEINOST  3,873,312  1 in 4,133  ATONIES

    ../tmp/tileword books --words words.txt --tiles tiles.txt --weeks 2 --stems 1 --out ../tmp/books players/*.txt

    Ada: 2 weeks, 2 stems, 52 new words
    Chidi: 2 weeks, 2 stems, 61 new words

- `rank` lists the seven-letter groups, or those of another `--length`. Draws is the number of
  handfuls of that many tiles that spell the group, with blanks standing for any letter.
- `books` creates the `--out` folder, which has to be new or empty. It writes 4 weeks of 3 stems
  unless you say otherwise. Each player gets a folder of plain text files: week-01-booklet.txt,
  week-01-quiz.txt, week-01-answers.txt, week-01-new-words.txt, and so on.
- It remembers nothing between runs. To carry on after week 4, add those weeks' new-words files to
  each player's file, and run `books` again with `--first-week 5` and another `--out`.

The input files are UTF-8 text. Case doesn't matter, and `#` starts a comment.

| File | Each line has |
|-|-|
| `--words` | an accepted word |
| `--tiles` | a letter and its count, such as `E 12`, or `? 2` for the blanks |
| a player's, such as Ada.txt | a word that the player knows. The file's name is the player's |

It exits with 1 for a mistake in a file, 2 for a wrong option or a file that can't be read, and 3 if
it can't write its output.

## How far it's checked
Proved, for every word list and tile set:
- A draw count is exactly what you'd get by trying every handful from the bag once, blanks included.
- In the ranking, no group comes before one with a larger draw count.
- A quiz answer has every listed word that uses exactly its letters, and no other word.
- A week's quiz has a question for each of that week's new words.
- A stem has six letters, and the words under it are listed words that take one more tile.
- Each stem chosen has a word that the player doesn't know, and that no earlier stem in the run has.

Only tested:
- That no group or stem is overlooked, that the best stem is chosen next, and that the lessons fill
  the weeks that were asked for. The choice of stems is compared with a slow version.
- Reading the files, the "1 in N" chances, and laying the results out as sheets, including that an
  answer sheet matches its quiz. A separate script checks the sheets for 300,000 words, ten players
  and 52 weeks. Writing those takes about three seconds.
- That nothing is overwritten, and that the folder appears whole or not at all, even if the power
  fails or two runs meet.
