# Notes

## Rules that must always hold
1. A draw count is an exact whole number, and no handful of tiles is counted twice or left out.
2. A quiz answer has every listed word that uses all of its letters, and no other word. So does a
   review's, and no quiz asks for a group twice.
3. Each stem teaches me at least one word that I don't know, and that no earlier stem has taught me.
4. The most useful words come first: a likelier group ranks higher, and the next stem is the best
   one that's left.
5. My answer sheet matches my quiz, and the quiz asks for every new word in that week's booklet.
6. The coach's files are never overwritten, and he gets all of the books or none.
7. A word that I missed keeps coming back until I've had it right in three later weeks. A limit
   delays it, and never drops it. This is for the seven-letter words that can be drawn, and that
   aren't omitted.
8. Marking gives each of a quiz's words exactly one result, and "right" just when it's written under
   its question.
9. An omitted word is never taught as new, and never brings a review.
10. Omitting words changes no group's rank or chance.
11. I'm warned of every answer sheet that has an omitted word, with all of those words, and of no
    other sheet.
12. An answer sheet that has lost a question is refused, and never marked in part.
13. A quiz or answer sheet that `books` wrote is never refused by `mark` with the same word list,
    whichever of its words I've typed in or deleted. Tiles that are Korean conjoining jamo are an
    exception, since two of them join into one letter when they're read side by side.

## Other rules that a user would notice
### The coach's files
- A tile is one character. Ẹ, Ọ and Ṣ work, however they're typed, but GB doesn't. In alphabetical
  order, such letters come after Z.
- A word with a letter that the tile file doesn't name is refused. Write `Q 0` for a letter that
  only a blank can stand for. Tone marks aren't dropped, so leave them out of the lists.
- A tile file with no `?` line has no blanks. One that names a tile twice, or has no tiles, is
  refused, and so is an empty word list.
- A line may end in LF, CR LF, CR or any of Unicode's other line breaks. A comment ends there too.
- Spaces and invisible characters, such as a byte-order mark, are dropped from both ends of an entry
  or a quiz's answer. One inside a word isn't dropped, so a word list with it is refused, and
  elsewhere that word isn't recognized.
- A word or a result that's repeated counts once.
- A line of several words is refused, unless it's a result in a player's file, with a week from 1.
  WEEK by itself is a word.
- A known word, a result or an omitted word that isn't in the word list is ignored, with a warning.
- A player's name leaves out their file's extension: a last dot with only A to Z or digits after it.
  So "T. Okon" and "T.Okon.txt" keep the surname, but "T.Okon" doesn't.
- Two players whose names differ only in case are refused. So is a name that isn't UTF-8, or has a
  control character.

### Stems and weeks
- A group that can't be drawn, such as PIZZAZZ in the English set, is ranked last and never taught.
- Of two stems that are worth the same, the one with more new words is first, and then the
  alphabetically earlier one.
- A stem needn't be a word. If it spells any, the booklet shows them as a reminder, and they aren't
  counted as taught.
- The same inputs always give the same sheets, and asking for more weeks doesn't change earlier
  ones.
- A week with no stems and no reviews is skipped, and later weeks keep their numbers. So a player
  may get fewer weeks, or an empty folder. A week with only reviews gets all four sheets.
- A result for any listed word moves the first week, even if that word can bring no review.
- A `--first-week` that isn't after every player's results is refused with exit 2, and so is a
  course whose last week's number would pass 2^63 - 1.

### Saving the books
- The folder that holds `--out` has to exist, and `--out` can't be `.` or a link. An empty folder is
  replaced by a new one, so a terminal that's in it has to go into it again.
- A run that's killed may leave a folder .partial-tree-of-NAME beside `--out`. The next run with
  that `--out` removes it.

### Marking
- The heading is the first line such as "Week 3 quiz for Ada" or "Week 3 answers for Ada", in any
  case. Notes above it are ignored, but a number, a dot and just seven letters is a question even
  there.
- Below the heading, a line that begins with a number, a dot and a letter, spaces aside, is a
  question. So 8.1.2027 isn't one, and "8. Jan" is.
- A sheet is refused unless it has a heading and then questions that are numbered 1, 2, 3 onward.
- An answer sheet's total counts on any line above question 1 but the heading, in any case. If there
  are several, each has to be right.
- `#` starts no comment on a sheet. A remark is listed as not accepted, and a word in one scores.
- A word under another question isn't accepted there, even if it also scores under its own.
- If a sheet has the same letters twice, their words score under either, and count once toward its
  total.
- A control character in a name or an unaccepted answer is printed as U+FFFD.

### Reviews
- A miss outweighs a known word, and a right in the same week.
- A word stays due until it's asked, and a right counts even if the word wasn't due.
- Reviews never change the stems or the new words. A review shows and asks for anagrams that haven't
  been taught yet, and they're still taught as new later, unless they have a result by then.

### Omitted words
- If `--omit` is given more than once, the words of all its files are omitted.
- An omitted word isn't counted in the summary, or as left to learn.
- A booklet drops a row whose words are all omitted, and a title's brackets if they'd be empty.
- The warnings of answer sheets go to standard error, before the summary. They're in the summary's
  order of players, and then by week.
