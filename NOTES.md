# Notes

## Open questions about the spec
- **Does "every listed word that its letters spell" include shorter words?** We take it to mean the
  words that use all of the question's letters, as in an anagram quiz.
- **What does a blank do in a draw count?** It stands for any letter. A handful has as many tiles as
  the group has letters, and counts once if it can spell the group, however many ways it can.
- **Which stem comes first, when one has more new words and another has likelier ones?** We add up
  the draw counts of each stem's new words, and take the largest total.
- **Is a tile ever more than one character, like Yoruba's GB?** We say no. Letters such as Ẹ, Ọ and
  Ṣ work.

## Rules that must always hold
1. A draw count is an exact whole number, and no handful of tiles is counted twice or left out.
2. A quiz answer has every listed word that its letters spell, and no other word.
3. Each stem teaches me at least one word that I don't know, and that no earlier stem has taught me.
4. The most useful words come first: a likelier group ranks higher, and the next stem is the best
   one that's left.
5. My answer sheet matches my quiz, and the quiz asks for every new word in that week's booklet.
6. The coach's files are never overwritten, and he gets all of the books or none.

## Other rules that a user would notice
- A word with a letter that the tile file doesn't name is refused. Write `Q 0` for a letter that
  only a blank can stand for. Tone marks aren't dropped, so leave them out of the lists.
- A tile file with no `?` line has no blanks. One that names a tile twice, or has no tiles, is
  refused, and so is an empty word list.
- A line may end in LF, CR LF, CR or any of Unicode's other line breaks. A comment ends there too.
- Spaces and invisible characters, such as a byte-order mark, are dropped from both ends of an entry.
  One inside a word isn't dropped, so that word is refused or, in a player's file, not recognized.
- A word that's listed twice counts once.
- A known word that isn't in the word list is ignored, with a warning.
- A player's name is their file's, less any extension: a last dot with only A to Z or digits after
  it. So "T. Okon" and "T.Okon.txt" keep the surname, but "T.Okon" doesn't.
- Two players whose names differ only in case are refused. So is a name that isn't UTF-8, or has a
  control character.
- A group that can't be drawn, such as PIZZAZZ in the English set, is ranked last and never taught.
- Groups with equal draw counts are ranked alphabetically. Letters such as Ẹ come after Z.
- Of two stems that are worth the same, the one with more new words is first, and then the
  alphabetically earlier one.
- A stem needn't be a word. If it spells any, the booklet shows them as a reminder, and they aren't
  counted as taught.
- A booklet shows all of a stem's words, and stars the new ones. The quiz leaves out groups that
  have no new word.
- The same inputs always give the same sheets, and asking for more weeks doesn't change earlier ones.
- A player who runs out of words gets fewer weeks, or an empty folder.
- The folder that holds `--out` has to exist, and `--out` can't be `.` or a link. An empty folder is
  replaced by a new one, so a terminal that's in it has to go into it again.
- A run that's killed may leave a folder .partial-tree-of-NAME beside `--out`. The next run with
  that `--out` removes it.
