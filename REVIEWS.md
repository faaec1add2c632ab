# Reviews

## 2027-01-08, at 2bf5e32 (after `--omit`)
**No bug found.**

### What I tried
- 1,500 random small runs of `books --omit`, against a separate model that tries every handful. They
  had dotted letters, 0 to 3 blanks, ties, mixed case and line endings, results, `--reviews` and
  `--first-week`. All 1,954 booklets and new-words files agreed, and so did every summary, and `mark`
  on every blank quiz and full answer sheet.
- Omit files that were empty, the whole list, piped, linked, UTF-16 or a folder, and two at once.
- Sheets that were joined, cut short, renumbered or piped in, and a booklet given to `mark`. Marks
  added to a player's file that had no last line ending. Odd names, and week numbers near 2^63.
- `--out` as a full folder, a file, a link, and a path through a link or `..`. Four runs into one
  folder at once, and a run killed while it saved. No books were overwritten or left half written.
- 280,000 words, half of them omitted, with 30 players of 20,000 results each: 52 weeks took 10 s.
  One player's 5,000 weeks took 6 s.

### For the owner to decide
The spec or a ticket allows each of these, but each could hurt someone. I saw them all, worst first.

1. **An answer sheet shows an omitted word, and the run gives no warning.** Omit RETINAS, with RETAINS
   still new. The quiz has a space for RETINAS, and the answer sheet prints it. SPEC.md wants complete
   answers, but the ticket wants the word "off the sheets", and the coach still has to strike it out
   by hand. Should the sheet hide it, or the run at least say which sheets have one?
2. **A child is marked down for an omitted word.** If the coach deletes RETINAS from that answer
   sheet, or the child gives just the words in the booklet, `mark` prints "12 of 13" and
   `week 1 missed RETINAS`. A later run without `--omit` reviews it as "a word that you missed", and
   never teaches it as new. The ticket says that `mark` doesn't change. Is this wanted?
3. **A booklet prints an omitted word whose letters are in alphabetical order.** Omit BEGINS, with
   BESTING new, and the title is "Stem BEGINS (BEINGS, BINGES)". A row's Letters column does the same
   when the omitted word has an anagram. Should such letters be put in another order?
4. **A slip in naming the omitted words doesn't stop the run.** With `--omit a.txt b.txt`, which
   `--omit omit/*.txt` would give, b.txt is taken for a player. The only sign is a line for "b" in
   the summary, and its words are taught to the others. A line `ELATION,TOENAIL`, a word copied with
   its star, and a word with a soft hyphen in it each get a warning, and are then taught. Should any
   of these be refused?
5. **With `--reviews`, a missed word can wait for ever.** With `--reviews 1`, and both ELATION and
   QUICKLY missed, a player who missed ELATION every week was never asked QUICKLY in eight weekly
   runs. The summary says "1 waiting", but not which. The ticket keeps the best ranked, and also says
   that a limit never drops a word. Should a long wait move a group up?
6. **`mark` can't tell that a question is lost or altered.** An answer sheet without its last two
   questions scores "11 of 11" for a quiz of 13 words, and those two words get no result. That's what
   happens if the coach deletes the last question's whole line because its word was missed. Likewise,
   `2. AEINRSX` for `2. AEINRST` gives no results for that question. Both exit with 0 and no warning.
   Should `mark` check the sheet's "out of 13", and refuse letters that spell nothing?
7. **Right answers are missed if they're punctuated.** `elation; toenail.` and `retains/nastier` are
   listed as not accepted, and their words as missed. The ticket counts only underscores, stars and
   commas as spaces. Should other punctuation count too?
8. **The next run removes a folder .partial-tree-of-NAME beside `--out`, whoever made it.** One that I
   made by hand went, with the file in it. NOTES.md says so of a killed run's, and the name is an
   unlikely one for the coach to use.
