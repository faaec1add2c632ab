# Reviews
Questions 1 to 17 below are settled. The program has changed for 1, 6, 7, 9, 12 and 14, and stays as
it was for the others.

## 2027-01-08, at 2bf5e32 (after `--omit`)
**No bug found.**

### What I tried
- 1,500 random small runs of `books --omit`, against a separate model that tries every handful. They
  had dotted letters, 0 to 3 blanks, ties, mixed case and line endings, results, `--reviews` and
  `--first-week`. All 1,954 booklets and new-words files agreed, and so did every summary, and `mark`
  on every blank quiz and full answer sheet.
- Omit files that were empty, the whole list, piped, linked, UTF-16 or a folder, and two at once.
- Sheets that were joined, cut short, renumbered or piped in, and a booklet given to `mark`. Marks
  added to a player's file that had no last line ending. Odd names, and week numbers near 2^63.
- `--out` as a full folder, a file, a link, and a path through a link or `..`. Four runs into one
  folder at once, and a run killed while it saved. No books were overwritten or left half written.
- 280,000 words, half of them omitted, with 30 players of 20,000 results each: 52 weeks took 10 s.
  One player's 5,000 weeks took 6 s.

### For the owner to decide
The spec or a ticket allows each of these, but each could hurt someone. I saw them all, worst first.

1. **An answer sheet shows an omitted word, and the run gives no warning.** Omit RETINAS, with RETAINS
   still new. The quiz has a space for RETINAS, and the answer sheet prints it. SPEC.md wants complete
   answers, but the ticket wants the word "off the sheets", and the coach still has to strike it out
   by hand. Should the sheet hide it, or the run at least say which sheets have one?
2. **A child is marked down for an omitted word.** If the coach deletes RETINAS from that answer
   sheet, or the child gives just the words in the booklet, `mark` prints "12 of 13" and
   `week 1 missed RETINAS`. A later run without `--omit` reviews it as "a word that you missed", and
   never teaches it as new. The ticket says that `mark` doesn't change. Is this wanted?
3. **A booklet prints an omitted word whose letters are in alphabetical order.** Omit BEGINS, with
   BESTING new, and the title is "Stem BEGINS (BEINGS, BINGES)". A row's Letters column does the same
   when the omitted word has an anagram. Should such letters be put in another order?
4. **A slip in naming the omitted words doesn't stop the run.** With `--omit a.txt b.txt`, which
   `--omit omit/*.txt` would give, b.txt is taken for a player. The only sign is a line for "b" in
   the summary, and its words are taught to the others. A line `ELATION,TOENAIL`, a word copied with
   its star, and a word with a soft hyphen in it each get a warning, and are then taught. Should any
   of these be refused?
5. **With `--reviews`, a missed word can wait for ever.** With `--reviews 1`, and both ELATION and
   QUICKLY missed, a player who missed ELATION every week was never asked QUICKLY in eight weekly
   runs. The summary says "1 waiting", but not which. The ticket keeps the best ranked, and also says
   that a limit never drops a word. Should a long wait move a group up?
6. **`mark` can't tell that a question is lost or altered.** An answer sheet without its last two
   questions scores "11 of 11" for a quiz of 13 words, and those two words get no result. That's what
   happens if the coach deletes the last question's whole line because its word was missed. Likewise,
   `2. AEINRSX` for `2. AEINRST` gives no results for that question. Both exit with 0 and no warning.
   Should `mark` check the sheet's "out of 13", and refuse letters that spell nothing?
7. **Right answers are missed if they're punctuated.** `elation; toenail.` and `retains/nastier` are
   listed as not accepted, and their words as missed. The ticket counts only underscores, stars and
   commas as spaces. Should other punctuation count too?
8. **The next run removes a folder .partial-tree-of-NAME beside `--out`, whoever made it.** One that I
   made by hand went, with the file in it. NOTES.md says so of a killed run's, and the name is an
   unlikely one for the coach to use.

## 2027-01-08, at eb6497b (a second look, where the first didn't go)
**No bug found.**

### What I tried
- 120 whole seasons through the real files: `books`, a typed quiz or an edited answer sheet, `mark`,
  its lines added to the player's file, and `books` again, until nothing was left. That was 1,365
  runs and 2,639 marked sheets, with Yoruba, Hausa and Igbo letters in either case and either
  encoding of a dot. Every quiz's spaces, answer sheet's stars and mark agreed with a separate
  model. Every unknown word was taught just once, and every missed word finished its reviews.
- `rank` on about 1,200 random lists, with lengths from 1 to 21, `--top`, and tile counts from 0 to
  2^63 - 1. All 5,576 rows agreed with a separate count. A bag of fewer than seven tiles works too.
- The same words, tiles and players in another order, which gave the same sheets.
- Repeated, misspelled and extreme options, 27 odd names, files given in each other's place, and
  files cut short. Output that was closed or full, and a save that met a limit on a file's size,
  which gave a message and left nothing behind.
- With 280,000 words: 300 players took 7 s, a course of every word 1 s, and 280,000 warnings 1 s.
  Working off 34,000 missed words at 20 reviews a week, which is 3,852 weeks, took 19 s.

### For the owner to decide
These go on from the eight above, worst first. The spec, a ticket or NOTES.md allows each, and I saw
them all. They use the files in example/, and Ada's sheets from `--stems 1`.

9. **A player who answers as a numbered list loses the first word of every line.** Under the heading
   for week 2, Ada writes `1. trainee`, `2. granite tearing` and so on, with all 20 words right.
   `mark` takes each first word for the question's letters, and prints "6 of 20", with no warning
   and nothing listed as not accepted. A real question's letters are always in alphabetical order.
   Should `mark` refuse any that aren't, or count them as an answer?
10. **Marks added to the wrong player's file are believed.** With Ada's week 2 marks in Chidi.txt,
    Chidi starts at week 3, and has 80 words left to learn where he had 100. He's never taught the
    other 20. There's no warning, though the file now says "# Week 2 for Ada". Should there be one?
11. **Marking a sheet again doesn't correct it.** The coach marks the blank quiz by mistake ("0 of
    39"), and then the right sheet ("39 of 39"), and adds both to Ada.txt. A miss outweighs a right,
    so all 39 words come back as missed. He has to delete the first lines by hand, and README.md
    doesn't say so. Should `books` warn of a word that's both right and missed in one week?
12. **A second `--words` silently replaces the first.** With `--words words.txt --words add.txt`,
    where add.txt has one word, Chidi gets "1 new word (all that are left to learn)". The other way
    round, the added word is on no sheet. `--omit` does add its files together, so the coach may
    expect the same here. Should a second list be added, or refused?
13. **With `--weeks` under 4, running `books` again may never bring a review.** Efe knows every word,
    and has ELATION missed in week 1 and right in weeks 2 and 4. Every run with `--weeks 2` says
    "nothing to review until week 8", since there's no quiz to move her first week. `--first-week 8`
    gets the review, but moves everyone in the run. Should the summary say to use it?
14. **`mark` goes by today's word list, and not the quiz's.** Add RETINAE to the list after the books
    are written, and a full answer sheet scores "20 of 21", with `week 2 missed RETINAE`. The quiz
    had no space for it. Checking the sheet's "out of 20", as in 6, would catch this on an answer
    sheet.
15. **A shared `--out` folder stops being shared.** An empty folder with the group staff and mode 2770
    came back with the coach's own group and mode 750, which would shut an assistant out. NOTES.md
    says just that the folder is replaced. A private one, with mode 700, stayed private.
16. **Whatever follows a quiz counts as answers to its last question.** A blank quiz with its booklet
    after it scores "2 of 20". So does one marked a second time after `mark quiz.txt >> quiz.txt`,
    where the line `week 2 missed LATRINE` makes LATRINE right. Should a later heading or result
    end the sheet?
17. **A tile file that has lost its last line, `? 2`, is taken as a set with no blanks.** The top group
    changes from AEILNOT to AEEINRT, with no warning. A lost letter is refused if any word has it.
    Should the file have to say `? 0`?
