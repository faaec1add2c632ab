#!/usr/bin/env python3
"""Runs $PROGRAM on a list as long as a tournament's, and checks what it writes by other means."""
import gc
import os
import random
import re
import subprocess
from pathlib import Path

from model import BLANKS, TILES, Learner, Lexicon, Reviser, alphagram


def attempt(*args):
    command = [os.environ["PROGRAM"], *args, "--words", "words", "--tiles", "tiles"]
    return subprocess.run(command, capture_output=True, text=True)


def run(*args):
    done = attempt(*args)
    assert (done.returncode, done.stderr) == (0, ""), done.stderr
    return done.stdout


def run_omitting(omitted, folder, name, *args):
    """Writes one player's books, checks the warnings against them, and returns the summary."""
    Path("omit").write_text("\n".join(sorted(omitted)))
    done = attempt("books", "--out", folder, "--omit", "omit", *args, f"{name}.txt")
    assert done.returncode == 0, done.stderr
    assert done.stderr.splitlines() == [
        f"tileword: {name}/{path.name} shows omitted {' '.join(sorted(found))}"
        for path in sorted(Path(folder, name).glob("*-answers.txt"))
        if (found := omitted.intersection(re.findall("[A-Z]{7}", path.read_text())))] != []
    return done.stdout


def rows(text, label):
    """Returns the cells of each row that has such a label, with its wrapped lines joined."""
    joined = re.sub(r"\n {10,}", " ", text)
    return [row.split() for row in re.findall(rf"^ *{label} .*", joined, re.MULTILINE)]


def flagged(words, chosen, sign):
    return [word + sign * (word in chosen) for word in words]


def shown(listed, omitted):
    return [word for word in listed if word not in omitted]


def added_tile(stem, letters):
    return next(tile for tile in letters if letters.count(tile) > stem.count(tile))


def count_of(n, noun):
    return f"{n:,} {noun}" + "s" * (n != 1)


def group_row(lexicon, letters, omitted, chosen, sign):
    words = flagged(shown(lexicon.groups[letters], omitted), chosen, sign)
    return [letters, str(lexicon.ranks[letters]), *lexicon.chances[letters], *words]


def check_lesson(lexicon, lesson, stem, new, omitted):
    spelled = shown(lexicon.anagrams.get(stem, []), omitted)
    reminder = f" ({', '.join(spelled)})" if spelled else ""
    assert new and lesson.startswith(f"{stem}{reminder}: {count_of(len(new), 'new word')}\n")
    assert rows(lesson, r"\+\w") == [
        [f"+{added_tile(stem, letters)}", *group_row(lexicon, letters, omitted, new, "*")]
        for letters in sorted(lexicon.by_stem[stem], key=lexicon.ranks.get)
        if shown(lexicon.groups[letters], omitted)]


def check_week(lexicon, folder, name, week, learner, reviser=None, omitted=frozenset()):
    """Checks one week's sheets, and returns its numbers of stems and of new words."""
    booklet, quiz, answers, new_words = [
        Path(f"{folder}/{name}/week-{week:02}-{kind}.txt").read_text()
        for kind in ["booklet", "quiz", "answers", "new-words"]]
    for kind, sheet in [("booklet", booklet), ("quiz", quiz), ("answers", answers)]:
        assert sheet.startswith(f"Week {week} {kind} for {name}\n")

    taught = set()
    booklet, _, review_table = booklet.partition("\nReview\n")
    introduction, *lessons = booklet.split("\nStem ")
    for lesson in lessons:
        stem, new = learner.learn_best_stem()
        check_lesson(lexicon, lesson, stem, new, omitted)
        taught |= new

    assert f"has {len(lessons):,} stems and {len(taught):,} new words." in introduction
    assert new_words.splitlines() == [f"# Week {week}", *sorted(taught)]

    taught_groups = {alphagram(word) for word in taught}
    reviewed, due = reviser.review(week, taught_groups) if reviser else ([], set())
    assert rows(review_table, "[A-Z]{7}") == [
        group_row(lexicon, letters, omitted, due, "!") for letters in reviewed]

    asked = [row[1] for row in rows(quiz, r"\d+\.")]
    assert sorted(asked) == sorted([*taught_groups, *reviewed])
    assert rows(quiz, r"\d+\.") == [
        [f"{n}.", letters, *["_" * 12] * len(lexicon.groups[letters])]
        for n, letters in enumerate(asked, 1)]
    assert rows(answers, r"\d+\.") == [
        [f"{n}.", letters, *flagged(lexicon.groups[letters], taught, "*")]
        for n, letters in enumerate(asked, 1)]
    assert f"out of {sum(len(lexicon.groups[letters]) for letters in asked)}." in answers
    return len(lessons), len(taught)


def check_ranking(lexicon):
    """Every seven-letter group has its row."""
    assert [line.split() for line in run("rank").splitlines()[1:]] == [
        [str(rank), letters, f"{lexicon.counts[letters]:,}", *lexicon.chances[letters],
         *lexicon.groups[letters]]
        for letters, rank in lexicon.ranks.items()]


gc.disable()  # Nothing here makes a cycle, and looking for them is slow.
rng = random.Random(1)
words = set()
while len(words) < 300_000:
    length = rng.choice([7, rng.randint(2, 15), rng.randint(2, 15), rng.randint(2, 15)])
    words.add("".join(rng.choices(list(TILES), list(TILES.values()), k=length)))
words = sorted(words)
team = {f"player{n}": rng.sample(words, n * 10_000) for n in range(10)}

Path("tiles").write_text("".join(f"{tile} {n}\n" for tile, n in {**TILES, "?": BLANKS}.items()))
Path("words").write_text("\n".join(words))
for name, known in team.items():
    Path(f"{name}.txt").write_text("\n".join(known))

lexicon = Lexicon(words)

check_ranking(lexicon)

summaries = run("books", "--out", "year", "--weeks", "52", *[f"{name}.txt" for name in team])
for (name, known), summary in zip(team.items(), summaries.splitlines(), strict=True):
    learner = Learner(lexicon, known)
    stem_counts, word_counts = zip(*[check_week(lexicon, "year", name, n, learner) for n in range(1, 53)])
    assert set(stem_counts) == {3} and len(os.listdir(f"year/{name}")) == 52 * 4
    assert summary == f"{name}: 52 weeks, 156 stems, {sum(word_counts):,} new words"

# A course that's long enough teaches every word that can be drawn.
run("books", "--out", "all", "--weeks", "1", "--stems", "1000000", "player1.txt")
learner = Learner(lexicon, team["player1"])
check_week(lexicon, "all", "player1", 1, learner)
assert all(
    word in learner.familiar for letters in lexicon.groups if lexicon.counts[letters] for word in lexicon.groups[letters])

# That course's answer sheet is marked, with half of its words deleted.
sheet = Path("all/player1/week-01-answers.txt").read_text()
asked = sorted(word for row in rows(sheet, r"\d+\.") for word in lexicon.groups[row[1]])
missed = set(rng.sample(asked, len(asked) // 2))
Path("sheet").write_text(
    re.sub(r"(?<!\.  )[A-Z]{7}", lambda word: "" if word[0] in missed else word[0], sheet))
results = {word: f"week 1 {'missed' if word in missed else 'right'} {word}" for word in asked}
assert run("mark", "sheet").splitlines() == [
    f"# Week 1 for player1: {len(asked) - len(missed)} of {len(asked)}", *results.values()]

# It's refused without its last question.
Path("sheet").write_text(re.sub(r"\n\d+\.\D*\Z", "\n", sheet))
done = attempt("mark", "sheet")
assert (done.returncode, done.stdout) == (1, "") and f"out of {len(asked)}," in done.stderr

# A player with a third of those results has a year of new words and reviews.
marked = asked[::3]
Path("Ada.txt").write_text("\n".join(results[word] for word in marked))
summary = run("books", "--out", "reviews", "--weeks", "52", "--reviews", "500", "Ada.txt")
learner, reviser = Learner(lexicon, marked), Reviser(lexicon, missed.intersection(marked), 1, 500)
new_count = sum(check_week(lexicon, "reviews", "Ada", n, learner, reviser)[1] for n in range(2, 54))
assert summary == (f"Ada: 52 weeks, 156 stems, {new_count:,} new words, "
                   f"{reviser.reviews:,} reviews, {reviser.waiting:,} waiting\n")

# The same player has a year with a third of the whole list omitted.
omitted = set(rng.sample(words, len(words) // 3))
summary = run_omitting(omitted, "school", "Ada", "--weeks", "52", "--reviews", "500")
learner = Learner(lexicon, omitted.union(marked))
reviser = Reviser(lexicon, missed.intersection(marked) - omitted, 1, 500)
new_count = sum(check_week(lexicon, "school", "Ada", n, learner, reviser, omitted)[1] for n in range(2, 54))
assert summary == (f"Ada: 52 weeks, 156 stems, {new_count:,} new words, "
                   f"{reviser.reviews:,} reviews, {reviser.waiting:,} waiting\n")

# A warning isn't cut short, though one answer sheet has thousands of omitted words.
run_omitting(omitted, "long", "player0", "--weeks", "1", "--stems", "1000000")
