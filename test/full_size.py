#!/usr/bin/env python3
"""Runs $PROGRAM on a list as long as a tournament's, and checks what it writes by other means."""
import gc
import os
import random
import re
import subprocess
from collections import Counter, defaultdict
from fractions import Fraction
from functools import cache
from heapq import heapify, heappop, heappush
from itertools import combinations
from math import comb, floor, prod
from pathlib import Path

TILES = dict(zip("ABCDEFGHIJKLMNOPQRSTUVWXYZ",
                 [9, 2, 2, 4, 12, 2, 3, 2, 9, 1, 1, 4, 2, 6, 8, 2, 1, 6, 4, 6, 4, 2, 2, 1, 2, 1]))
BLANKS = 2


def attempt(*args):
    command = [os.environ["PROGRAM"], *args, "--words", "words", "--tiles", "tiles"]
    return subprocess.run(command, capture_output=True, text=True)


def run(*args):
    done = attempt(*args)
    assert (done.returncode, done.stderr) == (0, ""), done.stderr
    return done.stdout


def run_omitting(omitted, folder, name, *args):
    """Writes one player's books, checks the warnings against them, and returns the summary."""
    Path("omit").write_text("\n".join(sorted(omitted)))
    done = attempt("books", "--out", folder, "--omit", "omit", *args, f"{name}.txt")
    assert done.returncode == 0, done.stderr
    assert done.stderr.splitlines() == [
        f"tileword: {name}/{path.name} shows omitted {' '.join(sorted(found))}"
        for path in sorted(Path(folder, name).glob("*-answers.txt"))
        if (found := omitted.intersection(re.findall("[A-Z]{7}", path.read_text())))] != []
    return done.stdout


def alphagram(letters):
    return "".join(sorted(letters))


def draws(letters):
    """Adds up each different set of letter tiles, with blanks making up the rest."""
    return sum(
        comb(BLANKS, blanks) * prod(comb(TILES[tile], n) for tile, n in Counter(kept).items())
        for blanks in range(BLANKS + 1)
        for kept in set(combinations(letters, len(letters) - blanks)))


@cache
def chance(letters):
    if counts[letters] == 0:
        return ["never"]
    ratio = Fraction(comb(sum(TILES.values()) + BLANKS, 7), counts[letters])
    return ["1", "in", f"{floor(ratio + Fraction(1, 2)):,}"]


def rows(text, label):
    """Returns the cells of each row that has such a label, with its wrapped lines joined."""
    joined = re.sub(r"\n {10,}", " ", text)
    return [row.split() for row in re.findall(rf"^ *{label} .*", joined, re.MULTILINE)]


def check_ranking():
    assert [line.split() for line in run("rank").splitlines()[1:]] == [
        [str(rank), letters, f"{counts[letters]:,}", *chance(letters), *groups[letters]]
        for letters, rank in ranks.items()]


class Learner:
    """Keeps every stem's score for one player exact, as each word is learned. The lowest wins."""

    def __init__(self, known):
        self.familiar = set()
        self.scores = dict(beginner_scores)
        self.learn(word for word in known if len(word) == 7)
        self.heap = list(self.scores.values())
        heapify(self.heap)

    def learn(self, new):
        """Returns the stems whose scores have changed."""
        changed = set()
        for word in new:
            self.familiar.add(word)
            letters = alphagram(word)
            for stem in stems_of[letters]:
                minus_worth, minus_words, _ = self.scores[stem]
                self.scores[stem] = minus_worth + counts[letters], minus_words + 1, stem
                changed.add(stem)
        return changed

    def learn_best_stem(self):
        score = heappop(self.heap)
        while score != self.scores[score[-1]]:
            score = heappop(self.heap)
        stem = score[-1]
        new = {word for letters in by_stem[stem] for word in groups[letters]} - self.familiar
        for other in self.learn(new):
            heappush(self.heap, self.scores[other])
        return stem, new


def starred(letters, new):
    return [word + "*" * (word in new) for word in groups[letters]]


def added_tile(stem, letters):
    return next(tile for tile in letters if letters.count(tile) > stem.count(tile))


def count_of(n, noun):
    return f"{n:,} {noun}" + "s" * (n != 1)


def shown(listed, omitted):
    return [word for word in listed if word not in omitted]


def check_lesson(lesson, stem, new, omitted):
    spelled = shown(anagrams.get(stem, []), omitted)
    reminder = f" ({', '.join(spelled)})" if spelled else ""
    assert new and lesson.startswith(f"{stem}{reminder}: {count_of(len(new), 'new word')}\n")
    assert rows(lesson, r"\+\w") == [
        [f"+{added_tile(stem, letters)}", letters, str(ranks[letters]), *chance(letters),
         *shown(starred(letters, new), omitted)]
        for letters in sorted(by_stem[stem], key=ranks.get) if shown(groups[letters], omitted)]


class Reviser:
    """Keeps the week in which each missed word is next due, as the weeks go by."""

    def __init__(self, missed, week, limit):
        self.due = {word: week + 1 for word in missed}
        self.times_right = Counter()
        self.by_rank = sorted({alphagram(word) for word in missed}, key=ranks.get)
        self.limit = limit
        self.reviews = self.waiting = 0

    def review(self, week, taught_groups, omitted):
        """Returns the rows of the week's Review table, and counts its quiz as right."""
        due = {word for word, due_week in self.due.items() if due_week <= week}
        wanted = [letters for letters in self.by_rank
                  if letters not in taught_groups and not due.isdisjoint(groups[letters])]
        chosen = wanted[:self.limit]
        self.reviews += len(chosen)
        self.waiting = len(wanted) - len(chosen)
        for letters in [*taught_groups, *chosen]:
            for word in self.due.keys() & groups[letters]:
                self.times_right[word] += 1
                self.due[word] = week + 2 * self.times_right[word]
                if self.times_right[word] == 3:
                    del self.due[word]
        return [[letters, str(ranks[letters]), *chance(letters),
                 *[word + "!" * (word in due) for word in shown(groups[letters], omitted)]]
                for letters in chosen]


def check_week(folder, name, week, learner, reviser=None, omitted=frozenset()):
    """Checks one week's sheets, and returns its numbers of stems and of new words."""
    booklet, quiz, answers, new_words = [
        Path(f"{folder}/{name}/week-{week:02}-{kind}.txt").read_text()
        for kind in ["booklet", "quiz", "answers", "new-words"]]
    for kind, sheet in [("booklet", booklet), ("quiz", quiz), ("answers", answers)]:
        assert sheet.startswith(f"Week {week} {kind} for {name}\n")

    taught = set()
    booklet, _, review_table = booklet.partition("\nReview\n")
    introduction, *lessons = booklet.split("\nStem ")
    for lesson in lessons:
        stem, new = learner.learn_best_stem()
        check_lesson(lesson, stem, new, omitted)
        taught |= new

    assert f"has {len(lessons):,} stems and {len(taught):,} new words." in introduction
    assert new_words.splitlines() == [f"# Week {week}", *sorted(taught)]

    taught_groups = {alphagram(word) for word in taught}
    reviews = reviser.review(week, taught_groups, omitted) if reviser else []
    assert rows(review_table, "[A-Z]{7}") == reviews

    asked = [row[1] for row in rows(quiz, r"\d+\.")]
    assert sorted(asked) == sorted([*taught_groups, *[row[0] for row in reviews]])
    assert rows(quiz, r"\d+\.") == [
        [f"{n}.", letters, *["_" * 12] * len(groups[letters])]
        for n, letters in enumerate(asked, 1)]
    assert rows(answers, r"\d+\.") == [
        [f"{n}.", letters, *starred(letters, taught)] for n, letters in enumerate(asked, 1)]
    assert f"out of {sum(len(groups[letters]) for letters in asked)}." in answers
    return len(lessons), len(taught)


gc.disable()  # Nothing here makes a cycle, and looking for them is slow.
rng = random.Random(1)
words = set()
while len(words) < 300_000:
    length = rng.choice([7, rng.randint(2, 15), rng.randint(2, 15), rng.randint(2, 15)])
    words.add("".join(rng.choices(list(TILES), list(TILES.values()), k=length)))
words = sorted(words)
team = {f"player{n}": rng.sample(words, n * 10_000) for n in range(10)}

Path("tiles").write_text("".join(f"{tile} {n}\n" for tile, n in {**TILES, "?": BLANKS}.items()))
Path("words").write_text("\n".join(words))
for name, known in team.items():
    Path(f"{name}.txt").write_text("\n".join(known))

anagrams, by_stem, stems_of = defaultdict(list), defaultdict(set), defaultdict(set)
for word in words:
    anagrams[alphagram(word)].append(word)
groups = {letters: listed for letters, listed in anagrams.items() if len(letters) == 7}
counts = {letters: draws(letters) for letters in groups}
likeliest_first = sorted(groups, key=lambda letters: (-counts[letters], letters))
ranks = {letters: rank for rank, letters in enumerate(likeliest_first, 1)}
for letters in groups:
    if counts[letters] > 0:
        stems_of[letters] = {"".join(stem) for stem in combinations(letters, 6)}
        for stem in stems_of[letters]:
            by_stem[stem].add(letters)
beginner_scores = {
    stem: (-sum(counts[letters] * len(groups[letters]) for letters in unlocked),
           -sum(len(groups[letters]) for letters in unlocked), stem)
    for stem, unlocked in by_stem.items()}

check_ranking()

summaries = run("books", "--out", "year", "--weeks", "52", *[f"{name}.txt" for name in team])
for (name, known), summary in zip(team.items(), summaries.splitlines(), strict=True):
    learner = Learner(known)
    stem_counts, word_counts = zip(*[check_week("year", name, n, learner) for n in range(1, 53)])
    assert set(stem_counts) == {3} and len(os.listdir(f"year/{name}")) == 52 * 4
    assert summary == f"{name}: 52 weeks, 156 stems, {sum(word_counts):,} new words"

# A course that's long enough teaches every word that can be drawn.
run("books", "--out", "all", "--weeks", "1", "--stems", "1000000", "player1.txt")
learner = Learner(team["player1"])
check_week("all", "player1", 1, learner)
assert all(
    word in learner.familiar for letters in groups if counts[letters] for word in groups[letters])

# That course's answer sheet is marked, with half of its words deleted.
sheet = Path("all/player1/week-01-answers.txt").read_text()
asked = sorted(word for row in rows(sheet, r"\d+\.") for word in groups[row[1]])
missed = set(rng.sample(asked, len(asked) // 2))
Path("sheet").write_text(
    re.sub(r"(?<!\.  )[A-Z]{7}", lambda word: "" if word[0] in missed else word[0], sheet))
results = {word: f"week 1 {'missed' if word in missed else 'right'} {word}" for word in asked}
assert run("mark", "sheet").splitlines() == [
    f"# Week 1 for player1: {len(asked) - len(missed)} of {len(asked)}", *results.values()]

# It's refused without its last question.
Path("sheet").write_text(re.sub(r"\n\d+\.\D*\Z", "\n", sheet))
done = attempt("mark", "sheet")
assert (done.returncode, done.stdout) == (1, "") and f"out of {len(asked)}," in done.stderr

# A player with a third of those results has a year of new words and reviews.
marked = asked[::3]
Path("Ada.txt").write_text("\n".join(results[word] for word in marked))
summary = run("books", "--out", "reviews", "--weeks", "52", "--reviews", "500", "Ada.txt")
learner, reviser = Learner(marked), Reviser(missed.intersection(marked), 1, 500)
new_count = sum(check_week("reviews", "Ada", n, learner, reviser)[1] for n in range(2, 54))
assert summary == (f"Ada: 52 weeks, 156 stems, {new_count:,} new words, "
                   f"{reviser.reviews:,} reviews, {reviser.waiting:,} waiting\n")

# The same player has a year with a third of the whole list omitted.
omitted = set(rng.sample(words, len(words) // 3))
summary = run_omitting(omitted, "school", "Ada", "--weeks", "52", "--reviews", "500")
learner = Learner(omitted.union(marked))
reviser = Reviser(missed.intersection(marked) - omitted, 1, 500)
new_count = sum(check_week("school", "Ada", n, learner, reviser, omitted)[1] for n in range(2, 54))
assert summary == (f"Ada: 52 weeks, 156 stems, {new_count:,} new words, "
                   f"{reviser.reviews:,} reviews, {reviser.waiting:,} waiting\n")

# A warning isn't cut short, though one answer sheet has thousands of omitted words.
run_omitting(omitted, "long", "player0", "--weeks", "1", "--stems", "1000000")
