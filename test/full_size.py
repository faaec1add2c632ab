#!/usr/bin/env python3
"""Runs $PROGRAM on a list as long as a tournament's, and checks what it writes by other means."""
import os
import random
import re
import subprocess
from collections import Counter, defaultdict
from itertools import combinations
from math import comb, prod
from pathlib import Path

TILES = dict(zip("ABCDEFGHIJKLMNOPQRSTUVWXYZ",
                 [9, 2, 2, 4, 12, 2, 3, 2, 9, 1, 1, 4, 2, 6, 8, 2, 1, 6, 4, 6, 4, 2, 2, 1, 2, 1]))
BLANKS = 2


def run(*args):
    command = [os.environ["PROGRAM"], *args, "--words", "words", "--tiles", "tiles"]
    return subprocess.run(command, check=True, stdout=subprocess.PIPE, text=True).stdout


def alphagram(letters):
    return "".join(sorted(letters))


def draws(letters):
    """Adds up each different set of letter tiles, with blanks making up the rest."""
    return sum(
        comb(BLANKS, blanks) * prod(comb(TILES[tile], n) for tile, n in Counter(kept).items())
        for blanks in range(BLANKS + 1)
        for kept in set(combinations(letters, len(letters) - blanks)))


def rows(text, label):
    """Returns each row's letters and the cells after them, with its wrapped lines joined."""
    joined = re.sub(r"\n {10,}", " ", text)
    return [(letters, rest.split()) for letters, rest in re.findall(label + r" +(\w{7}) (.*)", joined)]


def check_ranking():
    printed = [line.split() for line in run("rank").splitlines()[1:]]
    expected = sorted(groups, key=lambda letters: (-counts[letters], letters))
    assert [(row[1], int(row[2].replace(",", ""))) for row in printed] == [
        (letters, counts[letters]) for letters in expected]


def check_week(prefix, familiar):
    """Checks one week's sheets, and adds its new words to `familiar`."""
    taught = set()
    for lesson in Path(f"{prefix}-booklet.txt").read_text().split("\nStem ")[1:]:
        shown = rows(lesson, r"\+\w")
        assert {letters for letters, _ in shown} == by_stem[lesson[:6]]
        new = {word for letters, _ in shown for word in groups[letters]} - familiar
        assert new and new == set(re.findall(r"(\w+)\*", lesson))
        familiar |= new
        taught |= new

    assert taught == set(Path(f"{prefix}-new-words.txt").read_text().splitlines()[1:])
    questions = rows(Path(f"{prefix}-quiz.txt").read_text(), r"\d\.")
    answers = rows(Path(f"{prefix}-answers.txt").read_text(), r"\d\.")
    assert [(q, len(spaces)) for q, spaces in questions] == [(q, len(a)) for q, a in answers]
    assert sorted(letters for letters, _ in answers) == sorted({alphagram(word) for word in taught})
    for letters, listed in answers:
        assert listed == [word + "*" * (word in taught) for word in groups[letters]]


rng = random.Random(1)
words = set()
while len(words) < 300_000:
    length = rng.choice([7, rng.randint(2, 15), rng.randint(2, 15), rng.randint(2, 15)])
    words.add("".join(rng.choices(list(TILES), list(TILES.values()), k=length)))
words = sorted(words)
team = {f"player{n}": rng.sample(words, n * 10_000) for n in range(10)}

Path("tiles").write_text("".join(f"{tile} {n}\n" for tile, n in {**TILES, "?": BLANKS}.items()))
Path("words").write_text("\n".join(words))
for name, known in team.items():
    Path(f"{name}.txt").write_text("\n".join(known))

groups, by_stem = defaultdict(list), defaultdict(set)
for word in words:
    if len(word) == 7:
        groups[alphagram(word)].append(word)
counts = {letters: draws(letters) for letters in groups}
for letters in groups:
    if counts[letters] > 0:
        for stem in combinations(letters, 6):
            by_stem["".join(stem)].add(letters)

check_ranking()

run("books", "--out", "year", "--weeks", "52", *[f"{name}.txt" for name in team])
for name, known in team.items():
    familiar = set(known)
    for week in range(1, 53):
        check_week(f"year/{name}/week-{week:02}", familiar)

# A course that's long enough teaches every word that can be drawn.
run("books", "--out", "all", "--weeks", "1", "--stems", "1000000", "player1.txt")
familiar = set(team["player1"])
check_week("all/player1/week-01", familiar)
assert all(word in familiar for letters in groups if counts[letters] for word in groups[letters])
