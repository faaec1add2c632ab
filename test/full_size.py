#!/usr/bin/env python3
"""Runs $PROGRAM on a list as long as a tournament's, and checks what it writes by other means."""
import gc
import os
import random
import re
import subprocess
from pathlib import Path

from model import BLANKS, TILES, Learner, Lexicon, Reviser, alphagram


def attempt(*args):
    command = [os.environ["PROGRAM"], *args, "--words", "words", "--tiles", "tiles"]
    return subprocess.run(command, capture_output=True, text=True)


def run(*args):
    done = attempt(*args)
    assert (done.returncode, done.stderr) == (0, ""), done.stderr
    return done.stdout


def run_omitting(omitted, folder, name, *args):
    """Writes one player's books, checks the warnings against them, and returns the summary."""
    Path("omit").write_text("\n".join(sorted(omitted)))
    done = attempt("books", "--out", folder, "--omit", "omit", *args, f"{name}.txt")
    assert done.returncode == 0, done.stderr
    warnings = [
        f"tileword: {name}/{path.name} shows omitted {' '.join(sorted(found))}"
        for path in sorted(Path(folder, name).glob("*-answers.txt"))
        if (found := omitted.intersection(re.findall("[A-Z]{7}", path.read_text())))]
    assert warnings, "no answer sheet has an omitted word, so the warnings weren't tried"
    assert done.stderr.splitlines() == warnings
    return done.stdout


def rows(text, label):
    """Returns the cells of each row that has such a label, with its wrapped lines joined."""
    joined = re.sub(r"\n {10,}", " ", text)
    return [row.split() for row in re.findall(rf"^ *{label} .*", joined, re.MULTILINE)]


def flagged(words, chosen, sign):
    return [word + sign * (word in chosen) for word in words]


def shown(listed, omitted):
    return [word for word in listed if word not in omitted]


def added_tile(stem, letters):
    return next(tile for tile in letters if letters.count(tile) > stem.count(tile))


def count_of(n, noun):
    return f"{n:,} {noun}" + "s" * (n != 1)


def group_row(lexicon, letters, omitted, chosen, sign):
    words = flagged(shown(lexicon.groups[letters], omitted), chosen, sign)
    return [letters, str(lexicon.ranks[letters]), *lexicon.chances[letters], *words]


def check_lesson(lexicon, lesson, stem, new, omitted):
    spelled = shown(lexicon.anagrams.get(stem, []), omitted)
    reminder = f" ({', '.join(spelled)})" if spelled else ""
    assert new and lesson.startswith(f"{stem}{reminder}: {count_of(len(new), 'new word')}\n")
    assert rows(lesson, r"\+\w") == [
        [f"+{added_tile(stem, letters)}", *group_row(lexicon, letters, omitted, new, "*")]
        for letters in sorted(lexicon.by_stem[stem], key=lexicon.ranks.get)
        if shown(lexicon.groups[letters], omitted)]


def check_week(lexicon, folder, name, week, learner, reviser=None, omitted=frozenset()):
    """Checks one week's sheets, and returns its numbers of stems and of new words."""
    booklet, quiz, answers, new_words = [
        Path(f"{folder}/{name}/week-{week:02}-{kind}.txt").read_text()
        for kind in ["booklet", "quiz", "answers", "new-words"]]
    for kind, sheet in [("booklet", booklet), ("quiz", quiz), ("answers", answers)]:
        assert sheet.startswith(f"Week {week} {kind} for {name}\n")

    taught = set()
    booklet, _, review_table = booklet.partition("\nReview\n")
    introduction, *lessons = booklet.split("\nStem ")
    for lesson in lessons:
        stem, new = learner.learn_best_stem()
        check_lesson(lexicon, lesson, stem, new, omitted)
        taught |= new

    assert f"has {len(lessons):,} stems and {len(taught):,} new words." in introduction
    assert new_words.splitlines() == [f"# Week {week}", *sorted(taught)]

    taught_groups = {alphagram(word) for word in taught}
    reviewed, due = reviser.review(week, taught_groups) if reviser else ([], set())
    assert rows(review_table, "[A-Z]{7}") == [
        group_row(lexicon, letters, omitted, due, "!") for letters in reviewed]

    asked = [row[1] for row in rows(quiz, r"\d+\.")]
    assert sorted(asked) == sorted([*taught_groups, *reviewed])
    assert rows(quiz, r"\d+\.") == [
        [f"{n}.", letters, *["_" * 12] * len(lexicon.groups[letters])]
        for n, letters in enumerate(asked, 1)]
    assert rows(answers, r"\d+\.") == [
        [f"{n}.", letters, *flagged(lexicon.groups[letters], taught, "*")]
        for n, letters in enumerate(asked, 1)]
    assert f"out of {sum(len(lexicon.groups[letters]) for letters in asked)}." in answers
    return len(lessons), len(taught)


def check_ranking(lexicon):
    """Every seven-letter group has its row."""
    assert [line.split() for line in run("rank").splitlines()[1:]] == [
        [str(rank), letters, f"{lexicon.counts[letters]:,}", *lexicon.chances[letters],
         *lexicon.groups[letters]]
        for letters, rank in lexicon.ranks.items()]


def check_team_year(lexicon, team):
    """Each player has a year of their own best stems."""
    summaries = run("books", "--out", "year", "--weeks", "52", *[f"{name}.txt" for name in team])
    for (name, known), summary in zip(team.items(), summaries.splitlines(), strict=True):
        learner = Learner(lexicon, known)
        stem_counts, word_counts = zip(
            *[check_week(lexicon, "year", name, week, learner) for week in range(1, 53)])
        assert set(stem_counts) == {3} and len(os.listdir(f"year/{name}")) == 52 * 4
        assert summary == f"{name}: 52 weeks, 156 stems, {sum(word_counts):,} new words"


def check_whole_course(lexicon, name, known):
    """A week that's long enough teaches every word that can be drawn. Returns its answer sheet."""
    run("books", "--out", "all", "--weeks", "1", "--stems", "1000000", f"{name}.txt")
    learner = Learner(lexicon, known)
    check_week(lexicon, "all", name, 1, learner)
    assert all(learner.familiar.issuperset(words)
               for letters, words in lexicon.groups.items() if lexicon.counts[letters] > 0)
    return Path(f"all/{name}/week-01-answers.txt").read_text()


def words_asked(lexicon, sheet):
    return sorted(word for row in rows(sheet, r"\d+\.") for word in lexicon.groups[row[1]])


def first_week_results(words, missed):
    return [f"week 1 {'missed' if word in missed else 'right'} {word}" for word in words]


def check_marking(name, sheet, asked, missed):
    """An answer sheet is marked, with the missed words deleted."""
    Path("sheet").write_text(
        re.sub(r"(?<!\.  )[A-Z]{7}", lambda word: "" if word[0] in missed else word[0], sheet))
    assert run("mark", "sheet").splitlines() == [
        f"# Week 1 for {name}: {len(asked) - len(missed)} of {len(asked)}",
        *first_week_results(asked, missed)]


def check_lost_question(sheet, total):
    """An answer sheet is refused without its last question."""
    Path("sheet").write_text(re.sub(r"\n\d+\.\D*\Z", "\n", sheet))
    done = attempt("mark", "sheet")
    assert (done.returncode, done.stdout) == (1, "") and f"out of {total}," in done.stderr


def check_year_of_reviews(lexicon, folder, quizzed, missed, omitted=frozenset()):
    """Ada has a result for each quizzed word, and then a year of new words and reviews."""
    Path("Ada.txt").write_text("\n".join(first_week_results(quizzed, missed)))
    options = ["--weeks", "52", "--reviews", "500"]
    if omitted:
        summary = run_omitting(omitted, folder, "Ada", *options)
    else:
        summary = run("books", "--out", folder, *options, "Ada.txt")

    learner = Learner(lexicon, omitted.union(quizzed))
    reviser = Reviser(lexicon, missed.intersection(quizzed) - omitted, week=1, limit=500)
    new_count = sum(check_week(lexicon, folder, "Ada", week, learner, reviser, omitted)[1]
                    for week in range(2, 54))
    assert summary == (f"Ada: 52 weeks, 156 stems, {new_count:,} new words, "
                       f"{reviser.reviews:,} reviews, {reviser.waiting:,} waiting\n")


def check_long_warning(name, omitted):
    """A warning isn't cut short, though one answer sheet has thousands of omitted words."""
    run_omitting(omitted, "long", name, "--weeks", "1", "--stems", "1000000")


def made_up_words(rng, count):
    words = set()
    while len(words) < count:
        length = rng.choice([7, rng.randint(2, 15), rng.randint(2, 15), rng.randint(2, 15)])
        words.add("".join(rng.choices(list(TILES), list(TILES.values()), k=length)))
    return sorted(words)


def write_inputs(words, team):
    tiles = {**TILES, "?": BLANKS}
    Path("tiles").write_text("".join(f"{tile} {count}\n" for tile, count in tiles.items()))
    Path("words").write_text("\n".join(words))
    for name, known in team.items():
        Path(f"{name}.txt").write_text("\n".join(known))


def main():
    gc.disable()  # Nothing here makes a cycle, and looking for them is slow.
    rng = random.Random(1)
    words = made_up_words(rng, 300_000)
    team = {f"player{n}": rng.sample(words, n * 10_000) for n in range(10)}
    write_inputs(words, team)
    lexicon = Lexicon(words)

    check_ranking(lexicon)
    check_team_year(lexicon, team)

    sheet = check_whole_course(lexicon, "player1", team["player1"])
    asked = words_asked(lexicon, sheet)
    missed = set(rng.sample(asked, len(asked) // 2))
    check_marking("player1", sheet, asked, missed)
    check_lost_question(sheet, len(asked))

    omitted = set(rng.sample(words, len(words) // 3))
    check_year_of_reviews(lexicon, "reviews", asked[::3], missed)
    check_year_of_reviews(lexicon, "school", asked[::3], missed, omitted)
    check_long_warning("player0", omitted)


if __name__ == "__main__":
    main()
