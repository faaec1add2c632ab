"""Works out ranks, stems and reviews by other means than the program's, for full_size.py."""
from collections import Counter, defaultdict
from fractions import Fraction
from heapq import heapify, heappop, heappush
from itertools import combinations
from math import comb, floor, prod

TILES = dict(zip("ABCDEFGHIJKLMNOPQRSTUVWXYZ",
                 [9, 2, 2, 4, 12, 2, 3, 2, 9, 1, 1, 4, 2, 6, 8, 2, 1, 6, 4, 6, 4, 2, 2, 1, 2, 1]))
BLANKS = 2


def alphagram(letters):
    return "".join(sorted(letters))


def draws(letters):
    """Adds up each different set of letter tiles, with blanks making up the rest."""
    return sum(
        comb(BLANKS, blanks) * prod(comb(TILES[tile], n) for tile, n in Counter(kept).items())
        for blanks in range(BLANKS + 1)
        for kept in set(combinations(letters, len(letters) - blanks)))


def chance(count):
    """Returns the cells of a table that give this draw count's chance."""
    if count == 0:
        return ["never"]
    ratio = Fraction(comb(sum(TILES.values()) + BLANKS, 7), count)
    return ["1", "in", f"{floor(ratio + Fraction(1, 2)):,}"]


class Lexicon:
    """A word list, with the draw counts, ranks and stems of its seven-letter groups."""

    def __init__(self, words):
        self.anagrams = defaultdict(list)
        for word in words:
            self.anagrams[alphagram(word)].append(word)
        self.groups = {
            letters: listed for letters, listed in self.anagrams.items() if len(letters) == 7}

        self.counts = {letters: draws(letters) for letters in self.groups}
        self.chances = {letters: chance(count) for letters, count in self.counts.items()}
        likeliest_first = sorted(self.groups, key=lambda letters: (-self.counts[letters], letters))
        self.ranks = {letters: rank for rank, letters in enumerate(likeliest_first, 1)}

        self.by_stem, self.stems_of = defaultdict(set), defaultdict(set)
        for letters, count in self.counts.items():
            if count > 0:
                self.stems_of[letters] = {"".join(stem) for stem in combinations(letters, 6)}
                for stem in self.stems_of[letters]:
                    self.by_stem[stem].add(letters)
        self.beginner_scores = {
            stem: (-sum(self.counts[letters] * len(self.groups[letters]) for letters in unlocked),
                   -sum(len(self.groups[letters]) for letters in unlocked), stem)
            for stem, unlocked in self.by_stem.items()}

    def words_under(self, stem):
        return {word for letters in self.by_stem[stem] for word in self.groups[letters]}


class Learner:
    """Keeps every stem's score for one player exact, as each word is learned. The lowest wins."""

    def __init__(self, lexicon, known):
        self.lexicon = lexicon
        self.familiar = set()
        self.scores = dict(self.lexicon.beginner_scores)
        self.learn(word for word in known if len(word) == 7)
        self.heap = list(self.scores.values())
        heapify(self.heap)

    def learn(self, new):
        """Returns the stems whose scores have changed."""
        changed = set()
        for word in new:
            self.familiar.add(word)
            letters = alphagram(word)
            for stem in self.lexicon.stems_of[letters]:
                minus_worth, minus_words, _ = self.scores[stem]
                self.scores[stem] = minus_worth + self.lexicon.counts[letters], minus_words + 1, stem
                changed.add(stem)
        return changed

    def learn_best_stem(self):
        score = heappop(self.heap)
        while score != self.scores[score[-1]]:
            score = heappop(self.heap)
        stem = score[-1]
        new = self.lexicon.words_under(stem) - self.familiar
        for other in self.learn(new):
            heappush(self.heap, self.scores[other])
        return stem, new


class Reviser:
    """Keeps the week in which each missed word is next due, as the weeks go by."""

    def __init__(self, lexicon, missed, week, limit):
        self.groups = lexicon.groups
        self.due = {word: week + 1 for word in missed}
        self.times_right = Counter()
        self.by_rank = sorted({alphagram(word) for word in missed}, key=lexicon.ranks.get)
        self.limit = limit
        self.reviews = self.waiting = 0

    def review(self, week, taught_groups):
        """Returns the groups to review and the due words, and counts the week's quiz as right."""
        due = {word for word, due_week in self.due.items() if due_week <= week}
        wanted = [letters for letters in self.by_rank
                  if letters not in taught_groups and not due.isdisjoint(self.groups[letters])]
        chosen = wanted[:self.limit]
        self.reviews += len(chosen)
        self.waiting = len(wanted) - len(chosen)
        for letters in [*taught_groups, *chosen]:
            for word in self.due.keys() & self.groups[letters]:
                self.times_right[word] += 1
                self.due[word] = week + 2 * self.times_right[word]
                if self.times_right[word] == 3:
                    del self.due[word]
        return chosen, due
