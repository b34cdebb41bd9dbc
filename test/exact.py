#!/usr/bin/env python3
"""Compares what the built program saves at every cut with a grouping in Python's exact fractions.

The tables have a dozen qualities scored to nine places, whose ranges have a common multiple of
some 400 bits. That's beyond the model in src/model.tests.
"""
import itertools
import math
import random
from fractions import Fraction

from program import save_groups

QUALITIES = 12


def make_rows(rng):
    """Each batch has a twin that's the same way off from it, give or take the ninth place."""
    offsets = [rng.randrange(10**8) for _ in range(QUALITIES)]
    rows = []
    for pair in range(7):
        scores = [rng.randrange(10**10) for _ in range(QUALITIES)]
        twin = [score + offset for score, offset in zip(scores, offsets)]
        twin[rng.randrange(QUALITIES)] += rng.choice([0, 0, 1, -1])
        if pair >= 5:
            scores[rng.randrange(QUALITIES)] = None
        for name, units in ((f"A{pair}", scores), (f"B{pair}", twin)):
            rows.append([name, *("" if n is None else f"{n // 10**9}.{n % 10**9:09}" for n in units)])

    return rows


def usual_gap(column, whole):
    gaps = [abs(x - y) for x, y in itertools.combinations(column, 2)]
    return max(math.ceil(sum(gaps) / len(gaps) / whole * 100), 1)


def every_grouping(rows, scales):
    scores = {name: [Fraction(cell) if cell else None for cell in cells] for name, *cells in rows}
    columns = [[score for score in column if score is not None] for column in zip(*scores.values())]
    ranges = [max(column) - min(column) for column in columns]
    for quality, (lowest, highest) in scales.items():
        ranges[quality] = Fraction(highest) - Fraction(lowest)

    usual_gaps = [usual_gap(column, whole) for column, whole in zip(columns, ranges)]

    def distance(pair):
        compared = [
            (abs(x - y) / whole, usual)
            for a, b in itertools.product(*pair)
            for x, y, whole, usual in zip(scores[a], scores[b], ranges, usual_gaps)
            if x is not None and y is not None
        ]
        gaps, usuals = zip(*compared)
        return min(sum(gaps) / sum(usuals) * Fraction(sum(usual_gaps), QUALITIES), 1)

    in_order = sorted(scores, key=lambda name: [-1 if x is None else x for x in scores[name]])
    groups = [[name] for name in in_order]
    by_height = {-1: sorted(map(sorted, groups))}
    while len(groups) > 1:
        left, right = min(itertools.combinations(groups, 2), key=distance)
        height = distance((left, right))
        groups.remove(right)
        left.extend(right)
        by_height[height] = sorted(map(sorted, groups))

    return list(by_height.values())


rng = random.Random(1)
tied_joins = 0
for table in range(8):
    rows = make_rows(rng)

    # The last three tables state half of their scales.
    stated = rng.sample(range(QUALITIES), QUALITIES // 2) if table >= 5 else []
    scales = {i: (f"{rng.uniform(-9, -1):.9f}", f"{rng.uniform(11, 99):.9f}") for i in stated}
    brackets = {i: f" ({lowest} to {highest})" for i, (lowest, highest) in scales.items()}
    groupings = every_grouping(rows, scales)
    tied_joins += len(rows) - len(groupings)
    for cut, expected in enumerate(groupings):
        rng.shuffle(rows)
        saved = save_groups(f"table-{table}-cut-{cut}", rows, b"JJ" + b"k" * cut, brackets)
        groups = itertools.groupby(saved, key=lambda row: row["Group"])
        found = sorted(sorted(row["Batch"] for row in group) for _, group in groups)
        assert found == expected, (table, cut, found, expected)

assert tied_joins > 0
