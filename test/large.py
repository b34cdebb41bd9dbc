#!/usr/bin/env python3
"""Opens a table of 3,000 batches in the built program, $PROGRAM, and checks what it saves."""
import random

from program import save_groups

BATCHES, STYLES, QUALITIES = 3000, 4, 12


def make_row(rng, batch):
    """Each style is strong in its own qualities. Their scales differ, and a few scores are blank."""
    scores = [
        (rng.randint(1, 3) + 7 * (quality % STYLES == batch % STYLES)) * 10 ** (quality % 3)
        for quality in range(QUALITIES)
    ]
    scores[rng.randrange(QUALITIES)] = ""
    return [f"Vat {batch}", *scores]


def check_one_group_per_style(saved):
    assert sorted(row["Batch"] for row in saved) == sorted(f"Vat {i}" for i in range(BATCHES))
    pairs = {(int(row["Batch"].split()[1]) % STYLES, row["Group"]) for row in saved}
    assert len(pairs) == len({row["Group"] for row in saved}) == STYLES, pairs


rng = random.Random(1)
rows = [make_row(rng, batch) for batch in range(BATCHES)]

saved = save_groups("styles", rows, b"lNn")
check_one_group_per_style(saved)
assert save_groups("digit", rows, b"JJJ94") == saved
assert save_groups("reset", rows, b"90") == saved
assert len({row["Group"] for row in save_groups("nine", rows, b"9")}) == 9

lower_down = save_groups("ordered", rows, b"JJJ")
rng.shuffle(rows)
assert save_groups("shuffled", rows, b"JJJ") == lower_down != saved

# Switching off the first two qualities is the same as skipping them, whatever was switched before.
scales = {quality: f" (0-{11 * 10 ** (quality % 3)})" for quality in range(0, QUALITIES, 2)}
skipped = save_groups("skipped", rows, b"JJJ", scales | {0: " (skip)", 1: " (skip)"})
switched = save_groups("switched", rows, b"c j j  cJJJ", scales)
assert {row.pop("Switched off") for row in switched} == {"Q0, Q1"}
assert switched == skipped != lower_down

# Ties are decided by exact fractions, which are slow, so try a table that's all ties too.
styles = [[f"{rng.uniform(1, 9):.9f}" for _ in range(QUALITIES)] for _ in range(STYLES)]
repeated = [[f"Vat {batch}", *styles[batch % STYLES]] for batch in range(BATCHES)]
check_one_group_per_style(save_groups("ties", repeated, b"Jk"))

# Repeated rows all tie at 0%, so no line gives a fifth group, and 5 leaves it where 4 put it.
check_one_group_per_style(save_groups("tied-digit", repeated, b"J45"))
