#!/usr/bin/env python3
"""Opens a table of 3,000 batches in the built program, $PROGRAM, and checks what it saves."""
import csv
import fcntl
import os
import pty
import random
import struct
import subprocess
import termios

BATCHES, STYLES, QUALITIES = 3000, 4, 12


def make_row(rng, batch):
    """Each style is strong in its own qualities. Their scales differ, and a few scores are blank."""
    scores = [
        (rng.randint(1, 3) + 7 * (quality % STYLES == batch % STYLES)) * 10 ** (quality % 3)
        for quality in range(QUALITIES)
    ]
    scores[rng.randrange(QUALITIES)] = ""
    return [f"Vat {batch}", *scores]


def save_groups(name, rows, keys):
    with open(f"{name}.csv", "w", newline="") as file:
        csv.writer(file).writerows([["Batch", *(f"Q{i}" for i in range(QUALITIES))], *rows])

    keyboard, terminal = pty.openpty()
    fcntl.ioctl(terminal, termios.TIOCSWINSZ, struct.pack("4H", 24, 80, 0, 0))
    command = [os.environ["PROGRAM"], f"{name}.csv"]
    program = subprocess.Popen(command, stdin=terminal, stdout=terminal)
    os.close(terminal)

    screen = b""
    while b"batches" not in screen:
        screen += os.read(keyboard, 4096)

    os.write(keyboard, keys + b"sq")
    try:
        while os.read(keyboard, 4096):
            pass
    except OSError:
        pass  # On Linux, this is how a read says that the program has closed the terminal.

    assert program.wait() == 0
    with open(f"{name}-groups-1.csv", newline="") as file:
        return list(csv.DictReader(file))


rng = random.Random(1)
rows = [make_row(rng, batch) for batch in range(BATCHES)]

saved = save_groups("styles", rows, b"lNn")
assert sorted(row["Batch"] for row in saved) == sorted(row[0] for row in rows)
styles_and_groups = {(int(row["Batch"].split()[1]) % STYLES, row["Group"]) for row in saved}
assert len(styles_and_groups) == len({row["Group"] for row in saved}) == STYLES, styles_and_groups

lower_down = save_groups("ordered", rows, b"JJJ")
rng.shuffle(rows)
assert save_groups("shuffled", rows, b"JJJ") == lower_down != saved
