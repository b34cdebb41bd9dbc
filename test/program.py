"""Runs the built program, $PROGRAM, on a terminal of its own."""
import csv
import fcntl
import os
import pty
import struct
import subprocess
import termios


def save_groups(name, rows, keys, brackets={}):
    """Opens a table of these rows, types the keys, saves, and returns the saved rows.

    The brackets are what some of the qualities' headings end with, by their index.
    """
    headings = ["Batch", *(f"Q{i}{brackets.get(i, '')}" for i in range(len(rows[0]) - 1))]
    with open(f"{name}.csv", "w", newline="") as file:
        csv.writer(file).writerows([headings, *rows])

    keyboard, terminal = pty.openpty()
    fcntl.ioctl(terminal, termios.TIOCSWINSZ, struct.pack("4H", 24, 80, 0, 0))
    command = [os.environ["PROGRAM"], f"{name}.csv"]
    program = subprocess.Popen(command, stdin=terminal, stdout=terminal)
    os.close(terminal)

    screen = b""
    while b"batches" not in screen:
        screen += os.read(keyboard, 4096)

    os.write(keyboard, keys + b"sq")
    try:
        while os.read(keyboard, 4096):
            pass
    except OSError:
        pass  # On Linux, this is how a read says that the program has closed the terminal.

    assert program.wait() == 0
    with open(f"{name}-groups-1.csv", newline="") as file:
        return list(csv.DictReader(file))
