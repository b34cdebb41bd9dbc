#!/usr/bin/env python3
"""Checks what the built program, $PROGRAM, says of a table behind a real link."""
import os
import subprocess
from pathlib import Path

ADVICE = "If the path goes through a link, give the table's real path\n"


def refusal_of(path):
    result = subprocess.run(
        [os.environ["PROGRAM"], path], input="", capture_output=True, text=True, start_new_session=True
    )
    assert result.returncode == 1, (path, result)
    return result.stderr


os.mkdir("work")
os.mkdir("drive")
Path("drive/may.csv").write_text("Batch,Salt\nA,1\nB,2\nC,9\n")
os.chdir("work")
os.symlink("../drive", "tastings")
os.symlink("../drive/may.csv", "latest.csv")
os.symlink(os.path.abspath("../drive"), "shared")

for path in ["tastings/may.csv", "latest.csv", "shared/may.csv"]:
    assert refusal_of(path).endswith(ADVICE), path
    assert refusal_of(os.path.abspath(path)).endswith(ADVICE), path

# The advice works: the table is read, and the program goes on to look for a terminal.
for path in ["../drive/may.csv", os.path.realpath("tastings/may.csv")]:
    assert refusal_of(path).startswith("cheese-tree: can't use the terminal"), path

assert "link" not in refusal_of("june.csv")
