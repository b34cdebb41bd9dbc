#!/usr/bin/env python3
"""Checks what the built program, $PROGRAM, says of a table behind a real link."""
import os
import subprocess
from pathlib import Path

ADVICE = "If the path goes through a link, give the table's real path\n"


def refusal_of(path):
    result = subprocess.run(
        [os.environ["PROGRAM"], path], input="", capture_output=True, text=True, start_new_session=True
    )
    assert result.returncode == 1, (path, result)
    return result.stderr


os.mkdir("work")
os.mkdir("drive")
Path("drive/may.csv").write_text("Batch,Salt\nA,1\nB,2\nC,9\n")
os.chdir("work")
os.symlink("../drive", "tastings")

assert refusal_of("tastings/may.csv").endswith(ADVICE)
assert "link" not in refusal_of("june.csv")
