"""Runs the built program, whose path is in $PROGRAM."""
import os
import subprocess
from pathlib import Path
from tempfile import mkdtemp

from .sheets import Saved


def command(seed, rounds=None, firms=(), *, folder):
    """The command line. If the seed is None, the program picks one."""
    words = [os.environ["PROGRAM"]]
    if seed is not None:
        words.append(seed)
    if rounds is not None:
        words += ["--rounds", str(rounds)]
    for firm in firms:
        words += ["--firm", firm]
    return words + ["--out", folder]


def save(seed, rounds=None, firms=(), *, folder=None, **popen_options):
    """Saves a race or a match, in a new folder unless it's given one. Checks that just its sheets are listed and added."""
    folder = Path(folder or Path(mkdtemp(dir="."), "sheets"))
    already_there = set(folder.glob("*"))
    listed = subprocess.check_output(command(seed, rounds, firms, folder=folder), text=True, **popen_options)

    saved = Saved(folder, seed or listed.split("-")[0], rounds)
    assert listed == "".join(f"{path.name}\n" for path in saved.paths()), listed
    assert set(folder.glob("*")) == already_there | set(saved.paths())
    return saved
