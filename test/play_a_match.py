#!/usr/bin/env python3
"""Checks every sheet of a six-round match. It doesn't race the losers, which race_a_late_round.py does."""
import os
import subprocess

from checker.match import check_match


def save_match(seed, rounds, folder="sheets"):
    listed = subprocess.check_output([os.environ["PROGRAM"], seed, "--rounds", str(rounds), "--out", folder], text=True)
    each_round = [f"round-{number}-{name}" for number in range(1, rounds + 1) for name in ("wardrobes", "answer")]
    assert listed == "".join(f"{seed}-{name}.svg\n" for name in ["stairs", "walls", *each_round, "scores"])


if __name__ == "__main__":
    # About half of the winners on these stairs would keep going, as the first does.
    save_match("9", 6)
    _, reverses = check_match("9", 6)
    assert reverses == (False, True, True, True, True, True), reverses
