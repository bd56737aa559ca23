#!/usr/bin/env python3
"""Measures the saved wardrobes, to check that the winner isn't the smallest. Its arguments are the seeds to try."""
import os
import subprocess
import sys

from checker.answer_sheet import headline
from checker.sheets import read_sheet
from checker.pieces import check_not_smallest, read_pieces


def check_seed(seed):
    print(f"seed {seed}", flush=True)
    listed = subprocess.check_output([os.environ["PROGRAM"], seed, "--out", "sheets"], text=True)
    assert listed == f"{seed}-stairs.svg\n{seed}-walls.svg\n{seed}-wardrobes.svg\n{seed}-answer.svg\n"
    pieces = read_pieces(read_sheet(seed, "wardrobes"))
    [winner] = (piece for piece in pieces if piece.letter == headline(read_sheet(seed, "answer"))[0])
    check_not_smallest(pieces, winner)


if __name__ == "__main__":
    for each in sys.argv[1:] or ("5", "22", "66", "14"):
        check_seed(each)
