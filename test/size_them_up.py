#!/usr/bin/env python3
"""Measures the saved wardrobes, to check that the winner isn't the smallest. Its arguments are the seeds to try."""
import sys

from checker.answer_sheet import headline
from checker.pieces import check_not_smallest, read_pieces
from checker.program import save


def check_seed(seed):
    print(f"seed {seed}", flush=True)
    saved = save(seed)
    pieces = read_pieces(saved.read_sheet("wardrobes"))
    [winner] = (piece for piece in pieces if piece.letter == headline(saved.read_sheet("answer"))[0])
    check_not_smallest(pieces, winner)


if __name__ == "__main__":
    for each in sys.argv[1:] or ("5", "22", "66", "14"):
        check_seed(each)
