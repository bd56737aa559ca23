#!/usr/bin/env python3
"""Checks that each loser really stops where the answer draws its starbursts. Its arguments are the seeds to try."""
import sys
from concurrent.futures import ProcessPoolExecutor

from answer_sheet import LOSERS_CORNERS, headline, losers_panel
from cut_out_and_race import cut_out
from grid import gets_through

MOST_CLIMB = 15  # From NOTES.md.


def check_seed(seed):
    print(f"seed {seed}", flush=True)
    check_losers(*cut_out(seed))


def check_losers(stairs, pieces, answer):
    losers = [piece for piece in pieces if piece.letter != headline(answer)[0]]
    with ProcessPoolExecutor(4) as pool:
        pushes = {}
        for piece, corner in zip(losers, LOSERS_CORNERS, strict=True):
            panel = losers_panel(answer, stairs, corner)
            wedged = panel.find_portrait(piece, panel.orange[::2])

            # The extra 0.25 mm stops a piece from slipping between the bitmaps' dots.
            line = stairs.line_above(wedged.at, MOST_CLIMB)
            pushes[piece.letter] = pool.submit(gets_through, stairs, piece.outline, 0.25, line)
    for letter, push in pushes.items():
        assert not push.result(), f"{letter} gets well past where the answer says that it wedges"


if __name__ == "__main__":
    for each in sys.argv[1:] or ("2", "9", "16"):
        check_seed(each)
